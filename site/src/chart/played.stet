// The "played until" mark, which has a lane of its own above the clock.
import ../session
import ./placed { percent }

pub view PlayedLane() {
  live minute = session.game.played_until

  <div class="lane">
    <div class="trail" style.width="{percent(@minute)}%"></div>
    // The flag slides along its pole, so that it stays inside the chart at either end.
    <div class="flag" style.left="{percent(@minute)}%" style.translate="{-percent(@minute)}%">
      {session.periods.start_text(@minute)}
    </div>
  </div>
}
