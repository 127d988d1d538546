// The "played until" mark, which has a lane of its own above the clock.
import icons { Icon }
import ../rules/clock { game_minutes }
import ../session
import ./gestures
import ./ids { flag_id }
import ./placed { percent }

pub view PlayedLane() {
  live minute = session.played_until
  live time = session.periods.start_text(@minute)

  <div class="lane">
    <div class="trail" style.width="{percent(@minute)}%"></div>
    <div class="rail" role="presentation" on.click={gestures.click_lane(event)}></div>
    // The flag slides along its pole, so that it stays inside the chart at either end.
    <div
      class="flag"
      id={flag_id}
      style.left="{percent(@minute)}%"
      style.translate="{-percent(@minute)}%"
      role="slider"
      tabindex="0"
      aria-label="Played until"
      aria-valuemin="0"
      aria-valuemax={game_minutes - 1}
      aria-valuenow={@minute}
      aria-valuetext={@time}
      on.pointerdown={gestures.press(:flag, event, on_handle: true)}
      on.keydown={gestures.press_key_on_flag(event)}
    >
      <Icon name={icons.grip_vertical}/>{@time}
    </div>
  </div>
}
