import ../rules/clock { Minute, game_minutes, halftime }
import ../session
import ./placed { Placed }

// The game clock. An unseen slider lies over it, which moves the playhead by pointer or by key.
pub view Ruler() {
  <div class="ruler">
    <div class="periods" aria-hidden="true">
      for period in session.periods.spans() key period.start {
        <Placed span={period} class="period">
          <span>{session.periods.name_at(period.start)}</span>
          if period.start == halftime { <small>" after halftime's rest"</small> }
        </Placed>
      }
    </div>
    <div class="minutes" aria-hidden="true">
      for minute in 0..game_minutes {
        <span class.current={minute == session.playhead}>"{session.periods.left_at(minute)}"</span>
      }
    </div>
    <input
      type="range"
      aria-label="Game clock"
      aria-valuetext={session.periods.start_text(session.playhead)}
      min="0"
      max={game_minutes - 1}
      value={Int(session.playhead)}
      on.input={if Minute.of(value) is some(minute) { session.look_at(minute) }}
    />
  </div>
}
