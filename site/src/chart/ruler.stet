import page
import ../rules/clock { Minute, Span, game_minutes, halftime }
import ../session
import ./placed { Placed }

// The game clock. An unseen slider lies over it, which moves the playhead by pointer or by key.
pub view Ruler() {
  <div class="ruler">
    <div class="periods" aria-hidden="true">
      for period in session.periods.spans() key period.start {
        <Placed span={period} class="period">
          <span>{session.periods.name_at(period.start)}</span>
          if period.start == halftime { <small>" after halftime's rest"</small> }
        </Placed>
      }
    </div>
    <div class="minutes" aria-hidden="true">
      for minute in 0..game_minutes {
        <span class.current={minute == session.playhead}>"{session.periods.left_at(minute)}"</span>
      }
    </div>
    <input
      type="range"
      aria-label="Game clock"
      aria-valuetext={session.periods.start_text(session.playhead)}
      min="0"
      max={game_minutes - 1}
      value={Int(session.playhead)}
      on.input={if Minute.of(value) is some(minute) { session.look_at(minute) }}
    />
  </div>
}

// Where on the clock a point of the window is, in minutes.
pub fn clock_at(client_x: F64) -> F64 {
  ruler = page.rect(".ruler") else panic("the chart is drawn while it's pressed")
  (client_x - ruler.x) / max(ruler.width, 1.0) * F64(game_minutes)
}

pub fn minute_in(span: Span, point: F64) -> Minute {
  point.floor().to_int_clamped(span.start, span.end - 1)
}

pub fn nearest_minute(point: F64) -> Minute { point.round().to_int_clamped(0, game_minutes - 1) }
