import ../rules/clock { Span, game_minutes }

// How far along the chart a time is, or how wide some minutes are.
pub fn percent(minutes: Int) -> F64 { F64(minutes) * 100.0 / F64(game_minutes) }

// A box that covers a span of the game, from the top of its row to the bottom.
pub view Placed(span: Span, children: view(), ...div) {
  <div
    style.position="absolute"
    style.left="{percent(span.start)}%"
    style.width="{percent(span.minutes())}%"
    ...
  >
    children()
  </div>
}
