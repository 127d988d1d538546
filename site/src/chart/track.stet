// One player's row of the chart.
import ../badges { color_key }
import ../rules/clock { Span, game_minutes }
import ../rules/player { Row }
import ../session
import ./placed { Placed }

pub view Track(row: Row) {
  <div class="track" data-role={color_key(row.player)}>
    for i, stint in row.stints() key i { <Stint row={row} stint={stint}/> }
    for span in row.tired_spans() key span.start { <Placed span={span} class="tired"/> }
    if row.out_from is some(start) {
      <Placed span={Span { start, end: game_minutes }} class="out">"Out"</Placed>
    }
  </div>
}

view Stint(row: Row, stint: Span) {
  <Placed span={stint} class="stint">
    <button
      class="plain bar"
      aria-label="{row.player.name} plays {session.periods.span_text(stint)}"
    >
      "{stint.minutes()}"
    </button>
  </Placed>
}
