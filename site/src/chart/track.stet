// One player's row of the chart.
import browser
import ../badges { color_key }
import ../dialogs/screens
import ../replanning
import ../rules/clock { Span, game_minutes }
import ../rules/plan { PlayerIndex }
import ../rules/player { Row }
import ../rules/substitutions { Edge }
import ../session
import ./arrow_keys
import ./chooser
import ./drags
import ./ids { edge_id, stint_id, track_id }
import ./link
import ./locks { Locks }
import ./placed { Placed }
import ./ruler { clock_at, minute_in }

// How long a new stint is, if it's made by a click.
const usual_stint = 3

pub view Track(player: PlayerIndex, row: Row) {
  <div
    class="track"
    id={track_id(player)}
    tabindex="-1"
    data-role={color_key(row.player)}
    on.blur={arrow_keys.lose_focus(track_id(player))}
    on.keydown.left={arrow_keys.press_on_track(-1, event)}
    on.keydown.right={arrow_keys.press_on_track(1, event)}
  >
    for i, rest in row.rests() key i { <Rest player={player} row={row} rest={rest}/> }
    for i, stint in row.stints() key i { <Stint player={player} row={row} stint={stint}/> }
    for span in row.tired_spans() key span.start { <Placed span={span} class="tired"/> }
    if replanning.earlier_plan?.rows.get(player) is some(earlier) {
      for span in row.gained_since(earlier) key span.start { <Placed span={span} class="gained"/> }
    }
    if span_in_question(player) is some(span) { <Placed span={span} class="proposed"/> }
    <Locks row={row}/>
    if row.out_from is some(start) {
      <Placed span={Span { start, end: game_minutes }} class="out">
        <button
          class="plain"
          aria-label="{row.player.name} is out from {session.periods.start_text(start)}"
          on.click={screens.open(:mark_out)}
        >
          "Out"
        </button>
      </Placed>
    }
  </div>
}

// The part of a player's row that's being drawn, or that the menu is asking about.
fn span_in_question(player: PlayerIndex) -> Span? {
  if drags.drawing is some((drawn_for, span)) and drawn_for == player { return span }
  question = try chooser.question
  if question.wish == :on(player) or question.wish == :off(player) { question.span } else { none }
}

view Rest(player: PlayerIndex, row: Row, rest: Span) {
  <Placed span={rest} class="rest">
    <button
      class="plain bench"
      aria-label="{row.player.name} rests {session.periods.span_text(rest)}"
      on.pointerdown={drags.grab(:rest(player, rest), event)}
      on.click={click_rest(player, rest, event)}
    ></button>
  </Placed>
}

// A click starts a stint where it lands. A key starts one at the playhead, or as near as it can.
fn click_rest(player: PlayerIndex, rest: Span, event: PointerEvent) {
  point = if event.click_count == 0 { F64(session.playhead) } else { clock_at(event.client_x) }
  start = minute_in(rest, point)
  chooser.ask(:on(player), Span { start, end: min(start + usual_stint, rest.end) }, event)
}

view Stint(player: PlayerIndex, row: Row, stint: Span) {
  <Placed span={stint} class="stint">
    <Handle edge={Edge { player, side: :start, time: stint.start }} name={row.player.name}/>
    <button
      class="plain bar"
      id={stint_id(player, stint)}
      aria-label="{row.player.name} plays {session.periods.span_text(stint)}"
      on.pointerdown={drags.grab(:stint(player, stint), event)}
      on.click={chooser.ask(:off(player), stint, event)}
      on.blur={arrow_keys.lose_focus(stint_id(player, stint))}
      on.keydown.left.prevent={arrow_keys.press(:stint(player, stint), -1)}
      on.keydown.right.prevent={arrow_keys.press(:stint(player, stint), 1)}
    >
      <span>"{stint.minutes()}"</span>
    </button>
    <Handle edge={Edge { player, side: :end, time: stint.end }} name={row.player.name}/>
  </Placed>
}

view Handle(edge: Edge, name: Str) {
  live label = match edge.side {
    :start => "{name} goes in at {session.periods.start_text(edge.time)}"
    :end => "{name} comes off at {session.periods.end_text(edge.time)}"
  }

  <div
    class="handle"
    class.linked={link.shown?.has(edge) else false}
    data-side={edge.side.name}
    id={edge_id(edge)}
    role="slider"
    tabindex="0"
    aria-label={@label}
    aria-valuemin="0"
    aria-valuemax={game_minutes}
    aria-valuenow={edge.time}
    on.pointerdown={drags.grab_edge(edge, event)}
    on.pointerenter={link.enter_edge(edge)}
    on.pointerleave={link.leave_edge()}
    on.focus={link.enter_edge(edge)}
    on.blur={arrow_keys.lose_focus(edge_id(edge))}
    on.keydown.left.prevent={arrow_keys.press(:edge(edge), -1)}
    on.keydown.right.prevent={arrow_keys.press(:edge(edge), 1)}
  ></div>
}
