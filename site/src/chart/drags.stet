// What the pointer drags on the chart. A drag never edits the game as it goes. It works out a
// preview afresh from the game at each move, so it can be taken back or abandoned.
import browser
import extra/sortable/dragging
import ../rules/clock { Span, game_minutes }
import ../rules/plan { PlayerIndex }
import ../rules/substitutions { Edge, Substitution, move_by, slide }
import ../session
import ./chooser
import ./link
import ./obstacles
import ./played { put_flag_at }
import ./ruler { clock_at, minute_in, nearest_minute }

// What's being dragged. A drag along a rest draws a new stint in it, and the flag is the
// "played until" mark.
pub type Grip = edge(Substitution) | stint(PlayerIndex, Span) | rest(PlayerIndex, Span) | flag

var chart: HTMLElement? = none
var held: Grip? = none

// Where on the clock the press began, in minutes.
var pressed_at = 0.0

// The new stint that a drag along a rest has drawn so far.
pub var drawing: (PlayerIndex, Span)? = none

live drag = dragging.drag<Grip>(
  on.lift: lift(value),
  on.follow: follow(),
  on.drop: drop(),
  on.cancel: let_go(),
)

pub live is_dragging = @held is not none

// A drag has nothing left to hold if the game changes under it, as by Undo or in another tab.
task abandon_when_game_changes {
  restart on session.game

  abandon()
}

task hear_escape {
  run while @is_dragging

  await Window.wait_for_key("Escape")
  abandon()
}

fn abandon() {
  @drag.stop()
  let_go()
}

pub fn attach(element: HTMLElement) { @chart = element }

pub fn grab_edge(edge: Edge, event: PointerEvent) {
  grab(:edge(link.substitution_for(edge) else return), event, on_handle: true)
}

pub fn grab(grip: Grip, event: PointerEvent, on_handle: Bool = false) {
  if @drag.begin(grip, event.handle, on_handle: on_handle) {
    @pressed_at = clock_at(event.client_x)
  }
}

fn lift(grip: Grip) {
  @held = grip

  // The bar that was pressed may be dragged away to nothing, so the chart hears the release.
  if @chart is some(element) { @drag.capture_in(element) }
  follow()
}

fn follow() {
  grip = @held else return
  minutes = minutes_dragged()
  var game = session.game
  match grip {
    :edge(substitution) => link.show(move_by(edit game.plan, substitution, minutes))
    :stint(player, stint) => slide(edit game.plan, player, stint, minutes)
    :rest(player, rest) =>
      @drawing = (player, drawn_in(rest, @pressed_at, clock_at(@drag.pointer.x)))
    :flag => game.played_until = nearest_minute(F64(game.played_until + minutes))
  }

  session.show_preview(game)
}

fn minutes_dragged() -> Int {
  (clock_at(@drag.pointer.x) - @pressed_at).round().to_int_clamped(-game_minutes, game_minutes)
}

// The minutes of a rest that a drag between two points of the clock touches.
fn drawn_in(rest: Span, from: F64, to: F64) -> Span {
  Span { start: minute_in(rest, min(from, to)), end: minute_in(rest, max(from, to)) + 1 }
}

fn drop() {
  if @drawing is some((player, span)) {
    chooser.ask_at(:on(player), span, @drag.pointer.x, @drag.pointer.y)
  } else if @held is some(:flag) {
    put_flag_at(session.played_until)
  } else {
    if @held is some(:stint(player, stint)) { obstacles.explain(player, stint, minutes_dragged()) }
    plan = session.plan
    session.change(game => game.plan = plan)
  }

  let_go()
}

fn let_go() {
  if @is_dragging { link.show(none) }
  @held = none
  @drawing = none
  session.show_preview(none)
}
