// What the pointer and the keys do to the chart. A drag never edits the game as it goes. It works
// out a preview afresh from the game at each move, so it can be taken back or abandoned.
import browser
import page
import extra/sortable/dragging
import ../rules/clock { Minute, Span, game_minutes }
import ../rules/nudging { Nudged, Target }
import ../rules/plan { PlayerIndex }
import ../rules/substitutions { Edge, Substitution, move_by, slide }
import ../session
import ./chooser
import ./ids { edge_id, flag_id, stint_id, track_id }
import ./link
import ./obstacles

// What's being dragged. A drag along a rest draws a new stint in it, and the flag is the
// "played until" mark.
pub type Grip = edge(Substitution) | stint(PlayerIndex, Span) | rest(PlayerIndex, Span) | flag

// How long a new stint is, if it's made by a click.
const usual_stint = 3

var chart: HTMLElement? = none
var held: Grip? = none

// Where on the clock the press began, in minutes.
var pressed_at = 0.0

pub var drawing: (PlayerIndex, Span)? = none

// What the arrow keys have done to the edge or stint that has the focus.
var nudged: Nudged? = none

live drag = dragging.drag<Grip>(
  on.lift: lift(value),
  on.follow: follow(),
  on.drop: drop(),
  on.cancel: let_go(),
)

pub live is_dragging = @held is not none

// A drag has nothing left to hold if the game changes under it, as by Undo or in another tab. The
// same goes for presses of the arrow keys.
task follow_the_game {
  restart on session.game

  abandon()
  if @nudged is some(so_far) and so_far.plan != session.game.plan { end_presses() }
}

task hear_escape {
  run while @is_dragging

  await Window.wait_for_key("Escape")
  abandon()
}

fn abandon() {
  @drag.stop()
  let_go()
}

pub fn attach(element: HTMLElement) { @chart = element }

pub fn press_edge(edge: Edge, event: PointerEvent) {
  press(:edge(link.substitution_for(edge) else return), event, on_handle: true)
}

pub fn press(grip: Grip, event: PointerEvent, on_handle: Bool = false) {
  if @drag.begin(grip, event.handle, on_handle: on_handle) {
    @pressed_at = clock_at(event.client_x)
  }
}

fn clock_at(client_x: F64) -> F64 {
  ruler = page.rect(".ruler") else panic("the chart is drawn while it's pressed")
  (client_x - ruler.x) / max(ruler.width, 1.0) * F64(game_minutes)
}

fn lift(grip: Grip) {
  @held = grip

  // The bar that was pressed may be dragged away to nothing, so the chart hears the release.
  if @chart is some(element) { @drag.capture_in(element) }
  follow()
}

fn follow() {
  grip = @held else return
  minutes = minutes_dragged()
  var game = session.game
  match grip {
    :edge(substitution) => link.show(move_by(edit game.plan, substitution, minutes))
    :stint(player, stint) => slide(edit game.plan, player, stint, minutes)
    :rest(player, rest) =>
      @drawing = (player, drawn_in(rest, @pressed_at, clock_at(@drag.pointer.x)))
    :flag => game.played_until = nearest_minute(F64(game.played_until + minutes))
  }

  session.show_preview(game)
}

fn minutes_dragged() -> Int {
  (clock_at(@drag.pointer.x) - @pressed_at).round().to_int_clamped(-game_minutes, game_minutes)
}

// The minutes of a rest that a drag between two points of the clock touches.
fn drawn_in(rest: Span, from: F64, to: F64) -> Span {
  Span { start: minute_in(rest, min(from, to)), end: minute_in(rest, max(from, to)) + 1 }
}

fn minute_in(span: Span, point: F64) -> Minute {
  point.floor().to_int_clamped(span.start, span.end - 1)
}

fn nearest_minute(point: F64) -> Minute { point.round().to_int_clamped(0, game_minutes - 1) }

// A click starts a stint where it lands. A key starts one at the playhead, or as near as it can.
pub fn click_rest(player: PlayerIndex, rest: Span, event: PointerEvent) {
  point = if event.click_count == 0 { F64(session.playhead) } else { clock_at(event.client_x) }
  start = minute_in(rest, point)
  chooser.ask(:on(player), Span { start, end: min(start + usual_stint, rest.end) }, event)
}

fn drop() {
  if @drawing is some((player, span)) {
    chooser.ask_at(:on(player), span, @drag.pointer.x, @drag.pointer.y)
  } else if @held is some(:flag) {
    put_flag_at(session.played_until)
  } else {
    if @held is some(:stint(player, stint)) { obstacles.explain(player, stint, minutes_dragged()) }
    plan = session.plan
    session.change(game => game.plan = plan)
  }

  let_go()
}

fn let_go() {
  if @is_dragging { link.show(none) }
  @held = none
  @drawing = none
  session.show_preview(none)
}

pub fn nudge(target: Target, minutes: Int) {
  if @is_dragging { return }
  next = nudging.nudge(session.game.plan, target, minutes, @nudged) else {
    if target is :stint(player, stint) { obstacles.explain(player, stint, minutes) }
    return
  }

  session.change(game => game.plan = next.plan)
  @nudged = next
  link.show(next.substitution)
  Window.focus(id_of(next))
}

// Where the presses leave the focus. If their target has gone, that's its row, since a key that's
// held down mustn't go on to move whatever takes its place.
fn id_of(presses: Nudged) -> HtmlName {
  is_there = presses.target.is_in(presses.plan)
  match presses.target {
    :edge(edge) => if is_there { edge_id(edge) } else { track_id(edge.player) }
    :stint(player, stint) => if is_there { stint_id(player, stint) } else { track_id(player) }
  }
}

// Once the target has gone, a press the other way restores it, as a drag would.
pub fn nudge_from_track(minutes: Int, event: KeyEvent) {
  if event.target_is_self and @nudged is some(so_far) {
    event.prevent_default()
    nudge(so_far.target, minutes)
  }
}

// The next press starts a new drag, unless it was a press that moved the focus on from here.
pub fn lose_focus(id: HtmlName) {
  if @nudged is some(so_far) and id_of(so_far) != id { return }
  end_presses()
}

fn end_presses() {
  @nudged = none
  link.leave_edge()
}

pub fn click_lane(event: PointerEvent) { put_flag_at(nearest_minute(clock_at(event.client_x))) }

// The keys are those of any slider. Page Up and Page Down go by a period.
pub fn press_key_on_flag(event: KeyEvent) {
  if event.alt or event.ctrl or event.meta { return }
  (minute, last) = (session.game.played_until, game_minutes - 1)
  wanted = match event.key {
    "ArrowLeft" | "ArrowDown" => minute - 1
    "ArrowRight" | "ArrowUp" => minute + 1
    "PageDown" => minute - session.periods.minutes
    "PageUp" => minute + session.periods.minutes
    "Home" => 0
    "End" => last
    else => return
  }

  event.prevent_default()
  if not @is_dragging { put_flag_at(wanted.clamp(0, last)) }
}

fn put_flag_at(minute: Minute) {
  // The plan is saved with the mark, and mustn't take the place of another tab's newer one.
  _ = session.catch_up()
  session.move_mark(minute)
  Window.focus(flag_id)
  Window.scroll_into_view(flag_id)
}
