// The arrow keys on an edge or a stint. Presses in a row add up to one drag, as rules/nudging.stet
// works out, and the focus goes along with what they move. The row of presses ends when:
//
// - the coach moves the focus away, which is `lose_focus`, or
// - something else changes the plan, such as Undo, which is `end_when_plan_changes`.
//
// It doesn't end when a press can't move, or uses up its edge or stint.
import browser
import ../rules/nudging { Nudged, Target }
import ../session
import ./drags
import ./ids { edge_id, stint_id, track_id }
import ./link
import ./obstacles

// What the row of presses has done so far.
var presses: Nudged? = none

pub fn press(target: Target, minutes: Int) {
  if drags.is_dragging { return }
  next = nudging.nudge(session.game.plan, target, minutes, @presses) else {
    if target is :stint(player, stint) { obstacles.explain(player, stint, minutes) }
    return
  }

  session.change(game => game.plan = next.plan)
  @presses = next
  link.show(next.substitution)
  Window.focus(focus_after(next))
}

// Once the target has gone, a press the other way restores it, as a drag would.
pub fn press_on_track(minutes: Int, event: KeyEvent) {
  if event.target_is_self and @presses is some(so_far) {
    event.prevent_default()
    press(so_far.target, minutes)
  }
}

// Where the presses leave the focus. If their target has gone, that's its player's track, since a
// key that's held down mustn't go on to move whatever takes its place.
fn focus_after(so_far: Nudged) -> HtmlName {
  is_there = so_far.target.is_in(so_far.plan)
  match so_far.target {
    :edge(edge) => if is_there { edge_id(edge) } else { track_id(edge.player) }
    :stint(player, stint) => if is_there { stint_id(player, stint) } else { track_id(player) }
  }
}

// Every edge, stint and track calls this with its id as it loses the focus.
pub fn lose_focus(id: HtmlName) {
  is_moved_on_by_a_press = @presses is some(so_far) and focus_after(so_far) != id
  if not is_moved_on_by_a_press { end_presses() }
}

task end_when_plan_changes {
  restart on session.game

  if @presses is some(so_far) and so_far.plan != session.game.plan { end_presses() }
}

fn end_presses() {
  @presses = none
  link.leave_edge()
}
