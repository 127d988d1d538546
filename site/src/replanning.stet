// Replans the open game, and remembers what that changed so that the page can point it out.
import ./rules/clock { Minute }
import ./rules/plan { Plan, PlayerIndex }
import ./rules/replan
import ./session

data Change { before: Plan, after: Plan }

var latest: Change? = none

// The plan as it was before a replan, for as long as the game is as that replan left it.
pub live earlier_plan = if @latest is some(change) and change.after == session.plan {
  some(change.before)
} else {
  none
}

// Redraws the game from a minute on, without `absent` if that's someone. Returns whether anything
// changed.
pub fn redraw(from: Minute, absent: PlayerIndex?) -> Bool {
  (before, needs) = (session.game.plan, session.game.needs)
  after = match absent {
    some(player) => replan.mark_out(before, player, from, needs)
    none => replan.replan(before, from, needs)
  }

  if after == before { return false }
  @latest = Change { before, after }
  session.change(game => game.plan = after)
  session.look_at(from)
  true
}
