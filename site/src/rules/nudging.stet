// Presses of the arrow keys on one thing add up to one drag, from the plan as it was before the
// first of them. So the thing keeps its substitutes, whatever other substitutions it passes.
import ./clock { Span }
import ./plan { Plan, PlayerIndex }
import ./substitutions { Edge, Substitution, move_by, slide, substitution_at }

pub type Target = edge(Edge) | stint(PlayerIndex, Span)

// A stint is gone once it has joined another, and an edge once its stint or its rest is used up.
pub fn Target.is_in(self, plan: Plan) -> Bool {
  match self {
    :edge(edge) => substitution_at(plan, edge) is not none
    :stint(player, stint) => plan.rows[player].stints().has(stint)
  }
}

data Drag { plan: Plan, target: Target, minutes: Int }

// The player's own stint or edge is being dragged, or she was its substitute when that began.
spec fn Drag.involves(self, other: PlayerIndex) -> Bool {
  match @target {
    :edge(edge) => substitution_at(@plan, edge) is some(found) and found.swap.involves(other)
    :stint(player, stint) => other == player
      or substitution_at(@plan, Edge { player, side: :start, time: stint.start })?.swap.leaving
        == some(other)
      or substitution_at(@plan, Edge { player, side: :end, time: stint.end })?.swap.entering
        == some(other)
  }
}

// The presses so far, and where they've left things. `substitution` is the one that an edge moved.
pub type Nudged {
  drag: Drag,
  pub readonly plan: Plan,
  pub readonly target: Target,
  pub readonly substitution: Substitution?,
}
  // The presses have changed nobody whom their drag wouldn't.
  claim @plan.rows.size == @drag.plan.rows.size and every other, row in @plan.rows {
    @drag.involves(other) or identical(row, @drag.plan.rows[other])
  }

// Moves the target by one more press, or returns none if it can't move.
pub fn nudge(plan: Plan, target: Target, minutes: Int, earlier: Nudged?) -> Nudged? {
  // A press in a row only ever adds its minutes to the drag that the first press began.
  claim if result is some(next) {
    if earlier is some(so_far) and so_far.plan == plan and so_far.target == target {
      next.drag.plan == so_far.drag.plan
        and next.drag.target == so_far.drag.target
        and next.drag.minutes == so_far.drag.minutes + minutes
    } else {
      next.drag == Drag { plan, target, minutes }
    }
  }

  drag = if earlier is some(so_far) and so_far.plan == plan and so_far.target == target {
    Drag { ..so_far.drag, minutes: so_far.drag.minutes + minutes }
  } else {
    Drag { plan, target, minutes }
  }

  next = try outcome(drag)
  if next.target != target { next } else { none }
}

fn outcome(drag: Drag) -> Nudged? {
  var plan = drag.plan
  match drag.target {
    :edge(edge) => {
      substitution = move_by(edit plan, try substitution_at(plan, edge), drag.minutes)
      Nudged { drag, plan, target: :edge(Edge { ..edge, time: substitution.time }), substitution }
    }
    :stint(player, stint) => {
      slid = slide(edit plan, player, stint, drag.minutes)
      Nudged { drag, plan, target: :stint(player, slid), substitution: none }
    }
  }
}
