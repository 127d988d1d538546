// Looks for a good way to play the rest of a game, by simulated annealing. It tries swaps at
// random, keeps those that lower the draft's cost, and at first keeps some that don't, so as not to
// get stuck. The answer is only a proposal, which following.stet holds to the rules.
import random
import ./clock { Minute, Span, game_minutes }
import ./cover { close_holes }
import ./draft { Draft }
import ./plan { Plan, PlayerIndex, Swap }
import ./player { Row }
import ./roles { Role, floor_size }

// A swap that costs `heat` more is kept about one time in three. Going over a limit is cheap in the
// first rounds, so that minutes can be passed along from one player to the next.
table Round | heat: F64 | over_limit_cost: Int {
  hot       | 40.0      | 100
  warm      | 16.0      | 300
  cool      | 6.0       | 1000
  cold      | 2.0       | 2000
  // Here an open place is cheaper than going over a limit, but two at once are dearer.
  tight     | 2.0       | 10_000
  last      | 0.1       | 1_000_000
}

const longest_swap = 8

// The seed is fixed, so the same plan is always redrawn in the same way.
pub fn propose(
  plan: Plan,
  from: Minute,
  needs: [Role],
  tries_per_round: Size = 20_000,
  spared: PlayerIndex? = none,
) -> List<Row> {
  if plan.rows.is_empty() { return [] }
  var draft = Draft(plan, from, needs, spared), rng = random.new(1)
  for round in Round.all {
    draft.set_over_limit_cost(round.over_limit_cost)
    for _ in 0..tries_per_round {
      minute = from + rng.below(game_minutes - from)
      swap = pick_swap(draft, minute, edit rng) else continue
      span = widen(draft, swap, minute, from, edit rng)
      draft.swap_if_cheaper(swap, span, allowance: -round.heat * (1.0 - rng.float()).ln())
    }
  }

  draft.restore_spared()

  // The search may wander off and not find its way back, and then it's better to change only
  // what the locks call for.
  var unchanged = Draft(plan, from, needs, spared)
  unchanged.set_over_limit_cost(Round.last.over_limit_cost)
  var rows = if draft.total_cost() < unchanged.total_cost() { draft.rows } else { unchanged.rows }
  close_holes(edit rows, draft.held, from)
  rows
}

// Picks one of the five places on the floor, which may be open, and someone to take it, if anyone.
fn pick_swap(draft: Draft, minute: Minute, edit rng: random.Rng) -> Swap? {
  choice = rng.below(draft.rows.size + 1)
  swap = Swap {
    leaving: draft.player_in_place(rng.below(floor_size), minute),
    entering: if choice < draft.rows.size { choice } else { none },
  }

  if swap.leaving != swap.entering and draft.can_swap(swap, minute) { swap } else { none }
}

// Grows a span out from `minute`, for a random way in each direction, as far as the swap can be
// made.
fn widen(draft: Draft, swap: Swap, minute: Minute, from: Minute, edit rng: random.Rng) -> Span {
  earliest = max(from, minute - rng.below(rng.below(longest_swap) + 1))
  latest = min(game_minutes, minute + 1 + rng.below(rng.below(longest_swap) + 1))
  var start: Int = minute, end: Int = minute + 1
  while start > earliest and draft.can_swap(swap, start - 1) { start -= 1 }
  while end < latest and draft.can_swap(swap, end) { end += 1 }
  Span { start, end }
}
