// Plans for the rules' tests to start from.
import json
import random
import ./clock { Span }
import ./game { Game }
import ./plan { Plan, Swap }
import ./player { Limit, Lock, LongestRun, Player, Row }
import ./roles { Role }

// Adds a player who plays the given stints, and whose jersey is their position.
pub fn add(
  edit plan: Plan,
  stints: [(Int, Int)],
  roles: List<Role> = [],
  limit: Limit = 40,
  longest_run: LongestRun = 20,
) {
  index = plan.rows.size
  plan.add_player(Player { jersey: "{index}", name: "P{index}", roles, limit, longest_run })
  for (start, end) in stints {
    plan.swap_during(Swap { leaving: none, entering: index }, Span { start, end })
  }
}

// Four players who play the whole game, which leaves one place for a test to use.
pub fn four_regulars() -> Plan {
  var plan = Plan()
  for _ in 0..4 { add(edit plan, [(0, 40)]) }
  plan
}

pub fn stints(row: Row) -> List<(Int, Int)> {
  row.stints().map(span => (Int(span.start), Int(span.end)))
}

// A game such as a coach might have half planned. Most minutes have five on the floor, and there
// may be holes, several swaps at once, tight limits and players who are out.
pub fn drawn_plan(seed: u32) -> Plan {
  var rng = random.new(seed), plan = Plan()
  for _ in 0..5 + rng.below(8) {
    roles = Role.all.filter(_ => rng.below(5) < 2)
    add(edit plan, [(0, 40)], roles, limit: 10 + rng.below(31), longest_run: 4 + rng.below(17))
  }

  for _ in 0..rng.below(60) {
    start = rng.below(40)
    swap = Swap {
      leaving: rng.below(plan.rows.size),
      entering: if rng.below(12) == 0 { none } else { rng.below(plan.rows.size) },
    }

    plan.swap_during(swap, Span { start, end: min(40, start + 1 + rng.below(12)) })
  }

  if rng.below(3) == 0 { plan.rule_out(rng.below(plan.rows.size), rng.below(40)) }
  plan
}

pub fn lock(edit plan: Plan, players: [Size], kind: Lock?, start: Int, end: Int) {
  plan = plan.with_locks(players, Span { start, end }, kind) catch _ { panic("it was refused") }
}

pub fn locked(row: Row, kind: Lock) -> List<(Int, Int)> {
  row.locked_spans(kind).map(span => (Int(span.start), Int(span.end)))
}

// A drawn plan with anything from no locks to a great many, which it may well break.
pub fn locked_plan(seed: u32) -> Plan {
  var rng = random.new(Int(seed) + 1), plan = drawn_plan(seed)
  for _ in 0..rng.below(25) {
    players = List.filled_by(1 + rng.below(4), _ => Size(rng.below(plan.rows.size)))
    start = rng.below(40)
    span = Span { start, end: min(40, start + 1 + rng.below(15)) }
    kind: Lock = if rng.below(3) == 0 { :sit } else { :play }
    plan = plan.with_locks(players, span, kind) catch _ { continue }
  }

  plan
}

// A game as the page saved it before it had locks.
pub fn saved_with_no_locks(game: Game) -> Text {
  text = json.encode(game).replace(",\"locks\":[{"null,".repeat(39)}null]", "")
  if text.contains("locks") { panic("the game has locks") }
  text
}

// A game as the page saved it before it had a "played until" mark.
pub fn saved_with_no_mark(game: Game) -> Text {
  text = saved_with_no_locks(game)
  before =
    text.strip_suffix(",\"played_until\":{game.played_until}}") else panic("the mark is last")
  "{before}}"
}
