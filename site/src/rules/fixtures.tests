// Plans for the rules' tests to start from.
import ./clock { Span }
import ./plan { Plan, Swap }
import ./player { Limit, LongestRun, Player, Row }
import ./roles { Role }

// Adds a player who plays the given stints, and whose jersey is their position.
pub fn add(
  edit plan: Plan,
  stints: [(Int, Int)],
  roles: List<Role> = [],
  limit: Limit = 40,
  longest_run: LongestRun = 20,
) {
  index = plan.rows.size
  plan.add_player(Player { jersey: "{index}", name: "P{index}", roles, limit, longest_run })
  for (start, end) in stints {
    plan.swap_during(Swap { leaving: none, entering: index }, Span { start, end })
  }
}

// Four players who play the whole game, which leaves one place for a test to use.
pub fn four_regulars() -> Plan {
  var plan = Plan()
  for _ in 0..4 { add(edit plan, [(0, 40)]) }
  plan
}

pub fn stints(row: Row) -> List<(Int, Int)> {
  row.stints().map(span => (Int(span.start), Int(span.end)))
}
