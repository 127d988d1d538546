import ./fixtures { add, drawn_plan, four_regulars }
import ./roles { Needs }

// Player 4 is the only one who can handle the ball, and the only shooter too.
fn thin_team() -> Plan {
  var plan = four_regulars()
  add(edit plan, [(0, 10), (16, 30)], [:handler, :shooter])
  add(edit plan, [(10, 16)], [:rebounder])
  plan
}

test "a versatile player leaves one of their roles missing" {
  lineup = lineup_at(thin_team(), 0, [:handler, :shooter])
  expect lineup.role_of(4) == :handler
  expect lineup.missing() == [:shooter]
}

test "a lineup that comes back is listed once, with all of its minutes" {
  found = units(shifts(thin_team(), [:rebounder]))
  expect found.map(unit => unit.minutes()) == [24, 6, 10]
  expect found.map(unit => unit.lineup.players.last() else 0) == [4, 5, 3]
  expect found.map(unit => unit.lineup.missing().size) == [1, 0, 1]
}

test "each lineup's total is the number of minutes in which just those players are on" (
  seed: u32,
  needs: Needs,
) {
  plan = drawn_plan(seed)
  var expected = Map<List<PlayerIndex>, Int>()
  for minute in 0..40 {
    on = List
      .filled_by(plan.rows.size, player => Size(player))
      .filter(player => plan.rows[player].is_on[minute])
    expected.get_or_insert(on, 0) += 1
  }

  found = units(shifts(plan, needs))
  expect found.map(unit => unit.lineup.players) == expected.keys()
  expect found.map(unit => unit.minutes()) == expected.values()
}

test "holes are found with their sizes" {
  expect holes(thin_team()) == [Hole { span: Span { start: 30, end: 40 }, open_places: 1 }]
  expect holes(Plan()) == [Hole { span: Span { start: 0, end: 40 }, open_places: 5 }]
}
