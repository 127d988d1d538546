import ./fixtures { add, four_regulars }

// Player 4 is the only one who can handle the ball, and the only shooter too.
fn thin_team() -> Plan {
  var plan = four_regulars()
  add(edit plan, [(0, 10), (16, 30)], [:handler, :shooter])
  add(edit plan, [(10, 16)], [:rebounder])
  plan
}

test "a versatile player leaves one of their roles missing" {
  lineup = lineup_at(thin_team(), 0, [:handler, :shooter])
  expect lineup.role_of(4) == :handler
  expect lineup.missing() == [:shooter]
}

test "a lineup that comes back is listed once, with all of its minutes" {
  found = units(shifts(thin_team(), [:rebounder]))
  expect found.map(unit => unit.minutes()) == [24, 6, 10]
  expect found.map(unit => unit.lineup.players.last() else 0) == [4, 5, 3]
  expect found.map(unit => unit.lineup.missing().size) == [1, 0, 1]
}

test "holes are found with their sizes" {
  expect holes(thin_team()) == [Hole { span: Span { start: 30, end: 40 }, open_places: 1 }]
  expect holes(Plan()) == [Hole { span: Span { start: 0, end: 40 }, open_places: 5 }]
}
