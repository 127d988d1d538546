import ./lineups { holes }

test "the example has five on the floor throughout" {
  plan = example_game().plan
  expect holes(plan).is_empty()
  expect plan.rows.map(row => Int(row.minutes())) == [29, 11, 26, 11, 31, 12, 29, 13, 26, 12]
}
