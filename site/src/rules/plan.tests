import ./fixtures { add, four_regulars, stints }

test "a sixth player only gets the minutes that have room" {
  var plan = four_regulars()
  add(edit plan, [(5, 10)])
  add(edit plan, [(0, 12)])
  expect stints(plan.rows[5]) == [(0, 5), (10, 12)]
  expect plan.lineup(7) == [0, 1, 2, 3, 4]
  expect plan.lineup(12) == [0, 1, 2, 3]
}

test "a swap skips the minutes that both players already play" {
  var plan = Plan()
  add(edit plan, [(0, 10)])
  add(edit plan, [(4, 6)])
  plan.swap_during(Swap { leaving: 0, entering: 1 }, Span { start: 0, end: 12 })
  expect stints(plan.rows[0]) == [(4, 6)]
  expect stints(plan.rows[1]) == [(0, 10)]
}
