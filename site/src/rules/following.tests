import ./fixtures { add, four_regulars, stints }

test "a proposal that breaks every rule does no harm" {
  var plan = four_regulars()
  add(edit plan, [(0, 5)], limit: 8)
  add(edit plan, [])
  plan.rule_out(0, 30)
  everyone_always = plan.rows.map(row => Row { ..row, is_on: [true; 40], out_from: none })
  next = follow(plan, 10, everyone_always)
  expect stints(next.rows[0]) == [(0, 30)]
  expect stints(next.rows[4]) == [(0, 5), (10, 13)]
  expect stints(next.rows[5]) == [(13, 40)]
}
