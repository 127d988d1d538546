import ./clock { Span }
import ./fixtures { add, four_regulars, stints }
import ./lineups { Hole, holes }

test "the bench takes over from a player who's out" {
  var plan = four_regulars()
  add(edit plan, [(0, 40)])
  add(edit plan, [])
  next = mark_out(plan, 4, 12, [])
  expect stints(next.rows[4]) == [(0, 12)]
  expect stints(next.rows[5]) == [(12, 40)]
}

test "a hole is left rather than go over a limit" {
  var plan = four_regulars()
  add(edit plan, [(3, 40)])
  add(edit plan, [(0, 3)], limit: 10)
  next = mark_out(plan, 4, 12, [])
  expect next.rows[5].minutes() == 10
  expect holes(next).sum(hole => hole.span.minutes()) == 21
}

test "a player who has passed their limit already plays no more" {
  var plan = four_regulars()
  add(edit plan, [(0, 40)], limit: 10)
  next = replan(plan, 15, [])
  expect stints(next.rows[4]) == [(0, 15)]
  expect holes(next) == [Hole { span: Span { start: 15, end: 40 }, open_places: 1 }]
}

test "a proposal that breaks every rule does no harm" {
  var plan = four_regulars()
  add(edit plan, [(0, 5)], limit: 8)
  add(edit plan, [])
  plan.rule_out(0, 30)
  everyone_always = plan.rows.map(row => Row { ..row, is_on: [true; 40], out_from: none })
  next = follow(plan, 10, everyone_always)
  expect stints(next.rows[0]) == [(0, 30)]
  expect stints(next.rows[4]) == [(0, 5), (10, 13)]
  expect stints(next.rows[5]) == [(13, 40)]
}
