import ./fixtures { add, four_regulars, stints }

// Players 4 and 5 share the fifth place.
fn shared_place() -> Plan {
  var plan = four_regulars()
  add(edit plan, [(0, 10), (16, 40)])
  add(edit plan, [(10, 16)])
  plan
}

fn drag(edit plan: Plan, edge: Edge, to: Time) -> Time {
  move(edit plan, substitution_at(plan, edge) else panic("there's no such edge"), to)
}

test "the substitute's edge moves too, in either direction" {
  var plan = shared_place()
  expect drag(edit plan, Edge { player: 4, side: :end, time: 10 }, 13) == 13
  expect drag(edit plan, Edge { player: 5, side: :end, time: 16 }, 15) == 15
  expect stints(plan.rows[4]) == [(0, 13), (15, 40)]
  expect stints(plan.rows[5]) == [(13, 15)]
}

test "an edge stops when the substitute's stint is used up" {
  var plan = shared_place()
  expect drag(edit plan, Edge { player: 4, side: :end, time: 10 }, 30) == 16
  expect stints(plan.rows[4]) == [(0, 40)]
  expect stints(plan.rows[5]).is_empty()
}

test "an edge with no substitute opens a hole, and can close it again" {
  var plan = shared_place()
  expect drag(edit plan, Edge { player: 0, side: :start, time: 0 }, 3) == 3
  expect plan.head_count(2) == 4
  expect drag(edit plan, Edge { player: 0, side: :start, time: 3 }, 0) == 0
  expect plan == shared_place()
}

test "players who change together are paired by their roles" {
  var plan = Plan()
  add(edit plan, [(0, 5)], [:handler])
  add(edit plan, [(0, 5)], [:rebounder])
  add(edit plan, [(0, 5)], [:stopper])
  add(edit plan, [(5, 9)], [:rebounder])
  add(edit plan, [(5, 9)], [:shooter, :handler])
  pairs = swaps_at(plan, 5).map(swap => (swap.leaving else -1, swap.entering else -1))
  expect pairs == [(1, 3), (0, 4), (2, -1)]
}

test "a stint slides as a whole, and no further than both of its ends can go" {
  var plan = shared_place()
  expect slide(edit plan, 5, Span { start: 10, end: 16 }, 9) == Span { start: 19, end: 25 }
  expect stints(plan.rows[4]) == [(0, 19), (25, 40)]
  expect slide(edit plan, 5, Span { start: 19, end: 25 }, -30) == Span { start: 0, end: 6 }
  expect stints(plan.rows[4]) == [(6, 40)]
  expect stints(plan.rows[5]) == [(0, 6)]
}
