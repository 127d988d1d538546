import ./fixtures { add, drawn_plan, four_regulars, stints }

// Players 4 and 5 share the fifth place.
fn shared_place() -> Plan {
  var plan = four_regulars()
  add(edit plan, [(0, 10), (16, 40)])
  add(edit plan, [(10, 16)])
  plan
}

fn drag(edit plan: Plan, edge: Edge, to: Time) -> Time {
  move(edit plan, substitution_at(plan, edge) else panic("there's no such edge"), to)
}

test "the substitute's edge moves too, in either direction" {
  var plan = shared_place()
  expect drag(edit plan, Edge { player: 4, side: :end, time: 10 }, 13) == 13
  expect drag(edit plan, Edge { player: 5, side: :end, time: 16 }, 15) == 15
  expect stints(plan.rows[4]) == [(0, 13), (15, 40)]
  expect stints(plan.rows[5]) == [(13, 15)]
}

test "an edge stops when the substitute's stint is used up" {
  var plan = shared_place()
  expect drag(edit plan, Edge { player: 4, side: :end, time: 10 }, 30) == 16
  expect stints(plan.rows[4]) == [(0, 40)]
  expect stints(plan.rows[5]).is_empty()
}

test "an edge with no substitute opens a hole, and can close it again" {
  var plan = shared_place()
  expect drag(edit plan, Edge { player: 0, side: :start, time: 0 }, 3) == 3
  expect plan.head_count(2) == 4
  expect drag(edit plan, Edge { player: 0, side: :start, time: 3 }, 0) == 0
  expect plan == shared_place()
}

test "players who change together are paired by their roles" {
  var plan = Plan()
  add(edit plan, [(0, 5)], [:handler])
  add(edit plan, [(0, 5)], [:rebounder])
  add(edit plan, [(0, 5)], [:stopper])
  add(edit plan, [(5, 9)], [:rebounder])
  add(edit plan, [(5, 9)], [:shooter, :handler])
  pairs = swaps_at(plan, 5).map(swap => (swap.leaving else -1, swap.entering else -1))
  expect pairs == [(1, 3), (0, 4), (2, -1)]
}

test "a stint slides as a whole, and no further than both of its ends can go" {
  var plan = shared_place()
  expect slide(edit plan, 5, Span { start: 10, end: 16 }, 9) == Span { start: 19, end: 25 }
  expect stints(plan.rows[4]) == [(0, 19), (25, 40)]
  expect slide(edit plan, 5, Span { start: 19, end: 25 }, -30) == Span { start: 0, end: 6 }
  expect stints(plan.rows[4]) == [(6, 40)]
  expect stints(plan.rows[5]) == [(0, 6)]
}

test "a stint doesn't slide away from a place that nobody would take" {
  var plan = shared_place()
  expect slide(edit plan, 4, Span { start: 0, end: 10 }, 2) == Span { start: 0, end: 10 }
  expect slide(edit plan, 4, Span { start: 16, end: 40 }, -2) == Span { start: 16, end: 40 }
  expect plan == shared_place()
}

test "in a draft, a stint with no substitutes slides until it would break up a full lineup" {
  var plan = Plan()
  for _ in 0..4 { add(edit plan, [(8, 40)]) }
  add(edit plan, [(2, 12)])
  expect slide(edit plan, 4, Span { start: 2, end: 12 }, 20) == Span { start: 8, end: 18 }
  expect stints(plan.rows[4]) == [(8, 18)]
}

// The rows after a stint has gone just this far, or none if it can't. Each minute that the player
// gains is taken from the substitute ahead, and each that they lose goes to the one behind.
fn slid_by_hand(plan: Plan, player: PlayerIndex, stint: Span, distance: Int) -> List<Row>? {
  if stint.start + distance < 0 or stint.end + distance > 40 { return none }
  before = swaps_at(plan, stint.start).first_where(swap => swap.entering == player)?.leaving
  after = swaps_at(plan, stint.end).first_where(swap => swap.leaving == player)?.entering
  (ahead, behind) = if distance > 0 { (after, before) } else { (before, after) }
  (gained, lost): (Int, Int) = if distance > 0 {
    (stint.end, stint.start)
  } else {
    (stint.start + distance, stint.end + distance)
  }

  var rows = plan.rows
  for (first, giver, taker) in [(gained, ahead, some(player)), (lost, some(player), behind)] {
    for minute in first..first + distance.abs() {
      if giver is some(off) {
        if not rows[off].is_on[minute] { return none }
        rows[off].is_on[minute] = false
      }

      if taker is some(on) {
        if rows[on].is_on[minute] or minute >= (rows[on].out_from else 40) { return none }
        rows[on].is_on[minute] = true
      }

      if rows.count(row => row.is_on[minute]) > 5 { return none }
    }
  }

  for minute in 0..40 {
    if plan.head_count(minute) == 5 and rows.count(row => row.is_on[minute]) < 5 { return none }
  }

  rows
}

type Drag = Int where -40 <= it <= 40

test "every stint slides as far as it can toward where it's dragged" (seed: u32, minutes: Drag) {
  plan = drawn_plan(seed)
  for player, row in plan.rows {
    for stint in row.stints() {
      var distance: Int = minutes
      while slid_by_hand(plan, player, stint, distance) is none {
        distance += if distance > 0 { -1 } else { 1 }
      }

      var slid = copy plan
      expect slide(edit slid, player, stint, minutes)
        == Span { start: stint.start + distance, end: stint.end + distance }
      expect slid.rows == slid_by_hand(plan, player, stint, distance)
    }
  }
}

test "a stint has an obstacle just when it stays put" (seed: u32, minutes: Drag) {
  plan = drawn_plan(seed)
  for player, row in plan.rows {
    for stint in row.stints() {
      var slid = copy plan
      is_stuck = minutes != 0 and slide(edit slid, player, stint, minutes) == stint
      expect (obstacle_to(plan, player, stint, minutes) is not none) == is_stuck
    }
  }
}

test "the obstacle names whoever is out, whether it's the player or her substitute" {
  var plan = shared_place()
  plan.rule_out(4, 10)
  expect obstacle_to(plan, 4, Span { start: 0, end: 10 }, 1) == :out(4)
  expect obstacle_to(plan, 5, Span { start: 10, end: 16 }, 1) == :out(4)
  expect obstacle_to(plan, 5, Span { start: 10, end: 16 }, -1) == :hole(15)
}
