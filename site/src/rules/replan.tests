import ./clock { Span }
import ./fixtures { add, drawn_plan, four_regulars, stints }
import ./lineups { Hole, holes, lineup_at }
import ./player { Limit }
import ./roles { Needs }

test "the bench takes over from a player who's out" {
  var plan = four_regulars()
  add(edit plan, [(0, 40)])
  add(edit plan, [])
  next = mark_out(plan, 4, 12, [])
  expect stints(next.rows[4]) == [(0, 12)]
  expect stints(next.rows[5]) == [(12, 40)]
}

test "a hole is left rather than go over a limit" {
  var plan = four_regulars()
  add(edit plan, [(3, 40)])
  add(edit plan, [(0, 3)], limit: 10)
  next = mark_out(plan, 4, 12, [])
  expect next.rows[5].minutes() == 10
  expect holes(next).sum(hole => hole.span.minutes()) == 21
}

test "a player who has passed their limit already plays no more" {
  var plan = four_regulars()
  add(edit plan, [(0, 40)], limit: 10)
  next = replan(plan, 15, [])
  expect stints(next.rows[4]) == [(0, 15)]
  expect holes(next) == [Hole { span: Span { start: 15, end: 40 }, open_places: 1 }]
}

test "a proposal that breaks every rule does no harm" {
  var plan = four_regulars()
  add(edit plan, [(0, 5)], limit: 8)
  add(edit plan, [])
  plan.rule_out(0, 30)
  everyone_always = plan.rows.map(row => Row { ..row, is_on: [true; 40], out_from: none })
  next = follow(plan, 10, everyone_always)
  expect stints(next.rows[0]) == [(0, 30)]
  expect stints(next.rows[4]) == [(0, 5), (10, 13)]
  expect stints(next.rows[5]) == [(13, 40)]
}

test "a player whose time is short plays first, so that another is saved for the end" {
  var plan = four_regulars()
  add(edit plan, [(0, 20)], limit: 20)
  add(edit plan, [], limit: 20)
  plan.rule_out(5, 20)
  next = follow(plan, 0, search.propose(plan, 0, [], tries_per_round: 0))
  expect stints(next.rows[4]) == [(20, 40)]
  expect stints(next.rows[5]) == [(0, 20)]
}

test "a role that the search missed is filled, and the player who has no role makes way" {
  var plan = Plan()
  for _ in 0..4 { add(edit plan, [(0, 40)], [:shooter]) }
  add(edit plan, [(0, 40)], [:rebounder])
  add(edit plan, [], [:handler], limit: 6)
  next = with_roles_filled(plan, 30, [:handler, :shooter, :shooter, :shooter, :shooter])
  expect stints(next.rows[5]) == [(30, 36)]
  expect stints(next.rows[4]) == [(0, 30), (36, 40)]
}

fn unfilled(plan: Plan, minute: Minute, needs: [Role]) -> Int {
  lineup_at(plan, minute, needs).missing().size
}

test "filling roles always ends, costs no minute a player or a role, and leaves no swap that helps" (
  seed: u32,
  from: Minute,
  needs: Needs,
) {
  set_time_limit(120s)
  drawn = drawn_plan(seed)
  plan = follow(drawn, from, drawn.rows)
  next = with_roles_filled(plan, from, needs)
  for minute in from..40 {
    expect next.head_count(minute) >= plan.head_count(minute)
    missing = unfilled(next, minute, needs)
    expect missing <= unfilled(plan, minute, needs)
    if missing == 0 { continue }
    for entering, row in next.rows {
      if row.minutes() >= row.player.limit { continue }
      for leaving in next.lineup(minute) {
        var swapped = copy next
        swapped.swap(Swap { leaving, entering }, minute)
        expect unfilled(swapped, minute, needs) >= missing
      }
    }
  }
}

data Recruit { stint: Span, limit: Limit, out_from: Minute? }
type Squad = List<Recruit> where it.size <= 8

// By the max-flow min-cut theorem, the most places that can be filled is the least of these bounds:
// some players use up their limits, and the rest play whenever they can, five at a time.
fn most_places(plan: Plan, from: Minute) -> Int {
  var least = 200
  for bits in 0..1 << plan.rows.size {
    var bound = 0, unlimited = List<Row>()
    for i, row in plan.rows {
      if (bits >> i) & 1 == 0 {
        unlimited.push(row)
      } else {
        bound += max(0, row.player.limit - row.minutes_before(from))
      }
    }

    for minute in from..40 {
      bound += min(5, unlimited.count(row => minute < (row.out_from else 40)))
    }

    least = min(least, bound)
  }

  least
}

test "no more places are left open than any plan would have to" (
  squad: Squad,
  from: Minute,
  tries: u8,
) {
  set_time_limit(120s)
  var plan = Plan()
  for i, recruit in squad {
    add(edit plan, [(recruit.stint.start, recruit.stint.end)], limit: recruit.limit)
    if recruit.out_from is some(minute) { plan.rule_out(i, minute) }
  }

  next = follow(plan, from, search.propose(plan, from, [], tries_per_round: tries))
  expect next.rows.sum(row => row.minutes() - row.minutes_before(from)) == most_places(plan, from)
}
