import ./clock { Span }
import ./fixtures { add, drawn_plan, four_regulars, lock, locked_plan, stints }
import ./lineups { Hole, holes, lineup_at }
import ./player { Limit }
import ./roles { Needs }

test "the bench takes over from a player who's out" {
  var plan = four_regulars()
  add(edit plan, [(0, 40)])
  add(edit plan, [])
  next = mark_out(plan, 4, 12, [])
  expect stints(next.rows[4]) == [(0, 12)]
  expect stints(next.rows[5]) == [(12, 40)]
}

test "a hole is left rather than go over a limit" {
  var plan = four_regulars()
  add(edit plan, [(3, 40)])
  add(edit plan, [(0, 3)], limit: 10)
  next = mark_out(plan, 4, 12, [])
  expect next.rows[5].minutes() == 10
  expect holes(next).sum(hole => hole.span.minutes()) == 21
}

test "a player who has passed their limit already plays no more" {
  var plan = four_regulars()
  add(edit plan, [(0, 40)], limit: 10)
  next = replan(plan, 15, [])
  expect stints(next.rows[4]) == [(0, 15)]
  expect holes(next) == [Hole { span: Span { start: 15, end: 40 }, open_places: 1 }]
}

test "a role that the search missed is filled, and the player who has no role makes way" {
  var plan = Plan()
  for _ in 0..4 { add(edit plan, [(0, 40)], [:shooter]) }
  add(edit plan, [(0, 40)], [:rebounder])
  add(edit plan, [], [:handler], limit: 6)
  next = with_roles_filled(plan, 30, [:handler, :shooter, :shooter, :shooter, :shooter])
  expect stints(next.rows[5]) == [(30, 36)]
  expect stints(next.rows[4]) == [(0, 30), (36, 40)]
}

test "a locked player takes over a role, so that another can make way for a missing one" {
  var plan = Plan()
  for _ in 0..3 { add(edit plan, [(0, 40)]) }
  for _ in 0..2 { add(edit plan, [(0, 40)], [:shooter]) }
  add(edit plan, [], [:handler])
  (held, free) = each((3, 4), (4, 3))
  lock(edit plan, [0, 1, 2, held], :play, 30, 40)
  lock(edit plan, [free], :play, 38, 40)
  next = with_roles_filled(plan, 30, [:handler, :shooter])
  expect stints(next.rows[5]) == [(30, 38)] and stints(next.rows[free]) == [(0, 30), (38, 40)]
}

test "a lock comes before rest, roles and a full five" {
  var plan = four_regulars()
  add(edit plan, [(0, 40)], [:handler])
  add(edit plan, [], longest_run: 2)
  lock(edit plan, [0, 1, 2, 3, 5], :play, 0, 10)
  lock(edit plan, [4, 5], :sit, 35, 40)
  next = replan(plan, 0, [:handler])
  expect stints(next.rows[4]) == [(10, 35)] and stints(next.rows[5]) == [(0, 10)]
  expect holes(next) == [Hole { span: Span { start: 35, end: 40 }, open_places: 1 }]
}

test "a player's minutes are saved for her Play locks, and too few go to the latest of them" {
  (limit, expected): (Limit, List<(Int, Int)>) = each(
    (4, [(0, 5)]),
    (5, [(0, 5)]),
    (8, [(0, 5), (37, 40)]),
    (10, [(0, 5), (23, 24), (36, 40)]),
    (13, [(0, 5), (20, 24), (36, 40)]),
  )

  var plan = four_regulars()
  add(edit plan, [(0, 20)], limit: limit)
  for (start, end) in [(0, 5), (20, 24), (36, 40)] { lock(edit plan, [4], :play, start, end) }
  expect stints(replan(plan, 5, []).rows[4]) == expected
}

fn unfilled(plan: Plan, minute: Minute, needs: [Role]) -> Int {
  lineup_at(plan, minute, needs).missing().size
}

test "filling roles always ends, costs no minute a player or a role, and leaves no swap that helps" (
  seed: u32,
  from: Minute,
  needs: Needs,
  has_locks: Bool,
) {
  set_time_limit(120s)
  drawn = if has_locks { locked_plan(seed) } else { drawn_plan(seed) }
  plan = follow(drawn, from, drawn.rows)
  next = with_roles_filled(plan, from, needs)
  for minute in from..40 {
    expect next.head_count(minute) >= plan.head_count(minute)
    missing = unfilled(next, minute, needs)
    expect missing <= unfilled(plan, minute, needs)
    if missing == 0 { continue }
    for entering, row in next.rows {
      if row.minutes() >= row.player.limit or row.locks[minute] == :sit { continue }
      for leaving in next.lineup(minute) {
        if next.rows[leaving].locks[minute] == :play { continue }
        var swapped = copy next
        swapped.swap(Swap { leaving, entering }, minute)
        expect unfilled(swapped, minute, needs) >= missing
      }
    }
  }
}
