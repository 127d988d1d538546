import ./clock { Span }
import ./fixtures { add, drawn_plan, four_regulars, lock, locked_plan, stints }
import ./lineups { Hole, holes, lineup_at }
import ./player { Limit, Lock }
import ./roles { Needs }

test "the bench takes over from a player who's out" {
  var plan = four_regulars()
  add(edit plan, [(0, 40)])
  add(edit plan, [])
  next = mark_out(plan, 4, 12, [])
  expect stints(next.rows[4]) == [(0, 12)]
  expect stints(next.rows[5]) == [(12, 40)]
}

test "a hole is left rather than go over a limit" {
  var plan = four_regulars()
  add(edit plan, [(3, 40)])
  add(edit plan, [(0, 3)], limit: 10)
  next = mark_out(plan, 4, 12, [])
  expect next.rows[5].minutes() == 10
  expect holes(next).sum(hole => hole.span.minutes()) == 21
}

test "a player who has passed their limit already plays no more" {
  var plan = four_regulars()
  add(edit plan, [(0, 40)], limit: 10)
  next = replan(plan, 15, [])
  expect stints(next.rows[4]) == [(0, 15)]
  expect holes(next) == [Hole { span: Span { start: 15, end: 40 }, open_places: 1 }]
}

test "a proposal that breaks every rule does no harm" {
  var plan = four_regulars()
  add(edit plan, [(0, 5)], limit: 8)
  add(edit plan, [])
  plan.rule_out(0, 30)
  everyone_always = plan.rows.map(row => Row { ..row, is_on: [true; 40], out_from: none })
  next = follow(plan, 10, everyone_always)
  expect stints(next.rows[0]) == [(0, 30)]
  expect stints(next.rows[4]) == [(0, 5), (10, 13)]
  expect stints(next.rows[5]) == [(13, 40)]
}

test "a player whose time is short plays first, so that another is saved for the end" {
  var plan = four_regulars()
  add(edit plan, [(0, 20)], limit: 20)
  add(edit plan, [], limit: 20)
  plan.rule_out(5, 20)
  next = follow(plan, 0, search.propose(plan, 0, [], tries_per_round: 0))
  expect stints(next.rows[4]) == [(20, 40)]
  expect stints(next.rows[5]) == [(0, 20)]
}

test "a role that the search missed is filled, and the player who has no role makes way" {
  var plan = Plan()
  for _ in 0..4 { add(edit plan, [(0, 40)], [:shooter]) }
  add(edit plan, [(0, 40)], [:rebounder])
  add(edit plan, [], [:handler], limit: 6)
  next = with_roles_filled(plan, 30, [:handler, :shooter, :shooter, :shooter, :shooter])
  expect stints(next.rows[5]) == [(30, 36)]
  expect stints(next.rows[4]) == [(0, 30), (36, 40)]
}

test "a locked player takes over a role, so that another can make way for a missing one" {
  var plan = Plan()
  for _ in 0..3 { add(edit plan, [(0, 40)]) }
  for _ in 0..2 { add(edit plan, [(0, 40)], [:shooter]) }
  add(edit plan, [], [:handler])
  (held, free) = each((3, 4), (4, 3))
  lock(edit plan, [0, 1, 2, held], :play, 30, 40)
  lock(edit plan, [free], :play, 38, 40)
  next = with_roles_filled(plan, 30, [:handler, :shooter])
  expect stints(next.rows[5]) == [(30, 38)] and stints(next.rows[free]) == [(0, 30), (38, 40)]
}

test "a lock comes before rest, roles and a full five" {
  var plan = four_regulars()
  add(edit plan, [(0, 40)], [:handler])
  add(edit plan, [], longest_run: 2)
  lock(edit plan, [0, 1, 2, 3, 5], :play, 0, 10)
  lock(edit plan, [4, 5], :sit, 35, 40)
  next = replan(plan, 0, [:handler])
  expect stints(next.rows[4]) == [(10, 35)] and stints(next.rows[5]) == [(0, 10)]
  expect holes(next) == [Hole { span: Span { start: 35, end: 40 }, open_places: 1 }]
}

test "a player's minutes are saved for her Play locks, and too few go to the latest of them" {
  (limit, expected): (Limit, List<(Int, Int)>) = each(
    (4, [(0, 5)]),
    (5, [(0, 5)]),
    (8, [(0, 5), (37, 40)]),
    (10, [(0, 5), (23, 24), (36, 40)]),
    (13, [(0, 5), (20, 24), (36, 40)]),
  )

  var plan = four_regulars()
  add(edit plan, [(0, 20)], limit: limit)
  for (start, end) in [(0, 5), (20, 24), (36, 40)] { lock(edit plan, [4], :play, start, end) }
  expect stints(replan(plan, 5, []).rows[4]) == expected
}

// The minutes that a player has to play, found by spending what's left of her limit from the horn
// back.
fn owed(row: Row, from: Minute) -> List<Int> {
  var minutes = List<Int>()
  for minute in reverse from..40 {
    has_minute = row.minutes_before(from) + minutes.size < row.player.limit
    if has_minute and row.locks[minute] == :play { minutes.push(minute) }
  }

  minutes
}

test "the search keeps the locks and the limits by itself, so its proposal is followed as it is" (
  seed: u32,
  from: Minute,
  needs: Needs,
  tries: u8,
) {
  set_time_limit(120s)
  plan = locked_plan(seed)
  proposal = search.propose(plan, from, needs, tries_per_round: tries)
  expect follow(plan, from, proposal).rows == proposal
  for row in proposal {
    expect owed(row, from).all(minute => row.is_on[minute])
    expect row.broken_spans(:sit, from).is_empty()
  }
}

fn unfilled(plan: Plan, minute: Minute, needs: [Role]) -> Int {
  lineup_at(plan, minute, needs).missing().size
}

test "filling roles always ends, costs no minute a player or a role, and leaves no swap that helps" (
  seed: u32,
  from: Minute,
  needs: Needs,
  has_locks: Bool,
) {
  set_time_limit(120s)
  drawn = if has_locks { locked_plan(seed) } else { drawn_plan(seed) }
  plan = follow(drawn, from, drawn.rows)
  next = with_roles_filled(plan, from, needs)
  for minute in from..40 {
    expect next.head_count(minute) >= plan.head_count(minute)
    missing = unfilled(next, minute, needs)
    expect missing <= unfilled(plan, minute, needs)
    if missing == 0 { continue }
    for entering, row in next.rows {
      if row.minutes() >= row.player.limit or row.locks[minute] == :sit { continue }
      for leaving in next.lineup(minute) {
        if next.rows[leaving].locks[minute] == :play { continue }
        var swapped = copy next
        swapped.swap(Swap { leaving, entering }, minute)
        expect unfilled(swapped, minute, needs) >= missing
      }
    }
  }
}

data Recruit { stint: Span, limit: Limit, out_from: Minute?, locked: (Lock, Span)? }
type Squad = List<Recruit> where it.size <= 8

// By the max-flow min-cut theorem, the most places that can be filled is the least of these bounds:
// some players use up their limits, and the rest play whenever they can, five at a time. The
// minutes that Play locks hold are given out first.
pub fn most_places(plan: Plan, from: Minute) -> Int {
  held = plan.rows.map(row => owed(row, from))
  var least = 200
  for bits in 0..1 << plan.rows.size {
    var bound = 0, on_hand = List.filled(40, 0)
    for i, row in plan.rows {
      is_unlimited = (bits >> i) & 1 == 0
      if not is_unlimited {
        bound += max(0, row.player.limit - row.minutes_before(from)) - held[i].size
      }

      for minute in from..(row.out_from else 40) {
        if held[i].has(minute) or (is_unlimited and row.locks[minute] != :sit) {
          on_hand[minute] += 1
        }
      }
    }

    bound += on_hand.sum(count => min(5, count))

    least = min(least, bound)
  }

  least
}

test "no more places are left open than any plan would have to" (
  squad: Squad,
  from: Minute,
  tries: u8,
) {
  set_time_limit(120s)
  var plan = Plan()
  for i, recruit in squad {
    add(edit plan, [(recruit.stint.start, recruit.stint.end)], limit: recruit.limit)
    if recruit.locked is some((kind, span)) {
      plan = plan.with_locks([i], span, kind) catch _ { copy plan }
    }

    if recruit.out_from is some(minute) { plan.rule_out(i, minute) }
  }

  next = follow(plan, from, search.propose(plan, from, [], tries_per_round: tries))
  expect next.rows.sum(row => row.minutes() - row.minutes_before(from)) == most_places(plan, from)
}
