import ./fixtures { add, drawn_plan, four_regulars, lock, locked_plan, stints }
import ./game { example_game }
import ./lineups { holes }
import ./models { most_places }
import ./plan { Swap }
import ./player { Limit, Player }
import ./roles { Needs }

fn repeated(plan: Plan, mark: Minute = 0) -> Plan { repeat_first_half(plan, mark, Role.all) }

fn second_half(plan: Plan, player: PlayerIndex) -> List<(Int, Int)> {
  stints(plan.rows[player]).filter(stint => stint.1 > 20).map(stint => (max(20, stint.0), stint.1))
}

// The minutes of the second half whose five aren't those of a half earlier.
fn departures(plan: Plan) -> List<Int> {
  List
    .filled_by(20, i => Int(i) + 20)
    .filter(minute => plan.lineup(minute) != plan.lineup(minute - 20))
}

fn set_limit(edit plan: Plan, player: PlayerIndex, limit: Limit) {
  plan.update_player(player, Player { ..plan.rows[player].player, limit })
}

test "each minute of the second half gets the five who played a half earlier" {
  next = repeated(example_game().plan)
  expect next.rows.map(row => Int(row.minutes())) == [28, 12, 26, 8, 30, 16, 28, 12, 26, 14]
  expect departures(next).is_empty()
}

test "a hole in the first half is refused at its first minute, wherever the mark is" {
  var plan = four_regulars()
  add(edit plan, [(0, 12), (14, 19), (20, 40)])
  expect repeated(plan, mark: each(0, 39)) fails HoleInPattern { minute: 12 }
  add(edit plan, [(12, 14)])
  expect repeated(plan) fails HoleInPattern { minute: 19 }
  expect repeated(Plan()) fails HoleInPattern { minute: 0 }
}

test "a mark in the second half keeps what's been played, and the pattern goes on from there" {
  next = repeated(example_game().plan, mark: 32)
  expect second_half(next, 0) == [(20, 27), (32, 38)]
    and second_half(next, 1) == [(27, 32), (38, 40)]
  expect departures(next) == [25, 26, 29, 30, 31]
}

test "a player stops at her limit, and someone who knows her role stands in" {
  var plan = example_game().plan
  set_limit(edit plan, 8, 24)
  next = repeated(plan)
  expect second_half(next, 8) == [(20, 25), (29, 34), (37, 38)] and departures(next) == [38, 39]
  expect second_half(next, 7) == [(27, 30), (34, 37), (38, 40)]
}

test "a player who's out, or locked to sit, has a stand-in for just those minutes" {
  var plan = example_game().plan
  if each(true, false) { plan.rule_out(0, 33) } else { lock(edit plan, [0], :sit, 33, 40) }
  next = repeated(plan)
  expect second_half(next, 0) == [(20, 27), (31, 33)] and departures(next) == [33, 34, 35, 36, 37]
  expect holes(next).is_empty()
}

test "a Play lock takes the place of someone whose role it can spare" {
  var plan = example_game().plan
  lock(edit plan, [5], :play, 20, 23)
  next = repeated(plan)
  expect departures(next) == [20, 21, 22] and next.lineup(20).has(5)
  expect next.lineup(20).has(0) and next.lineup(20).has(8)
  expect next.lineup(21) == next.lineup(20) and next.lineup(22) == next.lineup(20)
}

test "a player's minutes go to her Play locks, then to her own stints, and then to standing in" {
  var plan = four_regulars()
  add(edit plan, [(0, 10)])
  add(edit plan, [(10, 20)], [:handler], limit: 22)
  add(edit plan, [])
  lock(edit plan, [4], :sit, 20, 30)
  expect second_half(repeated(plan), 5) == [(20, 22), (30, 40)]

  set_limit(edit plan, 5, 15)
  lock(edit plan, [5], :play, 38, 40)
  expect second_half(repeated(plan), 5) == [(30, 33), (38, 40)]
}

test "a stand-in is moved to close a hole, before anyone's own stint is" {
  var plan = four_regulars()
  add(edit plan, [(0, 10)], limit: 20)
  add(edit plan, [(10, 20)], limit: 18)
  add(edit plan, [], [:handler], limit: 1)
  add(edit plan, [], limit: 1)
  lock(edit plan, [5], :sit, 30, 32)
  lock(edit plan, [7], :sit, 31, 32)
  next = repeated(plan)
  expect second_half(next, 6) == [(31, 32)] and second_half(next, 7) == [(30, 31)]
  expect departures(next) == [30, 31]
}

test "a hole is left rather than go over a limit" {
  var plan = four_regulars()
  add(edit plan, [(0, 20)], limit: 30)
  next = repeated(plan)
  expect stints(next.rows[4]) == [(0, 30)] and holes(next).sum(hole => hole.span.minutes()) == 10
}

// A drawn plan whose first half has been filled, wherever anyone is free to play.
fn with_first_half_filled(drawn: Plan) -> Plan {
  var plan = drawn
  for minute in 0..20 {
    for player in 0..plan.rows.size { plan.swap(Swap { leaving: none, entering: player }, minute) }
  }

  plan
}

test "a repeat keeps the first half, leaves no hole that it needn't, and is the same a second time" (
  seed: u32,
  mark: Minute,
  needs: Needs,
  has_locks: Bool,
) {
  set_time_limit(120s)
  drawn = if has_locks { locked_plan(seed) } else { drawn_plan(seed) }
  plan = if seed % 4 == 3 { drawn } else { with_first_half_filled(drawn) }
  next = repeat_first_half(plan, mark, needs) catch hole {
    expect hole.minute == holes(plan)[0].span.start
    return
  }

  from = max(20, mark)
  for minute in 0..from { expect next.lineup(minute) == plan.lineup(minute) }
  expect next.rows.sum(row => row.minutes() - row.minutes_before(from)) == most_places(plan, from)
  expect repeat_first_half(next, mark, needs) == next
}

test "with no limit in the way, a player only loses a minute of the pattern to a lock or by being out" (
  seed: u32,
  mark: Minute,
  needs: Needs,
) {
  set_time_limit(120s)
  var plan = with_first_half_filled(locked_plan(seed))
  for player in 0..plan.rows.size { set_limit(edit plan, player, 40) }
  next = repeat_first_half(plan, mark, needs) catch _ { return }
  for minute in max(20, mark)..40 {
    due = plan.lineup(minute - 20).filter(player => plan.rows[player].may_play(minute))
    locked_in = plan.rows.count(row => row.locks[minute] == :play and not row.is_on[minute - 20])
    expect due.count(player => next.rows[player].is_on[minute]) == min(due.size, 5 - locked_in)
  }
}
