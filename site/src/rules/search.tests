import ./fixtures { add, drawn_plan, four_regulars, locked_plan, stints }
import ./following { follow }
import ./game { example_game }
import ./lineups { holes, shifts }
import ./models { most_places, owed }
import ./player { Limit, Lock }
import ./replan { mark_out, replan, sit_down }
import ./roles { Needs }

fn has_flaws(plan: Plan, from: Minute) -> Bool {
  not holes(plan).is_empty()
    or shifts(plan, Role.all).any(it => it.span.end > from and not it.lineup.missing().is_empty())
    or plan.rows.any(row => row.tired_spans().any(span => span.end > from))
}

test "the example's flaws are mended, and then there's nothing more to change" {
  plan = example_game().plan
  mended = replan(plan, 0, Role.all)
  expect has_flaws(plan, 0) and not has_flaws(mended, 0)
  expect replan(mended, 0, Role.all) == mended
}

test "the example's team can lose anyone, and still fill its roles with rested players" {
  set_time_limit(120s)
  for player in 0..10 {
    expect not has_flaws(mark_out(example_game().plan, player, 12, Role.all), 12)
  }
}

test "the substitute is the one who can fill the role, and nobody else is disturbed" {
  var plan = four_regulars()
  add(edit plan, [(0, 40)], [:handler])
  add(edit plan, [], [:shooter])
  add(edit plan, [], [:handler])
  next = mark_out(plan, 4, 30, [:handler])
  expect stints(next.rows[6]) == [(30, 40)]
  expect next.rows[..4] == plan.rows[..4] and stints(next.rows[5]).is_empty()
}

test "a plan with no flaws is left alone, however little the search looks" {
  mended = replan(example_game().plan, 0, Role.all)
  for tries in [10, 100, 1000] {
    expect propose(mended, 5, Role.all, tries_per_round: tries) == mended.rows
  }
}

test "a first draft gives more minutes to those with higher limits" {
  rows = replan(example_game().next_game().plan, 0, Role.all).rows
  minutes_of_starters = rows.filter(row => row.player.limit >= 28).sum(row => row.minutes())
  expect minutes_of_starters > 105
}

test "the only ball handler stays on, however tired, rather than leave her role unfilled" {
  var plan = four_regulars()
  add(edit plan, [(0, 40)], [:handler], longest_run: each(1, 8, 10, 15))
  add(edit plan, [], [:shooter])
  expect stints(replan(plan, 0, [:handler]).rows[4]) == [(0, 40)]
  expect propose(plan, 0, [:handler]) == plan.rows
}

// A number that stands for everyone's minutes.
fn fingerprint(plan: Plan) -> Int {
  var sum = 0
  for row in plan.rows {
    for is_on in row.is_on { sum = (sum * 3 + Int(is_on)) % 999_983 }
  }

  sum
}

// The numbers were recorded before there were locks.
test "a game without locks is replanned as it always was" {
  set_time_limit(120s)
  example = example_game()
  expect [
    replan(example.plan, 0, Role.all),
    replan(example.next_game().plan, 0, Role.all),
    mark_out(example.plan, 0, 13, Role.all),
  ].map(plan => fingerprint(plan)) == [235113, 309705, 502690]

  expect List.filled_by(12, i => fingerprint(replan(drawn_plan(u32(i)), i * 3, Role.all))) == [
    926451, 893819, 315913, 643042, 581500, 972225, 230180, 243834, 988557, 365631, 455136, 513353,
  ]
}

test "a player who sits for a while keeps her later minutes, unless they have a flaw of their own" {
  set_time_limit(120s)
  (start, end) = each((13, 20), (2, 10), (23, 30), (25, 35))
  plan = example_game().plan
  for player, row in plan.rows {
    next = sit_down(plan, player, Span { start, end }, Role.all)
    later = List.filled_by(40 - end, i => end + i)
    changed = later.count(minute => next.rows[player].is_on[minute] != row.is_on[minute])

    // Unless she sits into it, Cole's last run is too long, and a minute's rest is enough to mend
    // it.
    expect changed == Int(player == 4 and end <= 30) and not has_flaws(next, start)
  }
}

test "a player whose time is short plays first, so that another is saved for the end" {
  var plan = four_regulars()
  add(edit plan, [(0, 20)], limit: 20)
  add(edit plan, [], limit: 20)
  plan.rule_out(5, 20)
  next = follow(plan, 0, propose(plan, 0, [], tries_per_round: 0))
  expect stints(next.rows[4]) == [(20, 40)]
  expect stints(next.rows[5]) == [(0, 20)]
}

test "the search keeps the locks and the limits by itself, so its proposal is followed as it is" (
  seed: u32,
  from: Minute,
  needs: Needs,
  tries: u8,
) {
  set_time_limit(120s)
  plan = locked_plan(seed)
  proposal = propose(plan, from, needs, tries_per_round: tries)
  expect follow(plan, from, proposal).rows == proposal
  for row in proposal {
    expect owed(row, from).all(minute => row.is_on[minute])
    expect row.broken_spans(:sit, from).is_empty()
  }
}

data Recruit { stint: Span, limit: Limit, out_from: Minute?, locked: (Lock, Span)? }
type Squad = List<Recruit> where it.size <= 8

test "no more places are left open than any plan would have to" (
  squad: Squad,
  from: Minute,
  tries: u8,
) {
  set_time_limit(120s)
  var plan = Plan()
  for i, recruit in squad {
    add(edit plan, [(recruit.stint.start, recruit.stint.end)], limit: recruit.limit)
    if recruit.locked is some((kind, span)) {
      plan = plan.with_locks([i], span, kind) catch _ { copy plan }
    }

    if recruit.out_from is some(minute) { plan.rule_out(i, minute) }
  }

  next = follow(plan, from, propose(plan, from, [], tries_per_round: tries))
  expect next.rows.sum(row => row.minutes() - row.minutes_before(from)) == most_places(plan, from)
}
