import ./fixtures { add, four_regulars, lock, locked, locked_plan, stints }

test "a sixth player only gets the minutes that have room" {
  var plan = four_regulars()
  add(edit plan, [(5, 10)])
  add(edit plan, [(0, 12)])
  expect stints(plan.rows[5]) == [(0, 5), (10, 12)]
  expect plan.lineup(7) == [0, 1, 2, 3, 4]
  expect plan.lineup(12) == [0, 1, 2, 3]
}

test "a swap skips the minutes that both players already play" {
  var plan = Plan()
  add(edit plan, [(0, 10)])
  add(edit plan, [(4, 6)])
  plan.swap_during(Swap { leaving: 0, entering: 1 }, Span { start: 0, end: 12 })
  expect stints(plan.rows[0]) == [(4, 6)]
  expect stints(plan.rows[1]) == [(0, 10)]
}

test "a new lock replaces the old where they overlap, and clearing cuts one short" {
  var plan = four_regulars()
  lock(edit plan, [0, 1], :play, 0, 7)
  lock(edit plan, [0], :sit, 4, 6)
  lock(edit plan, [1, 2], none, 5, 40)
  expect locked(plan.rows[0], :play) == [(0, 4), (6, 7)] and locked(plan.rows[0], :sit) == [(4, 6)]
  expect locked(plan.rows[1], :play) == [(0, 5)]
}

test "a player's own Play lock isn't counted twice, and an earlier refusal is named first" {
  var plan = four_regulars()
  for _ in 0..3 { add(edit plan, []) }
  lock(edit plan, [0, 1, 2, 3, 4], :play, 10, 20)
  lock(edit plan, [4], :play, 5, 25)
  plan.rule_out(6, 8)
  expect plan.with_locks([5], Span { start: 0, end: 40 }, :play) fails Refusal.sixth_to_play(10)
  expect plan.with_locks([5, 6], Span { start: 0, end: 40 }, :play) fails Refusal.already_out(6, 8)
  expect plan.with_locks([6], Span { start: 9, end: 12 }, :sit) fails Refusal.already_out(6, 9)
  expect plan.with_locks([6], Span { start: 0, end: 40 }, none) == plan
}

test "locks are refused just when a minute can't have them, and the first is named" (
  seed: u32,
  picks: [Bool; 12],
  span: Span,
  kind: Lock?,
) {
  plan = locked_plan(seed)
  players = List.filled_by(plan.rows.size, it => Size(it)).filter(player => picks[player])
  first = List.filled_by(span.minutes(), i => span.start + i).first_where(minute => {
    others = plan.rows.count(row => row.locks[minute] == :play)
      - players.count(player => plan.rows[player].locks[minute] == :play)
    is_late = players.any(player => (plan.rows[player].out_from else 40) <= minute)
    (kind == :play and others + players.size > 5) or (kind is not none and is_late)
  })

  _ = plan.with_locks(players, span, kind) catch refusal {
    expect refusal is :sixth_to_play(minute) | :already_out(_, minute) and first == minute
    return
  }

  expect first is none
}

test "going out drops a player's later locks, and coming back doesn't restore them" {
  var plan = four_regulars()
  lock(edit plan, [0, 1], :play, 30, 36)
  lock(edit plan, [0], :sit, 36, 40)
  plan.rule_out(0, 33)
  plan.bring_back(0)
  expect locked(plan.rows[0], :play) == [(30, 33)] and locked(plan.rows[0], :sit).is_empty()
  expect locked(plan.rows[1], :play) == [(30, 36)]
}
