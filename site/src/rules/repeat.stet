// Replans the second half on the pattern of the first. It's a replan like any other, so the mark,
// limits, locks and absences come before the pattern.
import ./clock { Minute, game_minutes, halftime }
import ./cover { close_holes }
import ./following { follow, send_on }
import ./plan { Plan, PlayerIndex, has_same_team }
import ./player { Row }
import ./replan_rules {
  is_sound_replan, keeps_the_limits, keeps_the_locks, keeps_the_past, leaves_nobody_idle,
}
import ./roles { Role, cast, filled, floor_size }

// The first minute of the first half that has fewer than five.
pub data HoleInPattern { minute: Minute }

spec fn has_full_first_half(plan: Plan) -> Bool {
  every minute in 0..halftime { plan.head_count(minute) == floor_size }
}

// From a minute of the second half on, the floor is just as it was a half earlier.
pub spec fn follows_the_pattern(plan: Plan, from: Minute) -> Bool {
  every row in plan.rows {
    every minute in from..game_minutes { row.is_on[minute] == row.is_on[minute - halftime] }
  }
}

// Following the pattern from this minute on would break nobody's limit, lock or absence.
pub spec fn can_follow_the_pattern(plan: Plan, from: Minute) -> Bool {
  every row in plan.rows {
    row.minutes_before(from) + row.is_on[from - halftime..halftime].count(is_on => is_on)
        <= row.player.limit
      and every minute in from..game_minutes {
        if row.is_on[minute - halftime] {
          row.is_available(minute) and row.locks[minute] != :sit
        } else {
          row.locks[minute] != :play
        }
      }
  }
}

pub fn start_of_repeat(mark: Minute) -> Minute { max(mark, halftime) }

pub fn repeat_first_half(plan: Plan, mark: Minute, needs: [Role]) -> Plan {
  claim succeeds == has_full_first_half(plan)

  // It changes neither the first half nor what's been played, and nobody's locks or absence.
  claim if succeeds {
    keeps_the_past(plan, result, halftime)
      and keeps_the_past(plan, result, mark)
      and has_same_team(plan, result)
  }

  spec start = max(mark, halftime)
  claim if succeeds { is_sound_replan(plan, result, start) }
  claim if succeeds and can_follow_the_pattern(plan, start) { follows_the_pattern(result, start) }

  // What was planned from then on has no bearing on the result.
  claim if succeeds {
    identical(result, repeat_around(plan.cut_to_locks(start), start, needs))
  }

  for minute in 0..halftime {
    if plan.head_count(minute) < floor_size { fail HoleInPattern { minute } }
  }

  from = start_of_repeat(mark)
  held = plan.cut_to_locks(from)
  prove if can_follow_the_pattern(plan, from) { has_no_clash(held, from) } by {
    if can_follow_the_pattern(plan, from) { stays_repeatable(plan, held, from) }
  }

  repeat_around(held, from, needs)
}

// A second repeat isn't refused, and has nothing to change.
pub proof fn repeating_twice_is_repeating_once(plan: Plan, mark: Minute, needs: [Role]) {
  require repeat_first_half(plan, mark, needs) returns _

  spec once = repeat_first_half(plan, mark, needs)
  claim has_full_first_half(once)
  claim if repeat_first_half(once, mark, needs) returns twice { twice == once }

  // Both repeats start from the same past and the same locks.
  spec from = start_of_repeat(mark)
  prove every i, row in once.rows { row.is_on[..from] == plan.rows[i].is_on[..from] }
  prove every i, row in once.rows {
    row.minutes_before(from) == plan.rows[i].minutes_before(from)
  }

  prove identical(once.cut_to_locks(from), plan.cut_to_locks(from))
}

// The first minute, from one in the second half on, whose players aren't those of a half earlier.
pub fn first_departure(plan: Plan, from: Minute) -> Minute? {
  for minute in from..game_minutes {
    if plan.rows.any(row => row.is_on[minute] != row.is_on[minute - halftime]) { return minute }
  }

  none
}

// From `from` on, `held` has only the minutes that Play locks call for.
fn repeat_around(held: Plan, from: Minute, needs: [Role]) -> Plan {
  require from >= halftime
  claim keeps_the_past(held, result, from) and has_same_team(held, result)
  claim if keeps_the_limits(held, from) { keeps_the_limits(result, from) }
  claim if keeps_the_locks(held, from) { keeps_the_locks(result, from) }
  claim leaves_nobody_idle(result, from)
  claim if has_no_clash(held, from) { follows_the_pattern(result, from) }

  repeated = with_places_filled(held, from, needs, :pattern)
  prove if has_no_clash(held, from) { has_no_clash(repeated, from) }

  prove every minute in from..game_minutes {
    if has_no_clash(repeated, from) { is_repeated(repeated, minute) }
  } by {
    if has_no_clash(repeated, from) { repeats_in_full(repeated, from, minute) }
  }

  if not has_hole(repeated, from) { return repeated }

  // A hole that's left is closed by moving the stand-ins if that will do, and the others if not.
  var rows = with_places_filled(repeated, from, needs, :anyone).rows
  close_holes(edit rows, repeated.rows, from)
  close_holes(edit rows, held.rows, from)
  follow(held, from, rows)
}

fn has_hole(plan: Plan, from: Minute) -> Bool {
  claim result == any minute in from..game_minutes { plan.head_count(minute) != floor_size }

  for minute in from..game_minutes {
    if plan.head_count(minute) < floor_size { return true }
  }

  false
}

// Who may take an open place: those who played a half earlier, or anyone.
type Pool = pattern | anyone

fn with_places_filled(plan: Plan, from: Minute, needs: [Role], pool: Pool) -> Plan {
  require from >= halftime
  claim only_fills_places(plan, result, from, pool)
  claim every minute in from..game_minutes { is_exhausted(result, minute, pool) }

  var next = plan
  for minute in from..game_minutes {
    invariant only_fills_places(plan, next, from, pool)
    invariant every done in from..minute { is_exhausted(next, done, pool) }

    while next.head_count(minute) < floor_size {
      invariant only_fills_places(plan, next, from, pool)
      invariant every done in from..minute { is_exhausted(next, done, pool) }

      player = best_to_go_in(next, minute, needs, pool) else break
      send_on(edit next, player, minute)
    }
  }

  next
}

// Minutes have only been added, from `from` on, for those in the pool who could play them.
spec fn only_fills_places(before: Plan, after: Plan, from: Minute, pool: Pool) -> Bool {
  has_same_team(before, after) and every i, row in after.rows {
    (row.minutes() <= row.player.limit or row.is_on == before.rows[i].is_on)
      and every minute in 0..game_minutes {
        row.is_on[minute] == before.rows[i].is_on[minute]
          or (row.is_on[minute]
            and minute >= from
            and row.may_play(minute)
            and (pool == :anyone or row.is_on[minute - halftime]))
      }
  }
}

// There's no room in this minute, or nobody left in the pool to take it.
spec fn is_exhausted(plan: Plan, minute: Minute, pool: Pool) -> Bool {
  plan.head_count(minute) == floor_size
    or every row in plan.rows { not can_go_in(row, minute, pool) }
}

fn can_go_in(row: Row, minute: Minute, pool: Pool) -> Bool {
  (pool == :anyone or row.is_on[minute - halftime]) and row.is_free(minute)
}

fn best_to_go_in(plan: Plan, minute: Minute, needs: [Role], pool: Pool) -> PlayerIndex? {
  claim match result {
    some(player) => player < plan.rows.size and can_go_in(plan.rows[player], minute, pool)
    none => every row in plan.rows { not can_go_in(row, minute, pool) }
  }

  var free = List<PlayerIndex>()
  for player, row in plan.rows {
    if can_go_in(row, minute, pool) { free.push(player) }
  }

  free.max_by(player => merit(plan, plan.rows[player], minute, needs))
}

// Roles count most, then not being overdue for rest, then staying on, and then minutes to spare.
fn merit(plan: Plan, row: Row, minute: Minute, needs: [Role]) -> (Size, Bool, Bool, Int) {
  var skills = plan.rows.filter(other => other.is_on[minute]).map(other => other.player.roles)
  skills.push(row.player.roles)
  run = if minute == halftime { 0 } else { row.run_at(minute - 1) }
  (
    filled(cast(needs, skills)),
    run < row.player.longest_run,
    run > 0,
    row.player.limit - row.minutes(),
  )
}

// The pattern is whole and can be followed, and from `from` on, nobody plays outside it.
spec fn has_no_clash(plan: Plan, from: Minute) -> Bool {
  has_full_first_half(plan) and can_follow_the_pattern(plan, from) and every row in plan.rows {
    every minute in from..game_minutes {
      if row.is_on[minute] { row.is_on[minute - halftime] }
    }
  }
}

spec fn is_repeated(plan: Plan, minute: Minute) -> Bool {
  plan.head_count(minute) == floor_size
    and every row in plan.rows { row.is_on[minute] == row.is_on[minute - halftime] }
}

proof fn stays_repeatable(before: Plan, after: Plan, from: Minute) {
  require from >= halftime, has_same_team(before, after), keeps_the_past(before, after, from)
  require has_full_first_half(before), can_follow_the_pattern(before, from)
  claim has_full_first_half(after) and can_follow_the_pattern(after, from)

  prove every i, row in after.rows {
    row.is_on[from - halftime..halftime] == before.rows[i].is_on[from - halftime..halftime]
  }
}

// With no clash, whoever is still missing from the pattern would have a place and a minute for it.
proof fn repeats_in_full(plan: Plan, from: Minute, minute: Minute) {
  require halftime <= from <= minute, has_no_clash(plan, from), is_exhausted(plan, minute, :pattern)
  claim is_repeated(plan, minute)

  prove every row in plan.rows {
    if row.is_on[minute - halftime] and not row.is_on[minute] { row.minutes() < row.player.limit }
  } by {
    has_fewer(row.is_on[from..], row.is_on[from - halftime..halftime], minute - from)
  }

  prove plan.head_count(minute - halftime) == floor_size
  prove every i, row in plan.rows { row.is_on[minute] == row.is_on[minute - halftime] } by {
    has_fewer_on(plan.rows, minute, i)
  }
}

// A part counts no more than the whole, and less if it lacks the flag at `at`.
proof fn has_fewer(part: [Bool], whole: [Bool], at: Int) {
  require part.size == whole.size,
    every i, flag in part {
      if flag { whole[i] }
    }

  claim part.count(flag => flag) + Int(0 <= at < part.size and whole[at] and not part[at])
    <= whole.count(flag => flag)

  if part.size > 0 { has_fewer(part[1..], whole[1..], max(at, 0) - 1) }
}

// The same goes for the players in a minute, and those of a half earlier.
proof fn has_fewer_on(rows: [Row], minute: Minute, at: Int) {
  require minute >= halftime,
    every row in rows {
      if row.is_on[minute] { row.is_on[minute - halftime] }
    }

  claim rows.count(row => row.is_on[minute]) + Int(
    0 <= at < rows.size and rows[at].is_on[minute - halftime] and not rows[at].is_on[minute]
  ) <= rows.count(row => row.is_on[minute - halftime])

  if rows.size > 0 { has_fewer_on(rows[1..], minute, max(at, 0) - 1) }
}
