// Replans the second half on the pattern of the first. It's a replan like any other, so the mark,
// limits, locks and absences come before the pattern.
import ./clock { Minute, game_minutes, halftime }
import ./cover { close_holes }
import ./plan { Plan, PlayerIndex, Swap }
import ./player { Row }
import ./replan { follow }
import ./roles { Role, cast, filled, floor_size }

// The first minute of the first half that has fewer than five.
pub data HoleInPattern { minute: Minute }

pub fn start_of_repeat(mark: Minute) -> Minute { max(mark, halftime) }

pub fn repeat_first_half(plan: Plan, mark: Minute, needs: [Role]) -> Plan {
  for minute in 0..halftime {
    if plan.head_count(minute) < floor_size { fail HoleInPattern { minute } }
  }

  // What was planned from then on is forgotten, so a second repeat starts just where the first did.
  from = start_of_repeat(mark)
  repeat_around(plan.cut_to_locks(from), from, needs)
}

// The first minute, from one in the second half on, whose players aren't those of a half earlier.
pub fn first_departure(plan: Plan, from: Minute) -> Minute? {
  for minute in from..game_minutes {
    if plan.rows.any(row => row.is_on[minute] != row.is_on[minute - halftime]) { return minute }
  }

  none
}

// From `from` on, `held` has only the minutes that Play locks call for.
fn repeat_around(held: Plan, from: Minute, needs: [Role]) -> Plan {
  repeated = with_places_filled(held, from, needs, :pattern)
  if not has_hole(repeated, from) { return repeated }

  // A hole that's left is closed by moving the stand-ins if that will do, and the others if not.
  var rows = with_places_filled(repeated, from, needs, :anyone).rows
  close_holes(edit rows, repeated.rows, from)
  close_holes(edit rows, held.rows, from)
  follow(held, from, rows)
}

fn has_hole(plan: Plan, from: Minute) -> Bool {
  for minute in from..game_minutes {
    if plan.head_count(minute) < floor_size { return true }
  }

  false
}

// Who may take an open place: those who played a half earlier, or anyone.
type Pool = pattern | anyone

fn with_places_filled(plan: Plan, from: Minute, needs: [Role], pool: Pool) -> Plan {
  var next = plan
  for minute in from..game_minutes {
    while next.head_count(minute) < floor_size {
      player = best_to_go_in(next, minute, needs, pool) else break
      if not next.swap(Swap { leaving: none, entering: player }, minute) {
        panic("there's a place, and she's free to take it")
      }
    }
  }

  next
}

fn can_go_in(row: Row, minute: Minute, pool: Pool) -> Bool {
  (pool == :anyone or row.is_on[minute - halftime])
    and not row.is_on[minute]
    and row.may_play(minute)
    and row.minutes() < row.player.limit
}

fn best_to_go_in(plan: Plan, minute: Minute, needs: [Role], pool: Pool) -> PlayerIndex? {
  var free = List<PlayerIndex>()
  for player, row in plan.rows {
    if can_go_in(row, minute, pool) { free.push(player) }
  }

  free.max_by(player => merit(plan, plan.rows[player], minute, needs))
}

// Roles count most, then not being overdue for rest, then staying on, and then minutes to spare.
fn merit(plan: Plan, row: Row, minute: Minute, needs: [Role]) -> (Size, Bool, Bool, Int) {
  var skills = plan.rows.filter(other => other.is_on[minute]).map(other => other.player.roles)
  skills.push(row.player.roles)
  run = if minute == halftime { 0 } else { row.run_at(minute - 1) }
  (
    filled(cast(needs, skills)),
    run < row.player.longest_run,
    run > 0,
    row.player.limit - row.minutes(),
  )
}
