// The substitution card: what the bench has to do, in order, from some minute to the horn.
import ./clock { Minute, game_minutes }
import ./plan { Plan, PlayerIndex, Swap }
import ./player { Row }
import ./substitutions { swaps_at }

// The swaps that are made as a minute begins, and who is then on the floor.
pub data Call { minute: Minute, swaps: List<Swap>, floor: List<PlayerIndex> }

// The swaps name each player who leaves or enters just once, and nobody else.
spec fn has_right_swaps(call: Call, plan: Plan) -> Bool {
  call.minute > 0 and every player: PlayerIndex {
    was_on = player < plan.rows.size and plan.rows[player].is_on[call.minute - 1]
    is_on = player < plan.rows.size and plan.rows[player].is_on[call.minute]
    call.swaps.count(swap => swap.leaving == some(player)) == Int(was_on and not is_on)
      and call.swaps.count(swap => swap.entering == some(player)) == Int(is_on and not was_on)
  }
}

// The first call is at `from` even if nobody changes then, to say who should be on the floor.
pub fn calls(plan: Plan, from: Minute) -> List<Call> {
  claim result.size > 0 and result[0].minute == from
  claim every i in 1..result.size { result[i - 1].minute < result[i].minute }
  claim every call in result { call.floor == plan.lineup(call.minute) }

  // Making a call's swaps turns the minute before into its own. That goes for the first call too,
  // which takes off a player who has just been marked out.
  claim every call in result {
    if call.minute == 0 { call.swaps.is_empty() } else { has_right_swaps(call, plan) }
  }

  // No change of players is left off the card.
  claim every minute in from + 1..game_minutes {
    every row in plan.rows {
      row.is_on[minute] == row.is_on[minute - 1] or result.any(call => call.minute == minute)
    }
  }

  var found: List<Call> = [call_at(plan, from)]
  for minute in from + 1..game_minutes {
    if plan.rows.any(row => row.is_on[minute] != row.is_on[minute - 1]) {
      found.push(call_at(plan, minute))
    }
  }

  found
}

// The starters aren't substituted for anyone.
fn call_at(plan: Plan, minute: Minute) -> Call {
  claim if minute > 0 { has_right_swaps(result, plan) }

  Call {
    minute,
    swaps: if minute == 0 { [] } else { swaps_at(plan, minute) },
    floor: plan.lineup(minute),
  }
}

// What the card's heading says of a Sit lock.
pub type Sitting = until(Minute) | to_the_horn | broken(Minute)

// She has a Sit lock in all of these minutes, and plays none of them.
spec fn sits_out(row: Row, start: Int, end: Int) -> Bool {
  every minute in start..end { row.locks[minute] == :sit and not row.is_on[minute] }
}

// Returns none if the player has no Sit lock at `now`, or keeps it and is out when it ends.
pub fn sitting_at(row: Row, now: Minute) -> Sitting? {
  // She's never said to sit out a minute that the plan gives her. The minute that's named is the
  // first that she plays, or else the end of the whole lock.
  claim match result {
    some(:broken(first)) => first >= now and sits_out(row, now, first) and row.breaks(:sit, first)
    some(:until(back)) =>
      back > now and sits_out(row, now, back) and row.locks[back] != :sit and row.is_available(back)
    some(:to_the_horn) => sits_out(row, now, game_minutes)
    none => row.locks[now] != :sit or any end in now..game_minutes {
      sits_out(row, now, end) and row.locks[end] != :sit and not row.is_available(end)
    }
  }

  if row.locks[now] != :sit { return none }
  for minute in now..game_minutes {
    if row.locks[minute] != :sit {
      return if row.is_available(minute) { :until(minute) } else { none }
    }

    if row.is_on[minute] { return :broken(minute) }
  }

  :to_the_horn
}
