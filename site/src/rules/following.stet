// Follows a proposal of who should play when, but only as far as the rules of a replan allow. So
// neither the search nor a repeat needs to be trusted, and it's this code that's proved.
import ./clock { Minute, game_minutes }
import ./plan { Plan, PlayerIndex, Swap, has_same_team }
import ./player { Row }
import ./replan_rules {
  is_settled, is_sound_replan, keeps_the_limits, keeps_the_locks, keeps_the_past,
}

pub fn follow(plan: Plan, from: Minute, proposal: [Row]) -> Plan {
  claim is_sound_replan(plan, result, from) and has_same_team(plan, result)

  // The Play locks come first, so that they have their places and their players' minutes.
  var next = plan.cut_to_locks(from)
  for player, row in proposal {
    for minute in from..game_minutes {
      // These keep the proof quick.
      invariant keeps_the_past(plan, next, from) and keeps_the_limits(next, from)
      invariant has_same_team(plan, next) and keeps_the_locks(next, from)

      if row.is_on[minute] { send_on(edit next, player, minute) }
    }
  }

  // Anyone who still can then takes the places that are left.
  for player in 0..next.rows.size {
    // So do these.
    invariant has_same_team(plan, next) and keeps_the_locks(next, from)
    invariant keeps_the_past(plan, next, from) and keeps_the_limits(next, from)
    invariant every done in 0..player {
      every minute in from..game_minutes { is_settled(next, next.rows[done], minute) }
    }

    send_on_wherever_needed(edit next, player, from)
  }

  next
}

fn send_on_wherever_needed(edit plan: Plan, player: PlayerIndex, from: Minute) {
  claim keeps_the_past(old plan, plan, from) and has_same_team(old plan, plan)
  claim if keeps_the_limits(old plan, from) { keeps_the_limits(plan, from) }
  claim if keeps_the_locks(old plan, from) { keeps_the_locks(plan, from) }
  claim every minute in from..game_minutes { is_settled(plan, plan.rows[player], minute) }
  claim every other, row in plan.rows { other == player or identical(row, old plan.rows[other]) }
  claim every minute in 0..game_minutes { plan.head_count(minute) >= (old plan).head_count(minute) }

  for minute in from..game_minutes {
    invariant every done in from..minute { is_settled(plan, plan.rows[player], done) }

    send_on(edit plan, player, minute)
  }
}

// Puts a player on the floor for one minute, if she's free and there's room.
pub fn send_on(edit plan: Plan, player: PlayerIndex, minute: Minute) {
  claim has_same_team(old plan, plan) and keeps_the_past(old plan, plan, minute)

  if plan.rows[player].is_free(minute) {
    plan.swap(Swap { leaving: none, entering: player }, minute)
  }
}
