// The rules that a replan has to keep. They're only ever used in claims, and are written apart from
// the code that they judge, so that one slip can't change both.
import ./clock { Minute, game_minutes }
import ./plan { Plan }
import ./player { Row }
import ./roles { Role, cast, filled, floor_size }

// What every replan keeps to from its minute on, a repeat included. The locks are those of `after`,
// since Mark out sets or drops some. Each replan has its own claim on which of them may change.
pub spec fn is_sound_replan(before: Plan, after: Plan, from: Minute) -> Bool {
  keeps_the_past(before, after, from)
    and keeps_the_limits(after, from)
    and keeps_the_locks(after, from)
    and leaves_nobody_idle(after, from)
}

// "Redraw the plan" and Mark out also fill the roles, which a repeat doesn't promise.
pub spec fn is_sound_redraw(before: Plan, after: Plan, from: Minute, needs: [Role]) -> Bool {
  is_sound_replan(before, after, from) and leaves_no_help_on_the_bench(after, from, needs)
}

// It's the same team, and nothing before `from` is different.
pub spec fn keeps_the_past(before: Plan, after: Plan, from: Minute) -> Bool {
  after.rows.size == before.rows.size and every i, row in after.rows {
    row.player == before.rows[i].player
      and every minute in 0..from { row.is_on[minute] == before.rows[i].is_on[minute] }
  }
}

// Nobody is over their limit, unless they've passed it already, and then they play no more.
pub spec fn keeps_the_limits(plan: Plan, from: Minute) -> Bool {
  every row in plan.rows {
    row.minutes() <= row.player.limit
      or every minute in from..game_minutes { not row.is_on[minute] }
  }
}

// Nobody plays in a Sit lock, and everyone plays the Play locks that her limit can pay for.
pub spec fn keeps_the_locks(plan: Plan, from: Minute) -> Bool {
  every row in plan.rows {
    every minute in from..game_minutes {
      if row.is_on[minute] { row.locks[minute] != :sit } else { not row.can_pay_for(minute, from) }
    }
  }
}

// A place is only open if everyone on the bench is out of the game, out of minutes or locked to
// sit.
pub spec fn leaves_nobody_idle(plan: Plan, from: Minute) -> Bool {
  every row in plan.rows {
    every minute in from..game_minutes { is_settled(plan, row, minute) }
  }
}

pub spec fn is_settled(plan: Plan, row: Row, minute: Minute) -> Bool {
  plan.head_count(minute) == floor_size
    or row.is_on[minute]
    or not row.is_available(minute)
    or row.locks[minute] == :sit
    or row.minutes() >= row.player.limit
}

// A role is only left unfilled if everyone on the bench who could help is out of the game, out of
// minutes or locked to sit, or if Play locks leave nobody to make way. Someone could help if, with
// them as a sixth player to choose from, more roles are filled.
pub spec fn leaves_no_help_on_the_bench(plan: Plan, from: Minute, needs: [Role]) -> Bool {
  every minute in from..game_minutes {
    skills = plan.rows.filter(row => row.is_on[minute]).map(row => row.player.roles)
    is_locked_up(plan, minute, needs) or every row in plan.rows {
      row.is_on[minute]
        or not row.is_available(minute)
        or row.locks[minute] == :sit
        or row.minutes() >= row.player.limit
        or filled(cast(needs, skills + [row.player.roles])) <= filled(cast(needs, skills))
    }
  }
}

// Someone on the floor has a Play lock, and without any of those who don't, a role would be lost.
pub spec fn is_locked_up(plan: Plan, minute: Minute, needs: [Role]) -> Bool {
  opaque

  floor = plan.rows.filter(row => row.is_on[minute])
  skills = floor.map(row => row.player.roles)
  floor.any(row => row.locks[minute] == :play) and every place, row in floor {
    row.locks[minute] == :play
      or filled(cast(needs, skills[..place] + skills[place + 1..])) < filled(cast(needs, skills))
  }
}
