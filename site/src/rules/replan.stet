// Redraws the rest of a game. A proposal says who should play when, and needn't be trusted: the
// code here follows it only as far as the rules allow, and it's this code that's proved.
import ./clock { Minute, Span, game_minutes }
import ./lineups { Lineup }
import ./plan { Plan, PlayerIndex, Swap, has_same_team }
import ./player { Lock, Row }
import ./roles { Role, cast, filled, floor_size }
import ./search

// It's the same team, and nothing before `from` is different.
pub spec fn keeps_the_past(before: Plan, after: Plan, from: Minute) -> Bool {
  after.rows.size == before.rows.size and every i, row in after.rows {
    row.player == before.rows[i].player
      and every minute in 0..from { row.is_on[minute] == before.rows[i].is_on[minute] }
  }
}

// Nobody is over their limit, unless they've passed it already, and then they play no more.
pub spec fn keeps_the_limits(plan: Plan, from: Minute) -> Bool {
  every row in plan.rows {
    row.minutes() <= row.player.limit
      or every minute in from..game_minutes { not row.is_on[minute] }
  }
}

// Nobody plays in a Sit lock, and everyone plays the Play locks that her limit can pay for.
pub spec fn keeps_the_locks(before: Plan, after: Plan, from: Minute) -> Bool {
  every i, row in before.rows {
    every minute in from..game_minutes {
      if after.rows[i].is_on[minute] {
        row.locks[minute] != :sit
      } else {
        not row.can_pay_for(minute, from)
      }
    }
  }
}

// A place is only open if everyone on the bench is out of the game, out of minutes or locked to
// sit.
pub spec fn leaves_nobody_idle(plan: Plan, from: Minute) -> Bool {
  every row in plan.rows {
    every minute in from..game_minutes { is_settled(plan, row, minute) }
  }
}

spec fn is_settled(plan: Plan, row: Row, minute: Minute) -> Bool {
  plan.head_count(minute) == floor_size
    or row.is_on[minute]
    or not row.is_available(minute)
    or row.locks[minute] == :sit
    or row.minutes() >= row.player.limit
}

// A role is only left unfilled if everyone on the bench who could help is out of the game, out of
// minutes or locked to sit, or if Play locks leave nobody to make way. Someone could help if, with
// them as a sixth player to choose from, more roles are filled.
pub spec fn leaves_no_help_on_the_bench(plan: Plan, from: Minute, needs: [Role]) -> Bool {
  every minute in from..game_minutes {
    skills = plan.rows.filter(row => row.is_on[minute]).map(row => row.player.roles)
    is_locked_up(plan, minute, needs) or every row in plan.rows {
      row.is_on[minute]
        or not row.is_available(minute)
        or row.locks[minute] == :sit
        or row.minutes() >= row.player.limit
        or filled(cast(needs, skills + [row.player.roles])) <= filled(cast(needs, skills))
    }
  }
}

// Someone on the floor has a Play lock, and without any of those who don't, a role would be lost.
spec fn is_locked_up(plan: Plan, minute: Minute, needs: [Role]) -> Bool {
  opaque

  floor = plan.rows.filter(row => row.is_on[minute])
  skills = floor.map(row => row.player.roles)
  floor.any(row => row.locks[minute] == :play) and every place, row in floor {
    row.locks[minute] == :play
      or filled(cast(needs, skills[..place] + skills[place + 1..])) < filled(cast(needs, skills))
  }
}

// The search changes as little as it can of the minutes of `spared`, if that's someone.
pub fn replan(plan: Plan, from: Minute, needs: [Role], spared: PlayerIndex? = none) -> Plan {
  claim keeps_the_past(plan, result, from) and has_same_team(plan, result)
  claim keeps_the_limits(result, from)
  claim keeps_the_locks(plan, result, from)
  claim leaves_nobody_idle(result, from)
  claim leaves_no_help_on_the_bench(result, from, needs)

  next = follow(plan, from, search.propose(plan, from, needs, spared: spared))
  with_roles_filled(next, from, needs)
}

// The coach is never overruled for nothing: if a replan leaves a lock broken, it's a Play lock, and
// that player has had every minute that she's allowed.
pub proof fn only_a_limit_breaks_a_lock(
  plan: Plan,
  from: Minute,
  needs: [Role],
  spared: PlayerIndex?,
  player: PlayerIndex,
  minute: Minute,
) {
  require player < plan.rows.size, minute >= from
  require replan(plan, from, needs, spared: spared) returns _

  spec row = replan(plan, from, needs, spared: spared).rows[player]
  claim not row.breaks(:sit, minute)
  claim if row.breaks(:play, minute) { row.minutes() >= row.player.limit }

  // She has at least the minutes that her locks alone would give her.
  spec least = plan.rows[player].cut_to_locks(from)
  prove every other in 0..game_minutes {
    if least.is_on[other] { row.is_on[other] }
  }
}

// Takes a player out of the game, and redraws the rest of it without them.
pub fn mark_out(plan: Plan, player: PlayerIndex, from: Minute, needs: [Role]) -> Plan {
  claim keeps_the_past(plan, result, from)
  claim keeps_the_limits(result, from)
  claim keeps_the_locks(result, result, from)
  claim leaves_nobody_idle(result, from)
  claim leaves_no_help_on_the_bench(result, from, needs)

  // Neither this player nor anyone who was out already is sent back in.
  claim every minute in from..game_minutes { not result.rows[player].is_on[minute] }
  claim every i, row in result.rows {
    row.out_from == if i == player { some(from) } else { plan.rows[i].out_from }
  }

  // She loses her locks from then on, and no other lock changes.
  claim every i, row in result.rows {
    every minute in 0..game_minutes {
      row.locks[minute]
        == if i == player and minute >= from { none } else { plan.rows[i].locks[minute] }
    }
  }

  var without = plan
  without.rule_out(player, from)
  replan(without, from, needs)
}

// Locks a player who's in the game to sit for a span, and redraws the game from its start.
pub fn sit_down(plan: Plan, player: PlayerIndex, span: Span, needs: [Role]) -> Plan {
  spec from = span.start
  claim keeps_the_past(plan, result, from)
  claim keeps_the_limits(result, from)
  claim keeps_the_locks(result, result, from)
  claim leaves_nobody_idle(result, from)
  claim leaves_no_help_on_the_bench(result, from, needs)

  claim player < plan.rows.size

  // She sits until the span ends. Nobody goes out, and no other lock changes.
  claim every minute in span.start..span.end { not result.rows[player].is_on[minute] }
  claim every i, row in result.rows {
    row.out_from == plan.rows[i].out_from and every minute in 0..game_minutes {
      row.locks[minute]
        == if i == player and span.has(minute) {
          some(Lock.sit)
        } else {
          plan.rows[i].locks[minute]
        }
    }
  }

  seated = plan.with_locks([player], span, :sit) catch _ { panic("she's in the game") }
  replan(seated, span.start, needs, spared: player)
}

pub fn follow(plan: Plan, from: Minute, proposal: [Row]) -> Plan {
  claim keeps_the_past(plan, result, from) and has_same_team(plan, result)
  claim keeps_the_limits(result, from)
  claim keeps_the_locks(plan, result, from)
  claim leaves_nobody_idle(result, from)

  // The Play locks come first, so that they have their places and their players' minutes.
  var next = plan.cut_to_locks(from)
  for player, row in proposal {
    for minute in from..game_minutes {
      // These keep the proof quick.
      invariant keeps_the_past(plan, next, from) and keeps_the_limits(next, from)
      invariant has_same_team(plan, next) and keeps_the_locks(plan, next, from)

      if row.is_on[minute] { send_on(edit next, player, minute) }
    }
  }

  // Anyone who still can then takes the places that are left.
  for player in 0..next.rows.size {
    // So do these.
    invariant has_same_team(plan, next) and keeps_the_locks(plan, next, from)
    invariant keeps_the_past(plan, next, from) and keeps_the_limits(next, from)
    invariant every done in 0..player {
      every minute in from..game_minutes { is_settled(next, next.rows[done], minute) }
    }

    send_on_wherever_needed(edit next, player, from)
  }

  next
}

// The search goes by luck, and may have missed a swap that fills a role. Each turn fills one more.
fn with_roles_filled(plan: Plan, from: Minute, needs: [Role]) -> Plan {
  claim keeps_the_past(plan, result, from) and has_same_team(plan, result)
  claim if keeps_the_limits(plan, from) and leaves_nobody_idle(plan, from) {
    keeps_the_limits(result, from) and leaves_nobody_idle(result, from)
  }

  claim if keeps_the_locks(plan, plan, from) { keeps_the_locks(plan, result, from) }
  claim leaves_no_help_on_the_bench(result, from, needs)

  var next = plan
  while find_help(next, from, needs) is some((player, minute)) {
    // Of the six, the best casting has no use for at least one. If that's only someone with a Play
    // lock, she can take over the role of someone who has none.
    var six = next.lineup(minute)
    six.push(player)
    cast_of_six = Lineup.of(next, six, needs)
    spares = spares_at(next, minute, needs)
    spare = spares.first_where(other => cast_of_six.role_of(other) is none) else spares.first()
    var proposal = copy next
    if not proposal.swap(Swap { leaving: spare, entering: player }, minute) {
      panic("someone who fills a role can always go in")
    }

    next = follow(plan, from, proposal.rows)
  }

  next
}

// Those on the floor who could make way, since they have no Play lock and no role would be lost.
fn spares_at(plan: Plan, minute: Minute, needs: [Role]) -> List<PlayerIndex> {
  claim if result.is_empty()
      and plan.rows.any(row => row.is_on[minute] and row.locks[minute] == :play) {
    is_locked_up(plan, minute, needs)
  }

  floor = plan.rows.filter(row => row.is_on[minute])
  skills = floor.map(row => row.player.roles)
  var spares = List<PlayerIndex>()
  for place, row in floor {
    if row.locks[minute] == :play { continue }
    if filled(cast(needs, skills[..place] + skills[place + 1..])) >= filled(cast(needs, skills)) {
      spares.push(plan.lineup(minute)[place])
    }
  }

  spares
}

// A player with minutes left, and a minute in which they sit while they could fill a missing role.
fn find_help(plan: Plan, from: Minute, needs: [Role]) -> (PlayerIndex, Minute)? {
  claim if result is none { leaves_no_help_on_the_bench(plan, from, needs) }

  for minute in from..game_minutes {
    skills = plan.rows.filter(row => row.is_on[minute]).map(row => row.player.roles)
    roles_filled = filled(cast(needs, skills))
    if roles_filled == needs.size { continue }
    has_lock = plan.rows.any(row => row.is_on[minute] and row.locks[minute] == :play)
    if has_lock and spares_at(plan, minute, needs).is_empty() { continue }
    for player, row in plan.rows {
      if row.is_on[minute] or not row.may_play(minute) { continue }
      if row.minutes() >= row.player.limit { continue }
      var with_them = copy skills
      with_them.push(row.player.roles)
      if filled(cast(needs, with_them)) > roles_filled { return (player, minute) }
    }
  }

  none
}

fn send_on_wherever_needed(edit plan: Plan, player: PlayerIndex, from: Minute) {
  claim keeps_the_past(old plan, plan, from) and has_same_team(old plan, plan)
  claim if keeps_the_limits(old plan, from) { keeps_the_limits(plan, from) }
  claim every before: Plan {
    if has_same_team(before, old plan) and keeps_the_locks(before, old plan, from) {
      keeps_the_locks(before, plan, from)
    }
  }

  claim every minute in from..game_minutes { is_settled(plan, plan.rows[player], minute) }
  claim every other, row in plan.rows { other == player or identical(row, old plan.rows[other]) }
  claim every minute in 0..game_minutes { plan.head_count(minute) >= (old plan).head_count(minute) }

  for minute in from..game_minutes {
    invariant every done in from..minute { is_settled(plan, plan.rows[player], done) }

    send_on(edit plan, player, minute)
  }
}

// Puts a player on the floor for one minute, if there's room, they have a minute to give, and
// they aren't locked to sit.
pub fn send_on(edit plan: Plan, player: PlayerIndex, minute: Minute) {
  claim has_same_team(old plan, plan) and keeps_the_past(old plan, plan, minute)

  row = plan.rows[player]
  if row.minutes() < row.player.limit and row.may_play(minute) {
    plan.swap(Swap { leaving: none, entering: player }, minute)
  }
}
