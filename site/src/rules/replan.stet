// Redraws the rest of a game, for Replan and Mark out. The search proposes a plan, following.stet
// holds that to the rules, and then any role that the search missed is filled.
import ./clock { Minute, Span, game_minutes }
import ./following { follow }
import ./lineups { Lineup }
import ./plan { Plan, PlayerIndex, Swap, has_same_team }
import ./player { Lock }
import ./replan_rules {
  is_locked_up, is_sound_redraw, keeps_the_limits, keeps_the_locks, keeps_the_past,
  leaves_no_help_on_the_bench, leaves_nobody_idle,
}
import ./roles { Role, cast, filled }
import ./search

// The search changes as little as it can of the minutes of `spared`, if that's someone.
pub fn replan(plan: Plan, from: Minute, needs: [Role], spared: PlayerIndex? = none) -> Plan {
  claim is_sound_redraw(plan, result, from, needs) and has_same_team(plan, result)

  next = follow(plan, from, search.propose(plan, from, needs, spared: spared))
  with_roles_filled(next, from, needs)
}

// The coach is never overruled for nothing: if a replan leaves a lock broken, it's a Play lock, and
// that player has had every minute that she's allowed.
pub proof fn only_a_limit_breaks_a_lock(
  plan: Plan,
  from: Minute,
  needs: [Role],
  spared: PlayerIndex?,
  player: PlayerIndex,
  minute: Minute,
) {
  require player < plan.rows.size, minute >= from
  require replan(plan, from, needs, spared: spared) returns _

  spec row = replan(plan, from, needs, spared: spared).rows[player]
  claim not row.breaks(:sit, minute)
  claim if row.breaks(:play, minute) { row.minutes() >= row.player.limit }

  // She has at least the minutes that her locks alone would give her.
  spec least = plan.rows[player].cut_to_locks(from)
  prove every other in 0..game_minutes {
    if least.is_on[other] { row.is_on[other] }
  }
}

// Takes a player out of the game, and redraws the rest of it without them.
pub fn mark_out(plan: Plan, player: PlayerIndex, from: Minute, needs: [Role]) -> Plan {
  claim is_sound_redraw(plan, result, from, needs)

  // Neither this player nor anyone who was out already is sent back in.
  claim every minute in from..game_minutes { not result.rows[player].is_on[minute] }
  claim every i, row in result.rows {
    row.out_from == if i == player { some(from) } else { plan.rows[i].out_from }
  }

  // She loses her locks from then on, and no other lock changes.
  claim every i, row in result.rows {
    every minute in 0..game_minutes {
      row.locks[minute]
        == if i == player and minute >= from { none } else { plan.rows[i].locks[minute] }
    }
  }

  var without = plan
  without.rule_out(player, from)
  replan(without, from, needs)
}

// Locks a player who's in the game to sit for a span, and redraws the game from the minute that
// she sits down.
pub fn sit_down(plan: Plan, player: PlayerIndex, span: Span, needs: [Role]) -> Plan {
  claim is_sound_redraw(plan, result, span.start, needs)
  claim player < plan.rows.size

  // She sits until the span ends. Nobody goes out, and no other lock changes.
  claim every minute in span.start..span.end { not result.rows[player].is_on[minute] }
  claim every i, row in result.rows {
    row.out_from == plan.rows[i].out_from and every minute in 0..game_minutes {
      row.locks[minute]
        == if i == player and span.has(minute) {
          some(Lock.sit)
        } else {
          plan.rows[i].locks[minute]
        }
    }
  }

  seated = plan.with_locks([player], span, :sit) catch _ { panic("she's in the game") }
  next = replan(seated, span.start, needs, spared: player)

  // This step keeps the proof quick.
  prove every minute in span.start..span.end { next.rows[player].locks[minute] == :sit }
  next
}

// The search goes by luck, and may have missed a swap that fills a role. Each turn fills one more.
fn with_roles_filled(plan: Plan, from: Minute, needs: [Role]) -> Plan {
  claim keeps_the_past(plan, result, from) and has_same_team(plan, result)
  claim if keeps_the_limits(plan, from) and leaves_nobody_idle(plan, from) {
    keeps_the_limits(result, from) and leaves_nobody_idle(result, from)
  }

  claim if keeps_the_locks(plan, from) { keeps_the_locks(result, from) }
  claim leaves_no_help_on_the_bench(result, from, needs)

  var next = plan
  while find_help(next, from, needs) is some((player, minute)) {
    leaving = who_makes_way(next, player, minute, needs)
    var proposal = copy next
    if not proposal.swap(Swap { leaving, entering: player }, minute) {
      panic("someone who fills a role can always go in")
    }

    next = follow(plan, from, proposal.rows)
  }

  next
}

// Who comes off so that `entering` can fill a missing role, or none if she takes an open place.
fn who_makes_way(plan: Plan, entering: PlayerIndex, minute: Minute, needs: [Role]) -> PlayerIndex? {
  var with_her = plan.lineup(minute)
  with_her.push(entering)
  best_casting = Lineup.of(plan, with_her, needs)
  spares = spares_at(plan, minute, needs)

  // The first choice is a spare who has no role in that casting. If only players with Play locks
  // have none, any spare will do, since one of them can take over her role.
  spares.first_where(spare => best_casting.role_of(spare) is none) else spares.first()
}

// Those on the floor who could make way, since they have no Play lock and no role would be lost.
fn spares_at(plan: Plan, minute: Minute, needs: [Role]) -> List<PlayerIndex> {
  claim if result.is_empty()
      and plan.rows.any(row => row.is_on[minute] and row.locks[minute] == :play) {
    is_locked_up(plan, minute, needs)
  }

  floor = plan.rows.filter(row => row.is_on[minute])
  skills = floor.map(row => row.player.roles)
  var spares = List<PlayerIndex>()
  for place, row in floor {
    if row.locks[minute] == :play { continue }
    if filled(cast(needs, skills[..place] + skills[place + 1..])) >= filled(cast(needs, skills)) {
      spares.push(plan.lineup(minute)[place])
    }
  }

  spares
}

// A player with minutes left, and a minute in which they sit while they could fill a missing role.
fn find_help(plan: Plan, from: Minute, needs: [Role]) -> (PlayerIndex, Minute)? {
  claim if result is none { leaves_no_help_on_the_bench(plan, from, needs) }

  for minute in from..game_minutes {
    skills = plan.rows.filter(row => row.is_on[minute]).map(row => row.player.roles)
    roles_filled = filled(cast(needs, skills))
    if roles_filled == needs.size { continue }
    has_lock = plan.rows.any(row => row.is_on[minute] and row.locks[minute] == :play)
    if has_lock and spares_at(plan, minute, needs).is_empty() { continue }
    for player, row in plan.rows {
      if not row.is_free(minute) { continue }
      var with_them = copy skills
      with_them.push(row.player.roles)
      if filled(cast(needs, with_them)) > roles_filled { return (player, minute) }
    }
  }

  none
}
