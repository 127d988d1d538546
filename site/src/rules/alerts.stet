// Everything about a plan that the coach should look at.
import ./clock { Minute, Span, game_minutes }
import ./lineups { Hole, Job, Lineup, can_fill_roles, holes, lineup_at }
import ./plan { Plan, PlayerIndex }
import ./player { Lock, Row }
import ./roles { Role }
import ./runs { runs }

// `tied_up` has the jobs of those who know a missing role, but are needed in another.
pub data Shortage { missing: List<Role>, tied_up: List<Job> }

pub type Alert =
  | hole(Hole)
  | over_limit(PlayerIndex)
  | broken_lock(PlayerIndex, Lock, Span)
  | shortage(Span, Shortage)
  // The span is the whole of a run that's too long.
  | tired(PlayerIndex, Span)

pub fn shortage_of(plan: Plan, lineup: Lineup) -> Shortage {
  missing = lineup.missing()
  tied_up = lineup.jobs.filter(job => {
    player = job.holder else return false
    plan.rows[player].player.roles.any(role => role != job.role and missing.has(role))
  })

  Shortage { missing, tied_up }
}

// What the page promises when it shows the all-clear.
spec fn is_flawless(plan: Plan, needs: [Role], mark: Minute) -> Bool {
  is_floor_right = every minute in 0..game_minutes {
    plan.head_count(minute) == 5 and can_fill_roles(plan, minute, needs)
  }

  is_floor_right and every row in plan.rows {
    row.minutes() <= row.player.limit
      and every minute in 0..game_minutes { not row.is_tired(minute) }
      and every minute in mark..game_minutes {
        not row.breaks(:play, minute) and not row.breaks(:sit, minute)
      }
  }
}

spec fn lacks_a_role(plan: Plan, minute: Minute, needs: [Role]) -> Bool {
  plan.head_count(minute) == 5 and not can_fill_roles(plan, minute, needs)
}

// The plan has the flaw that the alert describes, in every minute that it names.
spec fn is_true_of(alert: Alert, plan: Plan, needs: [Role], mark: Minute) -> Bool {
  match alert {
    :hole(hole) => hole.open_places > 0 and every minute in hole.span.start..hole.span.end {
      plan.head_count(minute) + hole.open_places == 5
    }
    :over_limit(player) =>
      player < plan.rows.size and plan.rows[player].minutes() > plan.rows[player].player.limit
    :broken_lock(player, lock, span) => player < plan.rows.size
      and span.start >= mark
      and every minute in span.start..span.end { plan.rows[player].breaks(lock, minute) }
    :shortage(span, shortage) => every minute in span.start..span.end {
      lacks_a_role(plan, minute, needs)
        and shortage.missing == lineup_at(plan, minute, needs).missing()
    }
    :tired(player, run) => player < plan.rows.size and is_too_long(run, plan.rows[player])
  }
}

// The player is overdue for rest from when their longest run is up until the span ends.
spec fn is_too_long(run: Span, row: Row) -> Bool {
  run.start + row.player.longest_run < run.end
    and every minute in run.start + row.player.longest_run..run.end { row.is_tired(minute) }
}

spec fn reports_hole(found: [Alert], minute: Minute) -> Bool {
  found.any(alert => alert is :hole(hole) and hole.span.has(minute))
}

spec fn reports_shortage(found: [Alert], minute: Minute) -> Bool {
  found.any(alert => alert is :shortage(span, _) and span.has(minute))
}

spec fn reports_tired(found: [Alert], player: PlayerIndex, minute: Minute) -> Bool {
  found.any(alert => alert is :tired(who, run) and who == player and run.has(minute))
}

spec fn reports_lock(found: [Alert], player: PlayerIndex, lock: Lock, minute: Minute) -> Bool {
  found.any(
    alert => alert is :broken_lock(who, kind, span)
      and who == player
      and kind == lock
      and span.has(minute)
  )
}

spec fn reports_locks(found: [Alert], player: PlayerIndex, row: Row, mark: Minute) -> Bool {
  every minute in mark..game_minutes {
    (not row.breaks(:play, minute) or reports_lock(found, player, :play, minute))
      and (not row.breaks(:sit, minute) or reports_lock(found, player, :sit, minute))
  }
}

// The most serious kinds come first. A lock only counts from the "played until" mark on.
pub fn alerts(plan: Plan, needs: [Role], mark: Minute) -> List<Alert> {
  claim result.is_empty() == is_flawless(plan, needs, mark)

  // There's no false alarm, and each flaw has an alert of its own kind.
  claim every alert in result { is_true_of(alert, plan, needs, mark) }
  claim every minute in 0..game_minutes {
    (plan.head_count(minute) == 5 or reports_hole(result, minute))
      and if lacks_a_role(plan, minute, needs) { reports_shortage(result, minute) }
  }

  claim every player, row in plan.rows {
    (row.minutes() <= row.player.limit or result.has(:over_limit(player)))
      and every minute in 0..game_minutes {
        if row.is_tired(minute) { reports_tired(result, player, minute) }
      }
  }

  claim every player, row in plan.rows { reports_locks(result, player, row, mark) }

  found = hole_alerts(plan)
    + limit_alerts(plan)
    + lock_alerts(plan, mark)
    + shortage_alerts(plan, needs)
    + rest_alerts(plan)
  prove if found.size > 0 { not is_flawless(plan, needs, mark) } by {
    shows_a_flaw(found[0], plan, needs, mark)
  }

  found
}

proof fn shows_a_flaw(alert: Alert, plan: Plan, needs: [Role], mark: Minute) {
  require is_true_of(alert, plan, needs, mark)
  claim not is_flawless(plan, needs, mark)

  match alert {
    :hole(hole) => { prove plan.head_count(hole.span.start) != 5 }
    :shortage(span, _) => { prove lacks_a_role(plan, span.start, needs) }
    :tired(player, run) => { prove plan.rows[player].is_tired(run.end - 1) }
    :broken_lock(player, lock, span) => { prove plan.rows[player].breaks(lock, span.start) }
    :over_limit(_) => {}
  }
}

fn hole_alerts(plan: Plan) -> List<Alert> {
  claim every alert in result { alert is :hole(_) and is_true_of(alert, plan, [], 0) }
  claim every minute in 0..game_minutes {
    plan.head_count(minute) == 5 or reports_hole(result, minute)
  }

  holes(plan).map(hole => Alert.hole(hole))
}

fn limit_alerts(plan: Plan) -> List<Alert> {
  claim every alert in result { alert is :over_limit(_) and is_true_of(alert, plan, [], 0) }
  claim every player, row in plan.rows {
    row.minutes() <= row.player.limit or result.has(:over_limit(player))
  }

  var found = List<Alert>()
  for player, row in plan.rows {
    if row.minutes_over() > 0 { found.push(:over_limit(player)) }
  }

  found
}

fn lock_alerts(plan: Plan, mark: Minute) -> List<Alert> {
  claim every alert in result {
    alert is :broken_lock(_, _, _) and is_true_of(alert, plan, [], mark)
  }

  claim every player, row in plan.rows { reports_locks(result, player, row, mark) }

  var found = List<Alert>()
  for player in 0..plan.rows.size {
    invariant every done in 0..player { reports_locks(found, done, plan.rows[done], mark) }

    found.append(alerts_for_lock(plan, player, :play, mark))
    found.append(alerts_for_lock(plan, player, :sit, mark))
  }

  found
}

fn alerts_for_lock(plan: Plan, player: PlayerIndex, lock: Lock, mark: Minute) -> List<Alert> {
  claim every alert in result {
    alert is :broken_lock(_, _, _) and is_true_of(alert, plan, [], mark)
  }

  claim every minute in mark..game_minutes {
    if plan.rows[player].breaks(lock, minute) { reports_lock(result, player, lock, minute) }
  }

  plan.rows[player].broken_spans(lock, mark).map(span => Alert.broken_lock(player, lock, span))
}

fn shortage_alerts(plan: Plan, needs: [Role]) -> List<Alert> {
  claim every alert in result {
    alert is :shortage(_, _) and is_true_of(alert, plan, needs, 0)
  }

  claim every minute in 0..game_minutes {
    if lacks_a_role(plan, minute, needs) { reports_shortage(result, minute) }
  }

  runs(List.filled_by(game_minutes, minute => shortage_at(plan, minute, needs)))
    .filter_map(run => Alert.shortage(run.span, try run.value))
}

fn rest_alerts(plan: Plan) -> List<Alert> {
  claim every alert in result { alert is :tired(_, _) and is_true_of(alert, plan, [], 0) }
  claim every player, row in plan.rows {
    every minute in 0..game_minutes {
      if row.is_tired(minute) { reports_tired(result, player, minute) }
    }
  }

  var found = List<Alert>()
  for player, row in plan.rows {
    found.append(row.tired_spans().map(span => Alert.tired(player, Span {
      start: span.start - row.player.longest_run,
      end: span.end,
    })))
  }

  found
}

// A hole has an alert of its own, so the roles that it leaves unfilled aren't reported again.
fn shortage_at(plan: Plan, minute: Minute, needs: [Role]) -> Shortage? {
  claim (result is not none) == lacks_a_role(plan, minute, needs)
  claim if result is some(shortage) { shortage.missing == lineup_at(plan, minute, needs).missing() }

  lineup = lineup_at(plan, minute, needs)

  // This step keeps the proof quick.
  prove (lineup.open_places() > 0) == (plan.head_count(minute) != 5)
  if lineup.open_places() > 0 or lineup.missing().is_empty() { return none }
  shortage_of(plan, lineup)
}

// The minute at which the trouble starts.
pub fn Alert.minute(self, plan: Plan) -> Minute {
  match self {
    :hole(hole) => hole.span.start
    :broken_lock(_, _, span) | :shortage(span, _) => span.start
    :tired(player, run) => run.start + plan.rows[player].player.longest_run
    :over_limit(player) => {
      row = plan.rows[player]
      var minute = 0
      while row.minutes_before(minute + 1) <= row.player.limit { minute += 1 }
      minute
    }
  }
}

// Whether any of the trouble is still to come at this minute.
pub fn Alert.lasts_past(self, plan: Plan, minute: Minute) -> Bool {
  match self {
    :hole(hole) => hole.span.end > minute
    :broken_lock(_, _, span) | :shortage(span, _) | :tired(_, span) => span.end > minute
    :over_limit(player) => plan.rows[player].minutes() > plan.rows[player].minutes_before(minute)
  }
}
