// Everything about a plan that the coach should look at.
import ./clock { Minute, Span, game_minutes }
import ./lineups { Hole, Job, Lineup, holes, lineup_at }
import ./plan { Plan, PlayerIndex }
import ./roles { Role }
import ./runs { runs }

// `tied_up` has the jobs of those who know a missing role, but are needed in another.
pub data Shortage { missing: List<Role>, tied_up: List<Job> }

pub type Alert =
  | hole(Hole)
  | over_limit(PlayerIndex)
  | shortage(Span, Shortage)
  // The span is the whole of a run that's too long.
  | tired(PlayerIndex, Span)

pub fn shortage_of(plan: Plan, lineup: Lineup) -> Shortage {
  missing = lineup.missing()
  tied_up = lineup.jobs.filter(job => {
    player = job.holder else return false
    plan.rows[player].player.roles.any(role => role != job.role and missing.has(role))
  })

  Shortage { missing, tied_up }
}

// The most serious kinds come first.
pub fn alerts(plan: Plan, needs: [Role]) -> List<Alert> {
  var found = holes(plan).map(hole => Alert.hole(hole))
  for player, row in plan.rows {
    if row.minutes_over() > 0 { found.push(:over_limit(player)) }
  }

  for run in runs(List.filled_by(game_minutes, minute => shortage_at(plan, minute, needs))) {
    if run.value is some(shortage) { found.push(:shortage(run.span, shortage)) }
  }

  for player, row in plan.rows {
    for span in row.tired_spans() {
      found.push(:tired(player, Span { start: span.start - row.player.longest_run, end: span.end }))
    }
  }

  found
}

// A hole has an alert of its own, so the roles that it leaves unfilled aren't reported again.
fn shortage_at(plan: Plan, minute: Minute, needs: [Role]) -> Shortage? {
  lineup = lineup_at(plan, minute, needs)
  if lineup.open_places() > 0 or lineup.missing().is_empty() { return none }
  shortage_of(plan, lineup)
}

// The minute at which the trouble starts.
pub fn Alert.minute(self, plan: Plan) -> Minute {
  match self {
    :hole(hole) => hole.span.start
    :shortage(span, _) => span.start
    :tired(player, run) => run.start + plan.rows[player].player.longest_run
    :over_limit(player) => {
      row = plan.rows[player]
      var minute = 0
      while row.minutes_before(minute + 1) <= row.player.limit { minute += 1 }
      minute
    }
  }
}

// Whether any of the trouble is still to come at this minute.
pub fn Alert.lasts_past(self, plan: Plan, minute: Minute) -> Bool {
  match self {
    :hole(hole) => hole.span.end > minute
    :shortage(span, _) | :tired(_, span) => span.end > minute
    :over_limit(player) => plan.rows[player].minutes() > plan.rows[player].minutes_before(minute)
  }
}
