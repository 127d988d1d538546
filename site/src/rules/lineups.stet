// The lineups that a plan puts on the floor, and what each of them lacks.
import ./clock { Minute, Span, game_minutes }
import ./plan { Plan, PlayerIndex }
import ./roles { Role, cast, filled, floor_size }
import ./runs { runs }

// A role that a lineup needs, and who fills it.
pub data Job { role: Role, holder: PlayerIndex? }

pub data Lineup { players: List<PlayerIndex>, jobs: List<Job> }

pub fn Lineup.of(plan: Plan, players: [PlayerIndex], needs: [Role]) -> Lineup {
  claim result.players == players
  claim result.jobs.size == needs.size

  // Whoever holds a job is in the lineup, and knows the role.
  claim every i, job in result.jobs {
    job.role == needs[i]
      and if job.holder is some(player) {
        players.has(player) and plan.rows[player].player.roles.has(job.role)
      }
  }

  // As many jobs are held as the best casting fills.
  claim result.jobs.count(job => job.holder is not none)
    == filled(cast(needs, players.map(player => plan.rows[player].player.roles)))

  casting = cast(needs, players.map(player => plan.rows[player].player.roles))
  jobs = List.filled_by(needs.size, i => Job {
    role: needs[i],
    holder: casting[i].map(at => players[at]),
  })

  Lineup { players, jobs }
}

pub fn lineup_at(plan: Plan, minute: Minute, needs: [Role]) -> Lineup {
  claim result.players == plan.lineup(minute)

  // One player never holds two jobs.
  claim every i, job in result.jobs {
    every j in 0..i { job.holder is none or job.holder != result.jobs[j].holder }
  }

  Lineup.of(plan, plan.lineup(minute), needs)
}

pub fn Lineup.open_places(self) -> Int { floor_size - @players.size }

pub fn Lineup.missing(self) -> List<Role> {
  @jobs.filter(job => job.holder is none).map(job => job.role)
}

pub fn Lineup.role_of(self, player: PlayerIndex) -> Role? {
  @jobs.first_where(job => job.holder == player)?.role
}

// A stretch of the game with no substitution in it.
pub data Shift { span: Span, lineup: Lineup }

pub fn shifts(plan: Plan, needs: [Role]) -> List<Shift> {
  runs(List.filled_by(game_minutes, minute => plan.lineup(minute))).map(run => {
    Shift { span: run.span, lineup: lineup_at(plan, run.span.start, needs) }
  })
}

// A stretch of the game in which the floor is short by the same number of players.
pub data Hole { span: Span, open_places: Int }

pub fn holes(plan: Plan) -> List<Hole> {
  // At every moment there are exactly five on the floor, or else a hole says how many are missing.
  claim every minute in 0..game_minutes {
    (plan.head_count(minute) == floor_size) != result.any(hole => hole.span.has(minute))
  }

  claim every hole in result {
    every minute in hole.span.start..hole.span.end {
      plan.head_count(minute) + hole.open_places == floor_size
    }
  }

  open_places = List.filled_by(game_minutes, minute => floor_size - Int(plan.head_count(minute)))
  runs(open_places)
    .filter(run => run.value > 0)
    .map(run => Hole { span: run.span, open_places: run.value })
}

// A lineup, and all of the times that it plays.
pub data Unit { lineup: Lineup, spans: List<Span> }

pub fn Unit.minutes(self) -> Int { @spans.sum(span => span.minutes()) }

// Each different lineup, in the order that they first appear.
pub fn units(shifts: [Shift]) -> List<Unit> {
  var found = Map<List<PlayerIndex>, Unit>()
  for shift in shifts {
    edit unit = found.get_or_insert(shift.lineup.players, Unit { lineup: shift.lineup, spans: [] })
    unit.spans.push(shift.span)
  }

  found.values()
}
