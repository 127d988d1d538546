// The lineups that a plan puts on the floor, and what each of them lacks.
import ./clock { Minute, Span, game_minutes }
import ./plan { Plan, PlayerIndex }
import ./roles { Casting, Role, cast, filled, floor_size, is_fair }
import ./runs { runs }

// A role that a lineup needs, and who fills it.
pub data Job { role: Role, holder: PlayerIndex? }

pub data Lineup { players: List<PlayerIndex>, jobs: List<Job> }

pub fn Lineup.of(plan: Plan, players: [PlayerIndex], needs: [Role]) -> Lineup {
  claim result.players == players
  claim result.jobs.size == needs.size

  // Whoever holds a job is in the lineup, and knows the role.
  claim every i, job in result.jobs {
    job.role == needs[i]
      and if job.holder is some(player) {
        players.has(player) and plan.rows[player].player.roles.has(job.role)
      }
  }

  // As many jobs are held as the best casting fills.
  claim result.jobs.count(job => job.holder is not none)
    == filled(cast(needs, players.map(player => plan.rows[player].player.roles)))

  casting = cast(needs, players.map(player => plan.rows[player].player.roles))
  jobs = List.filled_by(needs.size, i => Job {
    role: needs[i],
    holder: casting[i].map(at => players[at]),
  })

  Lineup { players, jobs }
}

// There's some way to give every need to a different player on the floor who knows that role.
pub spec fn can_fill_roles(plan: Plan, minute: Minute, needs: [Role]) -> Bool {
  opaque

  skills = plan.rows.filter(row => row.is_on[minute]).map(row => row.player.roles)
  any casting: Casting {
    is_fair(casting, needs, skills) and filled(casting) == needs.size
  }
}

pub fn lineup_at(plan: Plan, minute: Minute, needs: [Role]) -> Lineup {
  claim result.players == plan.lineup(minute)

  // There's a job for each need, and whoever holds it is on the floor and knows the role.
  claim result.jobs.size == needs.size
  claim every i, job in result.jobs {
    job.role == needs[i]
      and if job.holder is some(player) {
        plan.rows[player].is_on[minute] and plan.rows[player].player.roles.has(job.role)
      }
  }

  // These players couldn't be matched to more of the jobs.
  spec skills = plan.lineup(minute).map(player => plan.rows[player].player.roles)
  claim every other: Casting {
    if is_fair(other, needs, skills) {
      filled(other) <= result.jobs.count(job => job.holder is not none)
    }
  }

  claim result.missing().is_empty() == can_fill_roles(plan, minute, needs)

  // One player never holds two jobs.
  claim every i, job in result.jobs {
    every j in 0..i { job.holder is none or job.holder != result.jobs[j].holder }
  }

  Lineup.of(plan, plan.lineup(minute), needs)
}

pub fn Lineup.open_places(self) -> Int {
  claim @players.size + result == 5

  floor_size - @players.size
}

// A role is listed once for each of its jobs that nobody holds.
pub fn Lineup.missing(self) -> List<Role> {
  claim result.is_empty() == every job in @jobs { job.holder is not none }
  claim every role: Role {
    result.count(it => it == role) == @jobs.count(job => job.role == role and job.holder is none)
  }

  @jobs.filter(job => job.holder is none).map(job => job.role)
}

pub fn Lineup.role_of(self, player: PlayerIndex) -> Role? {
  @jobs.first_where(job => job.holder == player)?.role
}

// A stretch of the game with no substitution in it.
pub data Shift { span: Span, lineup: Lineup }

spec fn shifts_at(shifts: [Shift], minute: Minute) -> Int {
  shifts.count(shift => shift.span.has(minute))
}

pub fn shifts(plan: Plan, needs: [Role]) -> List<Shift> {
  // Every minute is in just one shift, which has that minute's own lineup.
  claim every minute in 0..game_minutes { shifts_at(result, minute) == 1 }
  claim every shift in result {
    every minute in shift.span.start..shift.span.end {
      shift.lineup.players == plan.lineup(minute) and shift.lineup == lineup_at(plan, minute, needs)
    }
  }

  // They're in order, and one only ends when the players change.
  claim every i in 1..result.size {
    result[i - 1].span.end == result[i].span.start
      and result[i - 1].lineup.players != result[i].lineup.players
  }

  runs(List.filled_by(game_minutes, minute => plan.lineup(minute))).map(run => {
    Shift { span: run.span, lineup: lineup_at(plan, run.span.start, needs) }
  })
}

// A stretch of the game in which the floor is short by the same number of players.
pub data Hole { span: Span, open_places: Int }

pub fn holes(plan: Plan) -> List<Hole> {
  // At every moment there are exactly five on the floor, or else a hole says how many are missing.
  claim every minute in 0..game_minutes {
    (plan.head_count(minute) == floor_size) != result.any(hole => hole.span.has(minute))
  }

  claim every hole in result {
    every minute in hole.span.start..hole.span.end {
      plan.head_count(minute) + hole.open_places == floor_size
    }
  }

  open_places = List.filled_by(game_minutes, minute => floor_size - Int(plan.head_count(minute)))
  runs(open_places)
    .filter(run => run.value > 0)
    .map(run => Hole { span: run.span, open_places: run.value })
}

// A lineup, and all of the times that it plays.
pub data Unit { lineup: Lineup, spans: List<Span> }

pub fn Unit.minutes(self) -> Int { @spans.sum(span => span.minutes()) }

spec fn spans_played_by(shifts: [Shift], players: [PlayerIndex]) -> [Span] {
  shifts.filter(shift => shift.lineup.players == players).map(shift => shift.span)
}

// Each different lineup, in the order that they first appear.
pub fn units(shifts: [Shift]) -> List<Unit> {
  // Each lineup is listed once, with the spans of its own shifts and no others.
  claim every shift in shifts {
    result.any(unit => unit.lineup.players == shift.lineup.players)
  }

  claim every i, unit in result {
    every j in 0..i { result[j].lineup.players != unit.lineup.players }
  }

  claim every unit in result {
    shifts.any(shift => shift.lineup == unit.lineup)
      and unit.spans == spans_played_by(shifts, unit.lineup.players)
  }

  var found = Map<List<PlayerIndex>, Unit>()
  for at, shift in shifts {
    invariant every done in shifts[..at] { found.has(done.lineup.players) }
    invariant every players, unit in found {
      unit.lineup.players == players
        and shifts.any(it => it.lineup == unit.lineup)
        and unit.spans == spans_played_by(shifts[..at], players)
    }

    edit unit = found.get_or_insert(shift.lineup.players, Unit { lineup: shift.lineup, spans: [] })
    unit.spans.push(shift.span)
  }

  found.values()
}

// The list of lineups has every minute of the game once, under the lineup that plays it.
pub proof fn lists_every_minute_once(plan: Plan, needs: [Role], minute: Minute) {
  require shifts(plan, needs) returns _, units(shifts(plan, needs)) returns _

  spec all = shifts(plan, needs)
  spec listed = units(all)
  claim listed.any(unit => unit.lineup == lineup_at(plan, minute, needs))
  claim every unit in listed {
    unit.spans.count(span => span.has(minute)) == Int(unit.lineup.players == plan.lineup(minute))
  }

  prove shifts_at(all, minute) == 1
  prove all.any(shift => shift.span.has(minute))

  prove every shift in all {
    if shift.lineup.players == plan.lineup(minute) {
      shift.lineup == lineup_at(plan, minute, needs)
    }
  } by {
    prove shift.lineup == lineup_at(plan, shift.span.start, needs)
  }

  prove every unit in listed {
    unit.spans.count(span => span.has(minute)) == Int(unit.lineup.players == plan.lineup(minute))
  } by {
    minute_goes_to_its_players(all, minute, plan.lineup(minute), unit.lineup.players)
  }
}

proof fn minute_goes_to_its_players(
  shifts: [Shift],
  minute: Minute,
  on: [PlayerIndex],
  players: [PlayerIndex],
) {
  require every shift in shifts {
    if shift.span.has(minute) { shift.lineup.players == on }
  }

  claim spans_played_by(shifts, players).count(span => span.has(minute))
    == if players == on { shifts_at(shifts, minute) } else { 0 }
}
