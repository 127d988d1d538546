// The plain models that several files of tests compare the code with.
import ./clock { Minute, Time }
import ./nudging { Target }
import ./plan { Plan }
import ./player { Row }
import ./substitutions { Edge, move, slide, substitution_at }

pub fn targets_in(plan: Plan) -> List<Target> {
  var targets = List<Target>()
  for player, row in plan.rows {
    for stint in row.stints() {
      targets.push(:edge(Edge { player, side: :start, time: stint.start }))
      targets.push(:stint(player, stint))
      targets.push(:edge(Edge { player, side: :end, time: stint.end }))
    }
  }

  targets
}

// The plan after a drag and where that leaves the target, or none if it can't go so far.
pub fn after_drag(plan: Plan, target: Target, minutes: Int) -> (Plan, Target)? {
  var after = copy plan
  match target {
    :edge(edge) => {
      time = try Time.of(edge.time + minutes)
      substitution = substitution_at(plan, edge) else panic("there's no such edge")
      if move(edit after, substitution, time) != time { return none }
      (after, :edge(Edge { ..edge, time }))
    }
    :stint(player, stint) => {
      slid = slide(edit after, player, stint, minutes)
      if slid.start != stint.start + minutes { return none }
      (after, :stint(player, slid))
    }
  }
}

// The minutes that a player has to play, found by spending what's left of her limit from the horn
// back.
pub fn owed(row: Row, from: Minute) -> List<Int> {
  var minutes = List<Int>()
  for minute in reverse from..40 {
    has_minute = row.minutes_before(from) + minutes.size < row.player.limit
    if has_minute and row.locks[minute] == :play { minutes.push(minute) }
  }

  minutes
}

// By the max-flow min-cut theorem, the most places that can be filled is the least of these bounds:
// some players use up their limits, and the rest play whenever they can, five at a time. The
// minutes that Play locks hold are given out first.
pub fn most_places(plan: Plan, from: Minute) -> Int {
  held = plan.rows.map(row => owed(row, from))
  var least = 200
  for bits in 0..1 << plan.rows.size {
    var bound = 0, on_hand = List.filled(40, 0)
    for i, row in plan.rows {
      is_unlimited = (bits >> i) & 1 == 0
      if not is_unlimited {
        bound += max(0, row.player.limit - row.minutes_before(from)) - held[i].size
      }

      for minute in from..(row.out_from else 40) {
        if held[i].has(minute) or (is_unlimited and row.locks[minute] != :sit) {
          on_hand[minute] += 1
        }
      }
    }

    bound += on_hand.sum(count => min(5, count))

    least = min(least, bound)
  }

  least
}
