// The plain models that several files of tests compare the code with.
import ./clock { Time }
import ./nudging { Target }
import ./plan { Plan }
import ./substitutions { Edge, move, slide, substitution_at }

pub fn targets_in(plan: Plan) -> List<Target> {
  var targets = List<Target>()
  for player, row in plan.rows {
    for stint in row.stints() {
      targets.push(:edge(Edge { player, side: :start, time: stint.start }))
      targets.push(:stint(player, stint))
      targets.push(:edge(Edge { player, side: :end, time: stint.end }))
    }
  }

  targets
}

// The plan after a drag and where that leaves the target, or none if it can't go so far.
pub fn after_drag(plan: Plan, target: Target, minutes: Int) -> (Plan, Target)? {
  var after = copy plan
  match target {
    :edge(edge) => {
      time = try Time.of(edge.time + minutes)
      substitution = substitution_at(plan, edge) else panic("there's no such edge")
      if move(edit after, substitution, time) != time { return none }
      (after, :edge(Edge { ..edge, time }))
    }
    :stint(player, stint) => {
      slid = slide(edit after, player, stint, minutes)
      if slid.start != stint.start + minutes { return none }
      (after, :stint(player, slid))
    }
  }
}
