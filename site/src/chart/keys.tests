// Holds each arrow key down on every edge and stint of a game, and compares that with a drag.
import json
import test_tabs { BrowserTab, css }
import ../reading { open_game }
import ../rules/clock { Span, Time }
import ../rules/fixtures { drawn_plan }
import ../rules/game { Game, example_game }
import ../rules/plan { Plan, PlayerIndex }
import ../rules/substitutions { Edge, move, slide, substitution_at }
import ./gestures { edge_id, stint_id }

with test_tabs

const most_presses = 8

type Target = edge(Edge) | stint(PlayerIndex, Span)

fn targets_in(plan: Plan) -> List<Target> {
  var targets = List<Target>()
  for player, row in plan.rows {
    for stint in row.stints() {
      targets.push(:edge(Edge { player, side: :start, time: stint.start }))
      targets.push(:stint(player, stint))
      targets.push(:edge(Edge { player, side: :end, time: stint.end }))
    }
  }

  targets
}

// The plan after a drag and where that leaves the target, or none if it can't go so far.
fn after_drag(plan: Plan, target: Target, minutes: Int) -> (Plan, Target)? {
  var after = copy plan
  match target {
    :edge(edge) => {
      time = try Time.of(edge.time + minutes)
      substitution = substitution_at(plan, edge) else panic("there's no such edge")
      if move(edit after, substitution, time) != time { return none }
      (after, :edge(Edge { ..edge, time }))
    }
    :stint(player, stint) => {
      slid = slide(edit after, player, stint, minutes)
      if slid.start != stint.start + minutes { return none }
      (after, :stint(player, slid))
    }
  }
}

fn on_chart(target: Target) -> Text {
  match target {
    :edge(edge) => css("#{edge_id(edge)}")
    :stint(player, stint) => css("#{stint_id(player, stint)}")
  }
}

fn saved_plan(tab: BrowserTab) -> Plan? {
  json.try_decode<Game>(try tab.stored(:unsent, "game"))?.plan
}

test "each press goes where a drag would, and once its target is gone it moves nothing else" {
  set_time_limit(300s)
  plan = each(example_game().plan, drawn_plan(2), drawn_plan(7))
  (key, step) = each(("left", -1), ("right", 1))
  game = Game { ..example_game(), plan }
  tab = open_game(game)
  for target in targets_in(plan) {
    tab.store(:unsent, "game", json.encode(game))
    tab.focus(on_chart(target))
    for presses in 1..=most_presses {
      (expected, moved) = after_drag(plan, target, presses * step) else break
      tab.press(key)
      expect saved_plan(tab) == expected
      if targets_in(expected).has(moved) {
        expect tab.is_focused(on_chart(moved))
      } else {
        tab.press(key)
        expect saved_plan(tab) == expected
        break
      }
    }
  }
}
