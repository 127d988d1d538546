// Holds each arrow key down on every edge and stint of the example, and compares that with a drag.
import json
import test_tabs { BrowserTab, css, open_tab }
import ../rules/drags { after_drag, targets_in }
import ../rules/game { Game, example_game }
import ../rules/nudging { Target }
import ../rules/plan { Plan }
import ./gestures { edge_id, stint_id }

with test_tabs

const most_presses = 8

fn on_chart(target: Target) -> Text {
  match target {
    :edge(edge) => css("#{edge_id(edge)}")
    :stint(player, stint) => css("#{stint_id(player, stint)}")
  }
}

fn saved_plan(tab: BrowserTab) -> Plan? {
  json.try_decode<Game>(try tab.stored(:unsent, "game"))?.plan
}

test "each press goes where a drag would, and once its target is gone it moves nothing else" {
  set_time_limit(300s)
  (key, step) = each(("left", -1), ("right", 1))
  game = example_game()
  tab = open_tab("/")
  for target in targets_in(game.plan) {
    tab.store(:unsent, "game", json.encode(game))
    tab.focus(on_chart(target))
    for presses in 1..=most_presses {
      (expected, moved) = after_drag(game.plan, target, presses * step) else break
      tab.press(key)
      expect saved_plan(tab) == expected
      if targets_in(expected).has(moved) {
        expect tab.is_focused(on_chart(moved))
      } else {
        tab.press(key)
        expect saved_plan(tab) == expected
        break
      }
    }
  }
}
