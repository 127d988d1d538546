// Holds each arrow key down on every edge and stint of the example, and compares that with a drag.
import json
import test_tabs { BrowserTab, css, open_tab }
import ../reading { totals }
import ../rules/drags { after_drag, targets_in }
import ../rules/game { Game, example_game }
import ../rules/nudging { Target }
import ../rules/plan { Plan }
import ./gestures { edge_id, stint_id }

with test_tabs

const most_presses = 8

fn on_chart(target: Target) -> Text {
  match target {
    :edge(edge) => css("#{edge_id(edge)}")
    :stint(player, stint) => css("#{stint_id(player, stint)}")
  }
}

fn saved_plan(tab: BrowserTab) -> Plan? {
  json.try_decode<Game>(try tab.stored(:unsent, "game"))?.plan
}

test "each press goes where a drag would, and once its target is gone it moves nothing else" {
  set_time_limit(300s)
  (key, step) = each(("left", -1), ("right", 1))
  game = example_game()
  tab = open_tab("/")
  for target in targets_in(game.plan) {
    tab.store(:unsent, "game", json.encode(game))
    tab.focus(on_chart(target))
    for presses in 1..=most_presses {
      (expected, moved) = after_drag(game.plan, target, presses * step) else break
      tab.press(key)
      expect saved_plan(tab) == expected
      if targets_in(expected).has(moved) {
        expect tab.is_focused(on_chart(moved))
      } else {
        tab.press(key)
        expect saved_plan(tab) == expected
        break
      }
    }
  }
}

fn press(tab: BrowserTab, key: Str, times: Int) {
  for _ in 0..times { tab.press(key) }
}

test "presses stop where a drag would, and one that can't move isn't counted" {
  tab = open_tab("/")
  tab.focus("Imani Cole goes in at Q2 8:00")
  press(tab, "right", 3)
  expect tab.is_focused("Imani Cole goes in at Q2 6:00")
  expect totals(tab) == "29 11 26 11 29 14 29 13 26 12"
  press(tab, "left", 2)
  expect saved_plan(tab) == example_game().plan
}

test "leaving an edge and coming back starts a new drag, with the next substitute" {
  tab = open_tab("/")
  tab.focus("Imani Cole goes in at Q2 8:00")
  for key in ["right", "right", "tab", "shift+tab", "right"] { tab.press(key) }
  expect tab.is_focused("Imani Cole goes in at Q2 5:00")
  expect totals(tab) == "29 11 27 11 28 14 29 13 26 12"
}

test "a press back moves at once, even if the presses have used up the edge" {
  tab = open_tab("/")
  tab.focus("Dani Brooks comes off at Q2 8:00")
  press(tab, "right", 3)
  expect totals(tab) == "29 11 26 11 29 14 29 13 26 12"
  tab.press("left")
  expect tab.is_focused("Dani Brooks comes off at Q2 7:00")
  tab.press("left")
  expect saved_plan(tab) == example_game().plan
}
