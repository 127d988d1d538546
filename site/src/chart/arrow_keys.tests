import random
import test_tabs { css, open_tab }
import ../rules/fixtures { drawn_plan }
import ../rules/game { Game, example_game }
import ../rules/models { after_drag, targets_in }
import ../rules/nudging { Target }
import ../testing/acting { choose, drag, hold, press_times }
import ../testing/games { moved_totals, save_elsewhere }
import ../testing/reading { drawn, saved_game, stints_of, totals }
import ./ids { edge_id, stint_id, track_id }

with test_tabs

test "the arrow keys move an edge, which keeps its partner as it passes other substitutions" {
  tab = open_tab("/")
  tab.focus("Noor Haddad goes in at Q4 6:00")
  expect tab.texts(css(".link-label")) == ["Haddad for Okafor · Q4 6:00"]
  tab.press("left")
  expect tab.is_focused("Noor Haddad goes in at Q4 7:00")
  expect stints_of(tab, "Ada Okafor")[3] == (30, 33)

  // On the way, this passes three other substitutions.
  tab.focus("Jo Whitaker goes in at Q1 1:00")
  press_times(tab, "right", 4)
  expect stints_of(tab, "Sam Lind")[0] == (5, 13)
  expect stints_of(tab, "Dani Brooks")[0] == (7, 12)
}

test "the arrow keys slide a stint" {
  tab = open_tab("/")
  tab.focus("Kit Mbeki plays Q3 5:00–0:00")
  press_times(tab, "left", 2)
  expect stints_of(tab, "Kit Mbeki")[2] == (23, 28)
  expect stints_of(tab, "Ada Okafor")[2..4] == [(17, 23), (28, 34)]
}

test "a key that's held down stops when its stint is gone" {
  tab = open_tab("/")
  tab.focus("Priya Nair goes in at Q1 3:00")
  press_times(tab, "right", 6)
  expect stints_of(tab, "Priya Nair") == [(18, 20), (27, 32)]
}

test "a key that's held down stops when its stint joins another" {
  tab = open_tab("/")
  tab.focus("Priya Nair plays Q2 2:00–0:00")
  press_times(tab, "left", 9)
  expect stints_of(tab, "Priya Nair") == [(7, 13), (27, 32)]
}

test "an edge keeps an unlikely partner as it passes a likelier one" {
  tab = open_tab("/")
  drag(tab, "Sam Lind", 13.5, 16.5)
  choose(tab, "Imani Cole")

  // Whitaker, who is a shooter as Lind is, comes off at Q2 6:00.
  tab.focus("Sam Lind goes in at Q2 7:00")
  press_times(tab, "right", 2)
  expect stints_of(tab, "Imani Cole")[1] == (12, 15)
  expect stints_of(tab, "Jo Whitaker")[1] == (9, 14)
}

test "a stint that's slid by the keys keeps its substitutes as it passes likelier ones" {
  tab = open_tab("/")
  drag(tab, "Sam Lind", 13.5, 16.5)
  choose(tab, "Imani Cole")
  tab.focus("Sam Lind plays Q2 7:00–3:00")
  press_times(tab, "right", 2)
  expect stints_of(tab, "Imani Cole")[1] == (12, 15)
  expect stints_of(tab, "Jo Whitaker")[1] == (9, 14)
}

test "an edge with no substitute doesn't pick one up as it passes a substitution" {
  tab = open_tab("/")

  // Lind, who has the same roles, goes in for Whitaker at Q4 6:00.
  tab.focus("Maya Reyes comes off at Q4 0:00")
  press_times(tab, "left", 7)
  expect stints_of(tab, "Sam Lind")[2] == (34, 36)
  expect drawn(tab, css(".mark.hole")) == [(33, 40)]
}

test "the arrow keys do nothing in the middle of a drag" {
  tab = open_tab("/")
  hold(tab, "Maya Reyes", 7.0, 9.0)
  tab.press_in("Kit Mbeki plays Q3 5:00–0:00", "left")
  tab.press_in("Tess Novak comes off at Q4 0:00", "left")
  tab.pointer_up()
  expect totals(tab) == moved_totals
  expect stints_of(tab, "Kit Mbeki")[2] == (25, 30)
}

test "presses stop where a drag would, and one that can't move isn't counted" {
  tab = open_tab("/")
  tab.focus("Imani Cole goes in at Q2 8:00")
  press_times(tab, "right", 3)
  expect tab.is_focused("Imani Cole goes in at Q2 6:00")
  expect totals(tab) == "29 11 26 11 29 14 29 13 26 12"
  press_times(tab, "left", 2)
  expect saved_game(tab).plan == example_game().plan
}

test "leaving an edge and coming back starts a new drag, with the next substitute" {
  tab = open_tab("/")
  tab.focus("Imani Cole goes in at Q2 8:00")
  for key in ["right", "right", "tab", "shift+tab", "right"] { tab.press(key) }
  expect tab.is_focused("Imani Cole goes in at Q2 5:00")
  expect totals(tab) == "29 11 27 11 28 14 29 13 26 12"
}

test "a press back moves at once, even if the presses have used up the edge" {
  tab = open_tab("/")
  tab.focus("Dani Brooks comes off at Q2 8:00")
  press_times(tab, "right", 3)
  expect totals(tab) == "29 11 26 11 29 14 29 13 26 12"
  tab.press("left")
  expect tab.is_focused("Dani Brooks comes off at Q2 7:00")
  tab.press("left")
  expect saved_game(tab).plan == example_game().plan
}

test "a stint that has joined another comes away again, unless the row was left or Undo was used" {
  tab = open_tab("/")
  tab.focus("Priya Nair plays Q2 2:00–0:00")
  press_times(tab, "left", 8)
  tab.press("right")
  expect tab.is_focused("Priya Nair plays Q2 8:00–6:00")
  tab.press("left")
  if each(true, false) {
    tab.press("tab")
    tab.focus(css("#{track_id(1)}"))
  } else {
    tab.press("ctrl+z")
  }

  before = saved_game(tab).plan
  tab.press("right")
  expect saved_game(tab).plan == before
}

test "a stint stops where its substitute runs out, until it's left and come back to" {
  tab = open_tab("/")
  tab.focus("Imani Cole plays Q2 8:00–Q3 5:00")
  press_times(tab, "right", 3)
  expect tab.is_focused("Imani Cole plays Q2 6:00–Q3 3:00")
  for key in ["tab", "shift+tab", "right"] { tab.press(key) }
  expect tab.is_focused("Imani Cole plays Q2 5:00–Q3 2:00")
}

test "a stint that has gone as far as its substitutes allow says nothing, and Undo takes one press" {
  tab = open_tab("/")
  tab.focus("Imani Cole plays Q2 8:00–Q3 5:00")
  press_times(tab, "right", 3)
  expect stints_of(tab, "Imani Cole")[1] == (14, 27) and tab.count(css(".toast")) == 0
  tab.click("Undo")
  expect stints_of(tab, "Imani Cole")[1] == (13, 26)
}

const most_presses = 8

fn on_chart(target: Target) -> Text {
  match target {
    :edge(edge) => css("#{edge_id(edge)}")
    :stint(player, stint) => css("#{stint_id(player, stint)}")
  }
}

// This holds each key down on every edge and stint of the example.
test "each press goes where a drag would, and once its target is gone it moves nothing else" {
  set_time_limit(300s)
  (key, step) = each(("left", -1), ("right", 1))
  game = example_game()
  tab = open_tab("/")
  for target in targets_in(game.plan) {
    save_elsewhere(tab, game)
    tab.focus(on_chart(target))
    for presses in 1..=most_presses {
      (expected, moved) = after_drag(game.plan, target, presses * step) else break
      tab.press(key)
      expect saved_game(tab).plan == expected
      if targets_in(expected).has(moved) {
        expect tab.is_focused(on_chart(moved))
      } else {
        tab.press(key)
        expect saved_game(tab).plan == expected
        break
      }
    }
  }
}

test "presses out past the end of a drag and back again keep to that drag, in drawn games" {
  set_time_limit(180s)
  tab = open_tab("/")
  var rng = random.new(1)
  for seed in 0..16 {
    plan = drawn_plan(u32(seed))
    targets = targets_in(plan)
    target = targets[rng.below(targets.size)]
    save_elsewhere(tab, Game { ..example_game(), plan })
    tab.focus(on_chart(target))

    var way = if seed % 2 == 0 { 1 } else { -1 }, minutes = 0, expected = copy plan
    for _ in 0..12 {
      tab.press(if way > 0 { "right" } else { "left" })
      if after_drag(plan, target, minutes + way) is some((dragged, _)) {
        (expected, minutes) = (dragged, minutes + way)
      } else {
        way = -way
      }

      expect saved_game(tab).plan == expected
    }
  }
}
