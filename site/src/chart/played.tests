import json
import test_tabs { BrowserTab, css, open_tab }
import ../rules/clock { Minute }
import ../rules/game { Game, example_game }
import ../testing/acting { choose_halves, drag, move_mark, replace_game, set_lock }
import ../testing/games { edited_totals, example_totals, open_game }
import ../testing/reading { broken_locks, drawn, played_until, saved_game, saved_text, totals }

with test_tabs

fn open_played_until(minute: Minute) -> BrowserTab {
  open_game(Game { ..example_game(), played_until: minute })
}

test "a game starts with the mark at the tip, and nothing shaded" {
  tab = open_tab("/")
  expect played_until(tab) == "Q1 10:00" and tab.count(css(".played, .key-played")) == 0
}

test "the chart shades what has been played, whose flaws still show, wherever the playhead is" {
  tab = open_played_until(20)
  tab.type("Game clock", "30")
  expect played_until(tab) == "Q3 10:00" and tab.is_visible("Played")
  expect drawn(tab, css(".trail, .played")) == [(0, 20), (0, 20)]
  expect drawn(tab, css(".playhead")) == [(30, 31)]
  expect drawn(tab, css(".lacking:is(.mark, .backdrop *)")) == [(14, 17), (14, 17)]
}

test "the mark's time stays inside the chart at either end" {
  tab = open_played_until(each(0, 39))
  (flag, ruler) = (tab.bounding_box(css(".flag")), tab.bounding_box(css(".ruler")))
  expect ruler.x <= flag.x and flag.x + flag.width <= ruler.x + ruler.width
}

test "a new game, a new team and the example start at the tip" {
  tab = open_played_until(20)
  replace_game(tab, each("New game, same team", "New team", "Load the example"))
  expect saved_text(tab)?.ends_with(`"played_until":0}`) == true
}

// Moves the pointer to a time on the clock, in the mark's lane.
fn point_in_lane(tab: BrowserTab, time: F64) {
  tab.point_at(css(".lane"), tab.bounding_box(css(".lane")).width * time / 40.0, 12.0)
}

fn hold_in_lane(tab: BrowserTab, from: F64, to: F64) {
  point_in_lane(tab, from)
  tab.pointer_down()
  point_in_lane(tab, to)
}

test "the keys move the mark either way, as far as the tip and the last minute" {
  tab = open_tab("/")
  tab.focus(css(".flag"))
  for (key, time) in [
    ("left", "Q1 10:00"),
    ("pageup", "Q2 10:00"),
    ("right", "Q2 9:00"),
    ("up", "Q2 8:00"),
    ("ctrl+left", "Q2 8:00"),
    ("end", "Q4 1:00"),
    ("right", "Q4 1:00"),
    ("pagedown", "Q3 1:00"),
    ("left", "Q3 2:00"),
    ("down", "Q3 3:00"),
    ("home", "Q1 10:00"),
    ("ctrl+z", "Q3 3:00"),
  ] {
    tab.press(key)
    expect played_until(tab) == time and tab.attribute(css(":focus"), "aria-valuetext") == time
  }

  expect totals(tab) == example_totals and tab.value("Game clock") == "0"
}

test "a drag of the mark shows as it goes, stops at either end, and is one step to undo" {
  tab = open_played_until(20)
  hold_in_lane(tab, 20.6, 41.5)
  expect played_until(tab) == "Q4 1:00"
  point_in_lane(tab, -2.0)
  expect played_until(tab) == "Q1 10:00"
  point_in_lane(tab, 13.6)
  expect drawn(tab, css(".played")) == [(0, 13)]
  tab.pointer_up()
  expect played_until(tab) == "Q2 7:00" and totals(tab) == example_totals
  tab.click("Undo")
  expect played_until(tab) == "Q3 10:00" and tab.is_disabled("Undo")
}

test "a click on the mark, or a drag of it that's abandoned, changes nothing" {
  tab = open_played_until(20)
  hold_in_lane(tab, 21.0, 21.0)
  tab.pointer_up()
  hold_in_lane(tab, 20.0, 30.0)
  tab.press("right")
  tab.press("escape")
  tab.pointer_up()
  expect played_until(tab) == "Q3 10:00" and tab.is_disabled("Undo")
}

test "a click in the lane puts the mark at the nearest minute, and a finger can drag it" {
  tab = open_tab("/")
  hold_in_lane(tab, 24.7, 24.7)
  tab.pointer_up()
  expect played_until(tab) == "Q3 5:00"
  minute = tab.bounding_box(css(".lane")).width / 40.0
  tab.finger_down(css(".lane"), minute * 25.0, 12.0)
  tab.finger_move(css(".lane"), minute * 22.0, 12.0)
  tab.finger_up()
  expect played_until(tab) == "Q3 8:00"
}

test "on a phone, the chart scrolls to keep up with the mark" {
  tab = open_tab("/")
  tab.resize(360, 740)
  for key in ["end", "pagedown", "pagedown", "home"] {
    tab.press_in(css(".flag"), key)
    flag = tab.bounding_box(css(".flag"))
    expect 120.0 < flag.x and flag.x + flag.width < 360.0
  }
}

test "moving the mark changes nothing else in the game, even past someone who went out" {
  var game = Game { ..example_game(), played_until: 25 }
  game.plan.rule_out(0, 25)
  tab = open_game(game)
  minute: Minute = each(0, 24, 26, 39)
  move_mark(tab, minute)
  expect saved_text(tab) == json.encode(Game { ..game, played_until: minute })
}

test "the played part can be edited by hand, and neither that nor Setup moves the mark" {
  tab = open_tab("/")
  move_mark(tab, 20)
  drag(tab, "Maya Reyes", 7.0, 8.0)
  expect totals(tab) == edited_totals and played_until(tab) == "Q3 10:00"
  choose_halves(tab)
  expect played_until(tab) == "H2 20:00"
}

test "in a game of halves, Page Up and Page Down go by a half, as far as they can" {
  tab = open_tab("/")
  choose_halves(tab)
  tab.focus(css(".flag"))
  for (key, time) in [
    ("right", "H1 19:00"),
    ("pageup", "H2 19:00"),
    ("pageup", "H2 1:00"),
    ("pagedown", "H1 1:00"),
    ("pagedown", "H1 20:00"),
  ] {
    tab.press(key)
    expect played_until(tab) == time
  }
}

test "the alerts and the locks follow a drag of the mark before it's let go" {
  tab = open_tab("/")
  set_lock(tab, ["Kit Mbeki"], "Sit", "Q2 10:00", "Q2 0:00")
  hold_in_lane(tab, 0.5, 15.5)
  expect broken_locks(tab) == ["Mbeki's Sit lock is broken Q2 5:00–3:00"]
  expect drawn(tab, css(".chart .lock .broken")) == [(15, 17)] and saved_game(tab).played_until == 0
}
