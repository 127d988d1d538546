import json
import test_tabs { TabStorageArea, css, open_blank_tab, open_tab }
import ./rules/fixtures { saved_with_no_mark }
import ./testing/acting { drag, hold, point, remove_player }
import ./testing/games { example_totals, moved_totals }
import ./testing/reading { played_until, player_names, totals }

with test_tabs

test "a drag is one step to undo, and can be redone" {
  tab = open_tab("/")
  expect tab.is_disabled("Undo")
  hold(tab, "Maya Reyes", 7.0, 8.0)
  point(tab, "Maya Reyes", 9.0)
  tab.pointer_up()
  tab.click("Undo")
  expect totals(tab) == example_totals and tab.is_disabled("Undo")
  tab.press("ctrl+shift+z")
  expect totals(tab) == moved_totals
}

test "a drag that ends where it began leaves nothing to undo" {
  tab = open_tab("/")
  hold(tab, "Maya Reyes", 7.0, 9.0)
  point(tab, "Maya Reyes", 7.0)
  tab.pointer_up()
  expect tab.is_disabled("Undo")
}

test "Undo in the middle of a drag ends the drag" {
  tab = open_tab("/")
  drag(tab, "Maya Reyes", 7.0, 9.0)
  hold(tab, "Maya Reyes", 9.0, 10.0)
  tab.press("ctrl+z")
  point(tab, "Maya Reyes", 5.0)
  tab.pointer_up()
  expect totals(tab) == example_totals
}

test "the plan outlasts a reload" {
  tab = open_tab("/")
  drag(tab, "Maya Reyes", 7.0, 9.0)
  tab.reload()
  expect totals(tab) == moved_totals
}

test "the plan outlasts a crash, which can take the latest of a browser's ordinary storage" {
  tab = open_tab("/")
  tab.press_in("Maya Reyes comes off at Q1 3:00", "right")
  on_disk = tab.stored(:local, "game")
  tab.press("right")
  tab.store(:local, "game", on_disk, is_heard: false)
  tab.reload()
  expect totals(tab) == moved_totals

  // Only this area is put back after a crash.
  expect tab.stored(:unsent, "game") is not none
}

test "a saved plan with six on the floor isn't loaded" {
  area = each(TabStorageArea.unsent, TabStorageArea.local)
  tab = open_tab("/")
  text = json.encode(Game { ..example_game(), title: "Tampered" })
  tab.store(area, "game", text)
  tab.reload()
  expect tab.is_visible("Tampered")
  tab.store(area, "game", text.replace("[false", "[true"))
  tab.reload()
  expect tab.is_visible(
    "The game that this browser had saved couldn't be read, so this is the example."
  )
  expect not tab.is_visible("Tampered") and totals(tab) == example_totals
}

test "a game that an earlier version saved is opened, and gives way to the first change" {
  tab = open_blank_tab()
  tab.store(:local, "game", json.encode(Game { ..example_game(), title: "Last week" }))
  tab.visit("/")
  tab.press_in("Maya Reyes comes off at Q1 3:00", "right")
  tab.press("right")
  tab.reload()
  expect tab.is_visible("Last week") and totals(tab) == moved_totals
  tab.store(:unsent, "game", "damaged")
  tab.reload()
  expect tab.is_visible("Last week")
    and tab.is_visible(
      "The game that this browser had saved couldn't be read, so this is an older one."
    )
}

test "a game that the browser saved with no mark opens with it where someone last went out" {
  var earlier = example_game()
  earlier.plan.rule_out(8, 38)
  tab = open_tab("/")
  tab.store(each(TabStorageArea.unsent, TabStorageArea.local), "game", saved_with_no_mark(earlier))
  tab.reload()
  expect totals(tab) == "29 11 26 11 31 12 29 13 24 12" and played_until(tab) == "Q4 2:00"
}

test "planning goes on when the browser can't save" {
  tab = open_tab("/")
  tab.set_storage_full(true)
  tab.press_in("Maya Reyes comes off at Q1 3:00", "right")
  tab.press("right")
  expect totals(tab) == moved_totals
}

test "Undo goes back 200 changes and no further, and each press of a key is one" {
  set_time_limit(300s)
  (presses, expected) = each((199, Text(example_totals)), (200, Text("29 11 26 11 31 12 29 13 26")))
  tab = open_tab("/")
  remove_player(tab, "Kit Mbeki")
  tab.focus(css(".flag"))
  for press in 0..presses {
    tab.press(if press % 2 == 0 { "right" } else { "left" })
  }

  while tab.is_enabled("Undo") { tab.click("Undo") }
  expect totals(tab) == expected and player_names(tab).has("Kit Mbeki") == (presses == 199)
}
