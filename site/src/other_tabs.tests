import json
import test_tabs { css, open_tab, role }
import ./rules/game { Game, example_game }
import ./testing/acting {
  choose_in_more, drop_file, open_redraw_form, replan_from, submit_redraw_form, tick,
}
import ./testing/games { edited_totals, example_totals, moved_totals, save_unheard }
import ./testing/reading { played_until, saved_text, totals }

with test_tabs

test "two tabs share the plan, and one can't undo the other's work" {
  (first, second) = (open_tab("/"), open_tab("/"))
  first.press_in("Maya Reyes comes off at Q1 3:00", "right")
  second.press_in("Maya Reyes comes off at Q1 2:00", "right")
  expect totals(first) == moved_totals
  expect first.is_disabled("Undo") and second.is_enabled("Undo")
}

test "a form closes if another tab changes the game" {
  (first, second) = (open_tab("/"), open_tab("/"))
  first.click("Mark out")
  expect first.is_visible("Mark out and replan")
  second.press_in("Maya Reyes comes off at Q1 3:00", "right")
  expect not first.is_visible("Mark out and replan")
}

test "the menu closes if another tab changes the plan" {
  (first, second) = (open_tab("/"), open_tab("/"))
  first.click("Dani Brooks plays Q2 6:00–3:00")
  second.press_in("Dani Brooks plays Q2 6:00–3:00", "right")
  expect first.count(role(:menu)) == 0
}

test "an answer changes nothing if another tab has moved the mark, and that hasn't been heard" {
  tab = open_tab("/")
  tab.press_in("Maya Reyes plays Q3 10:00–3:00", "enter")
  newer = Game { ..example_game(), played_until: 26 }
  save_unheard(tab, newer)
  tab.press_in(css("[role=menuitem]", showing: "Priya Nair"), "enter")
  expect saved_text(tab) == json.encode(newer)
  expect tab.is_visible("This game has just changed, so nobody's minutes were changed.")
}

test "no lock is set in a game that another tab has changed, even if that hasn't been heard yet" {
  tab = open_tab("/")
  tab.click("Locks")
  tick(tab, "Kit Mbeki")
  var newer = example_game()
  newer.plan.remove_player(9)
  save_unheard(tab, newer)
  tab.click("Lock to play")
  expect saved_text(tab) == json.encode(newer)
  expect tab.is_visible("This game has just changed, so no lock was set or cleared.")
}

test "Replan and Mark out don't redraw a game that another tab has changed, even if that's unheard" {
  tab = open_tab("/")
  _ = open_redraw_form(tab, each(true, false))
  newer = Game { ..example_game(), played_until: 20 }
  save_unheard(tab, newer)
  submit_redraw_form(tab)
  expect saved_text(tab) == json.encode(newer) and played_until(tab) == "Q3 10:00"
  expect tab.is_visible("This game has just changed, so it wasn't replanned.")
}

test "a game that another tab has changed isn't repeated, even if that hasn't been heard yet" {
  tab = open_tab("/")
  tab.click("Replan")
  newer = Game { ..example_game(), played_until: 30 }
  save_unheard(tab, newer)
  tab.click("Repeat the first half")
  expect saved_text(tab) == json.encode(newer)
  expect tab.is_visible("This game has just changed, so it wasn't replanned.")
}

test "moving the mark keeps the minutes that another tab has saved, even if they haven't been heard" {
  tab = open_tab("/")
  var newer = example_game()
  newer.plan.rule_out(0, 25)
  save_unheard(tab, newer)
  tab.press_in(css(".flag"), "right")
  expect saved_text(tab) == json.encode(Game { ..newer, played_until: 1 })
}

test "nothing is replaced if the coach declines, or if another tab has changed the game" {
  (first, second) = (open_tab("/"), open_tab("/"))
  choose_in_more(first, "New team")
  first.click("Cancel")
  expect totals(first) == example_totals
  choose_in_more(first, "New team")
  second.press_in("Maya Reyes comes off at Q1 3:00", "right")
  first.click("Replace")
  expect totals(first) == edited_totals
}

test "a file isn't opened if another tab changes the game while the question waits" {
  (first, second) = (open_tab("/"), open_tab("/"))
  drop_file(second, json.encode(example_game()).bytes)
  first.press_in("Maya Reyes comes off at Q1 3:00", "right")
  second.click("Replace")
  expect second.is_visible("Another tab has just changed this game, so it wasn't replaced.")
  expect totals(first) == edited_totals and totals(second) == edited_totals
}

test "a saved game that can't be read isn't taken for another tab's change" {
  tab = open_tab("/")
  tab.store(:unsent, "game", "damaged")
  tab.reload()
  replan_from(tab, "Q4 2:00")
  expect played_until(tab) == "Q4 2:00"
}
