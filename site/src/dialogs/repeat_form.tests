import json
import test_tabs { BrowserTab, css, open_tab }
import ../rules/fixtures { lock }
import ../rules/game { Game, example_game }
import ../testing/acting {
  choose_halves, drag, move_mark, open_file, remove_player, replace_game, set_lock,
}
import ../testing/games { example_totals, open_game }
import ../testing/reading {
  attention_list, broken_locks, drawn, locks_on, played_until, playhead_time, row_of, saved_text,
  stints_of, totals,
}

with test_tabs

const repeated_totals = "28 12 26 8 30 16 28 12 26 14"

// This leaves the card open if anything changes, and the form if it refuses.
fn ask_to_repeat(tab: BrowserTab) {
  tab.click("Replan")
  tab.click("Repeat the first half")
}

fn repeat_and_close(tab: BrowserTab) {
  ask_to_repeat(tab)
  tab.click("Done")
}

fn expect_repeated_example(tab: BrowserTab) {
  expect totals(tab) == repeated_totals
  expect stints_of(tab, "Maya Reyes") == [(0, 7), (11, 18), (20, 27), (31, 38)]
  expect stints_of(tab, "Priya Nair") == [(7, 11), (18, 20), (27, 31), (38, 40)]
  expect attention_list(tab) == [
    "Needs a shooter Q2 6:00–3:00 · Reyes is needed as ball handler",
    "Needs a shooter Q4 6:00–3:00 · Reyes is needed as ball handler",
  ]
}

test "the second half follows the first, flaws and all, and the changes are pointed out" {
  tab = open_tab("/")
  ask_to_repeat(tab)
  expect tab.texts(css(".change")) == [
    "3 Reyes −1", "1 Nair +1", "14 Lind −3", "24 Cole −1", "21 Brooks +4", "32 Novak −1",
    "35 Haddad −1", "44 Mbeki +2",
  ]

  expect tab.count(css(".swap mark")) > 0 and not tab.has_text(css("body"), "second half differ")
  tab.click("Done")
  expect_repeated_example(tab)
  expect drawn(tab, row_of("Maya Reyes", ".gained")) == [(31, 32)]
  expect played_until(tab) == "Q1 10:00" and playhead_time(tab) == "Q1 10:00"
}

test "a second repeat has nothing to change, and adds no step to Undo" {
  tab = open_tab("/")
  repeat_and_close(tab)
  ask_to_repeat(tab)
  expect tab.is_visible("There's nothing to change.") and tab.count(css(".sub-card")) == 0
  tab.click("Undo")
  expect totals(tab) == example_totals and tab.is_disabled("Undo")
}

test "a repeat pays no heed to Replan from, and brings back a run that's too long" {
  tab = open_tab("/")
  choose_halves(tab)
  tab.click("Edit Kit Mbeki")
  tab.type("Longest run", "3")
  tab.click("Save")
  tab.click("Replan")
  expect tab.has_text(css(".repeat"), "This doesn't use “Replan from”")
  tab.type("Replan from", "H2 5:00")
  tab.click("Repeat the first half")
  tab.click("Done")
  expect totals(tab) == repeated_totals and played_until(tab) == "H1 20:00"
  expect stints_of(tab, "Sam Lind") == [(5, 9), (25, 29)]
  expect tab.texts(css(".attention li", showing: "Mbeki")) == [
    "Mbeki goes 4 min without rest H1 15:00–11:00 · should sit after 3",
    "Mbeki goes 4 min without rest H2 15:00–11:00 · should sit after 3",
  ]
}

fn expect_refusal(tab: BrowserTab, time: Str) {
  before = saved_text(tab)
  ask_to_repeat(tab)
  expect tab.texts(css(".replan [role=alert]"))
    == ["The first half has a hole at {time}, so it can't be repeated. Nothing was changed."]
  tab.click("Cancel")
  expect saved_text(tab) == before
}

test "a first half with a hole is refused, and its first minute is named" {
  tab = open_tab("/")
  remove_player(tab, "Kit Mbeki")
  expect_refusal(tab, "Q1 5:00")
  expect totals(tab) == "29 11 26 11 31 12 29 13 26"
  replace_game(tab, "New game, same team")
  expect_refusal(tab, "Q1 10:00")
}

test "an empty second half is filled, and that's saved" {
  var game = example_game()
  game.plan = game.plan.cut_to_locks(20)
  tab = open_tab("/")
  open_file(tab, json.encode(game).bytes)
  expect totals(tab) == "14 6 13 4 15 8 14 6 13 7"
  repeat_and_close(tab)
  expect_repeated_example(tab)
  tab.reload()
  expect_repeated_example(tab)
}

test "locks aren't repeated, the mark stays, and a later edit is to one half only" {
  tab = open_tab("/")
  set_lock(tab, ["Maya Reyes"], "Play", "Q1 10:00", "Q1 6:00")
  move_mark(tab, 13)
  repeat_and_close(tab)
  expect totals(tab) == repeated_totals and played_until(tab) == "Q2 7:00"
  expect locks_on(tab) == ["Maya Reyes must play Q1 10:00–6:00"]
  drag(tab, "Maya Reyes", 7.0, 6.0)
  expect totals(tab).starts_with("27 13 ") and stints_of(tab, "Maya Reyes").has((20, 27))
}

test "a repeat keeps the played part of the second half, and its locks" {
  var game = Game { ..example_game(), played_until: 30 }
  lock(edit game.plan, [0], :sit, 36, 40)
  tab = open_game(game)
  tab.click("Replan")
  expect tab.has_text(css(".repeat"), "Everything before Q4 10:00 has been played")
  tab.click("Repeat the first half")
  note = "Limits, locks or absences make the second half differ, first at Q4 4:00."
  expect tab.texts(css(".sub-card .note")) == [note]
  tab.click("Done")
  expect stints_of(tab, "Maya Reyes") == [(0, 7), (11, 18), (20, 27), (31, 36)]
  expect stints_of(tab, "Kit Mbeki") == [(5, 9), (14, 17), (25, 30), (34, 37)]
  expect played_until(tab) == "Q4 10:00" and broken_locks(tab).is_empty()
  expect tab.count(css(".mark.hole")) == 0
  ask_to_repeat(tab)
  expect tab.is_visible("There's nothing to change. {note}")
}

test "the card has all of the changes and their problems, though the playhead is past them" {
  tab = open_tab("/")
  tab.type("Game clock", "38")
  ask_to_repeat(tab)
  expect tab.texts(css(".sub-card time"))[0] == "Q3 10:00"
  expect tab.texts(css(".trouble"))
    == ["The rest of the game still has 1 problem. See “Needs attention”."]
  tab.click("Done")
  expect totals(tab) == repeated_totals and playhead_time(tab) == "Q4 2:00"
}
