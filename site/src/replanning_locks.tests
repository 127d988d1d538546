// Replans of games that have locks, as the coach would make them.
import test_tabs { BrowserTab, css, open_tab }
import ./testing/acting { mark_out, move_mark, replace_game, replan_from, set_lock }
import ./testing/games { example_totals, starters }
import ./testing/reading { attention_list, broken_locks, locks_on, player_names, stints_of, totals }

with test_tabs

fn plays(tab: BrowserTab, name: Str, start: Int, end: Int) -> Bool {
  stints_of(tab, name).any(stint => stint.0 <= start and end <= stint.1)
}

fn floor_at(tab: BrowserTab, minute: Int) -> List<Text> {
  player_names(tab).filter(name => plays(tab, name, minute, minute + 1))
}

fn replan_and_close(tab: BrowserTab, from: Str) {
  replan_from(tab, from)
  tab.click("Done")
}

test "the starters open and close the game, in a replan and in the next game's draft" {
  set_time_limit(120s)
  tab = open_tab("/")
  alerts = attention_list(tab)
  set_lock(tab, starters, "Play", "Q1 10:00", "Q1 6:00")
  set_lock(tab, starters, "Play", "Q4 4:00", "Q4 0:00")
  expect totals(tab) == example_totals and attention_list(tab) == alerts
  replan_and_close(tab, "Q1 10:00")
  expect starters.all(name => plays(tab, name, 0, 4) and plays(tab, name, 36, 40))
  expect tab.is_visible(css(".all-clear"))

  play_locks = locks_on(tab)
  set_lock(tab, ["Kit Mbeki"], "Sit", "Q2 10:00", "Q2 0:00")
  expect play_locks.size == 10 and locks_on(tab).size == 11
  replace_game(tab, "New game, same team")
  expect totals(tab) == "0 0 0 0 0 0 0 0 0 0" and locks_on(tab) == play_locks
  replan_and_close(tab, "Q1 10:00")
  expect starters.all(name => plays(tab, name, 0, 4) and plays(tab, name, 36, 40))
  expect tab.count(css(".mark.hole, .total.over")) == 0
}

test "a limit comes before a lock, and an earlier replan saves the minutes for it" {
  set_time_limit(120s)
  tab = open_tab("/")
  tab.click("Edit Ada Okafor")
  tab.type("Minute limit", "21")
  tab.click("Save")
  set_lock(tab, ["Ada Okafor"], "Play", "Q4 10:00", "Q4 6:00")
  set_lock(tab, ["Ada Okafor"], "Play", "Q4 4:00", "Q4 0:00")
  replan_from(tab, "Q4 10:00")
  expect tab.is_visible(css(".trouble"))
  tab.click("Done")
  expect stints_of(tab, "Ada Okafor") == [(0, 5), (9, 14), (17, 25), (37, 40)]
  expect broken_locks(tab)
    == ["Okafor's Play lock is broken Q4 10:00–6:00", "Okafor's Play lock is broken Q4 4:00–3:00"]

  move_mark(tab, 0)
  replan_and_close(tab, "Q1 10:00")
  expect plays(tab, "Ada Okafor", 30, 34) and plays(tab, "Ada Okafor", 36, 40)
  expect stints_of(tab, "Ada Okafor").sum(stint => stint.1 - stint.0) <= 21
}

test "a locked five starts, even with no shooter" {
  set_time_limit(120s)
  tab = open_tab("/")
  five: List<Text> = ["Priya Nair", "Dani Brooks", "Noor Haddad", "Ada Okafor", "Kit Mbeki"]
  set_lock(tab, five, "Play", "Q1 10:00", "Q1 8:00")
  expect totals(tab) == example_totals
  expect broken_locks(tab) == ["Nair", "Brooks", "Haddad", "Mbeki"].map(
    name => "{name}'s Play lock is broken Q1 10:00–8:00"
  )

  set_lock(tab, ["Maya Reyes", "Sam Lind"], "Play", "Q1 9:00", "Q1 7:00")
  expect tab.has_text(css(".lock-form [role=alert]"), "at Q1 9:00.")
  tab.click("Cancel")
  expect locks_on(tab) == five.map(name => "{name} must play Q1 10:00–8:00")

  replan_from(tab, "Q1 10:00")
  expect tab.texts(css(".sub-card .floor"))[0] == "1 21 35 44 50"
  tab.click("Done")
  expect floor_at(tab, 0) == five and floor_at(tab, 1) == five
  expect attention_list(tab) == ["Needs a shooter Q1 10:00–8:00"]
}

test "Sit locks leave a hole, which is filled once one of them is cleared" {
  set_time_limit(120s)
  tab = open_tab("/")
  names = player_names(tab)
  set_lock(tab, names[..6], "Sit", "Q4 1:00", "Q4 0:00")
  replan_and_close(tab, "Q4 1:00")
  expect floor_at(tab, 39) == names[6..] and tab.is_visible("Q4 1:00–0:00: 1 player short")
  set_lock(tab, ["Priya Nair"], "No lock", "Q4 1:00", "Q4 0:00")
  replan_and_close(tab, "Q4 1:00")
  expect floor_at(tab, 39) == [Text("Priya Nair")] + names[6..]
}

test "a player who's out loses her later locks for good, and her place can be locked for another" {
  set_time_limit(120s)
  tab = open_tab("/")
  set_lock(tab, starters, "Play", "Q4 4:00", "Q4 0:00")
  mark_out(tab, "Imani Cole", "Q4 2:00")
  tab.click("Done")
  coles: List<Text> = ["Imani Cole must play Q4 4:00–2:00"]
  expect locks_on(tab).filter(lock => lock.contains("Cole")) == coles
  expect starters.all(name => plays(tab, name, 36, 40) == (name != "Imani Cole"))

  set_lock(tab, ["Imani Cole"], "Play", "Q4 2:00", "Q4 0:00")
  expect tab.is_visible(
    "Imani Cole is out at Q4 2:00, and can't be locked then. Nothing was changed."
  )
  tab.click("Cancel")
  set_lock(tab, ["Dani Brooks"], "Play", "Q4 2:00", "Q4 0:00")
  expect locks_on(tab).has("Dani Brooks must play Q4 2:00–0:00")
  tab.click("Mark out")
  tab.click("Bring back Imani Cole")
  expect locks_on(tab).filter(lock => lock.contains("Cole")) == coles
}
