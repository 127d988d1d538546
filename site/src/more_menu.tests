import test_tabs { css, open_tab, role }
import ./testing/acting { mark_out, replace_game, set_lock }
import ./testing/games { example_totals }
import ./testing/reading { attention_list, locks_on, played_until, playhead_time, totals }

with test_tabs

test "a new game keeps the team, and a replan drafts all of it" {
  set_time_limit(120s)
  tab = open_tab("/")
  replace_game(tab, "New game, same team")
  expect totals(tab) == "0 0 0 0 0 0 0 0 0 0"
  expect attention_list(tab) == ["5 players short Q1 10:00–Q4 0:00"]
  tab.click("Replan")
  tab.click("Redraw the plan")
  tab.click("Done")
  expect tab.is_visible(css(".all-clear"))
}

test "every part of the page copes with no players, and the example can be brought back" {
  tab = open_tab("/")
  replace_game(tab, "New team")
  expect tab.is_visible("Start with your team") and tab.is_disabled("Mark out")
  for report in ["Players", "Pairs"] {
    tab.click(role(:tab, report))
    expect tab.is_visible("There are no players yet.")
  }

  tab.click("Sub card")
  expect tab.texts(css(".sub-card .floor")) == ["? ? ? ? ?"]
  tab.click("Done")
  replace_game(tab, "Load the example")
  expect totals(tab) == example_totals
}

test "a new game starts at the tip, without the Play lock that Mark out has dropped" {
  set_time_limit(120s)
  tab = open_tab("/")
  set_lock(tab, ["Maya Reyes", "Imani Cole"], "Play", "Q4 4:00", "Q4 0:00")
  mark_out(tab, "Maya Reyes", "Q4 8:00")
  tab.click("Done")
  tab.type("Game clock", "35")
  expect playhead_time(tab) == "Q4 5:00" and played_until(tab) == "Q4 8:00"
  replace_game(tab, "New game, same team")
  expect locks_on(tab) == ["Imani Cole must play Q4 4:00–0:00"]
  expect playhead_time(tab) == "Q1 10:00" and played_until(tab) == "Q1 10:00"
}
