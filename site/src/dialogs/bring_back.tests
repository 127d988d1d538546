import test_tabs { css, open_tab }
import ../testing/acting { mark_out }
import ../testing/games { example_totals }
import ../testing/reading { played_until, row_of, stints_of, totals }

with test_tabs

test "a player who's out can't be dragged back in until they're brought back" {
  tab = open_tab("/")
  mark_out(tab, "Maya Reyes", "Q2 7:00")
  tab.click("Done")
  tab.press_in("Maya Reyes comes off at Q2 7:00", "right")
  expect stints_of(tab, "Maya Reyes")[1] == (11, 13)
  tab.click("Maya Reyes is out from Q2 7:00")
  expect tab.count(css("input[aria-label='Maya Reyes']")) == 0
  tab.click("Bring back Maya Reyes")
  tab.press_in("Maya Reyes comes off at Q2 7:00", "right")
  expect stints_of(tab, "Maya Reyes")[1] == (11, 14)
}

test "bringing one player back leaves the others out, and gives nobody any minutes" {
  set_time_limit(120s)
  tab = open_tab("/")
  for name in ["Maya Reyes", "Ada Okafor"] {
    mark_out(tab, name, "Q4 2:00")
    tab.click("Done")
  }

  before = totals(tab)
  tab.click("Mark out")
  tab.click("Bring back Ada Okafor")
  expect tab.count(css(".out")) == 1 and tab.count(row_of("Maya Reyes", ".out")) == 1
  expect totals(tab) == before
}

test "bringing someone back leaves the mark, and one Undo takes back a mark-out and its mark" {
  set_time_limit(120s)
  tab = open_tab("/")
  mark_out(tab, "Maya Reyes", "Q3 5:00")
  tab.click("Done")
  expect played_until(tab) == "Q3 5:00"
  tab.click("Mark out")
  tab.click("Bring back Maya Reyes")
  expect played_until(tab) == "Q3 5:00"
  for _ in 0..2 { tab.click("Undo") }
  expect played_until(tab) == "Q1 10:00" and totals(tab) == example_totals
  expect tab.is_disabled("Undo")
}
