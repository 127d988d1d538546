import test_tabs { css, open_tab }
import ./testing/acting { mark_out, move_mark, replan_from }
import ./testing/reading { attention_list, chart_until, drawn, played_until, row_of, stints_of }

with test_tabs

test "after someone goes out, a replan spares what's been played, wherever the playhead is" {
  set_time_limit(120s)
  tab = open_tab("/")
  mark_out(tab, "Maya Reyes", "Q3 5:00")
  tab.click("Done")
  past = chart_until(tab, 25)

  // Either of these takes the playhead back into the first half.
  if each(true, false) { tab.reload() } else { tab.click(css(".attention li:first-child button")) }
  tab.click("Mark out")
  opened_at = tab.value("Out from")
  tab.click("Cancel")
  tab.click("Replan")
  tab.click("Redraw the plan")
  expect chart_until(tab, 25) == past
  expect opened_at == "25"
}

test "after a replan at halftime and a reload, a second replan spares the first half" {
  set_time_limit(120s)
  tab = open_tab("/")
  past = chart_until(tab, 20)
  replan_from(tab, "Q3 10:00")
  tab.reload()
  tab.click("Replan")
  tab.click("Redraw the plan")
  expect stints_of(tab, "Dani Brooks").has((14, 17))
  expect chart_until(tab, 20) == past
  expect attention_list(tab) == ["Needs a shooter Q2 6:00–3:00 · Reyes is needed as ball handler"]
}

test "a replan that finds nothing better still moves the mark, in every tab" {
  set_time_limit(120s)
  (tab, other) = (open_tab("/"), open_tab("/"))
  replan_from(tab, "Q1 10:00")
  tab.click("Done")
  expect tab.is_visible(css(".all-clear")) and played_until(tab) == "Q1 10:00"
  before = chart_until(tab, 40)
  replan_from(tab, "Q4 10:00")
  expect tab.is_visible("Nothing better was found, so the plan is unchanged.")
  expect chart_until(tab, 40) == before
  expect played_until(tab) == "Q4 10:00" and played_until(other) == "Q4 10:00"
  tab.click("Undo")
  expect played_until(tab) == "Q1 10:00" and chart_until(tab, 40) == before
}

test "the coach goes back before someone went out by moving the mark, and isn't warned" {
  set_time_limit(120s)
  tab = open_tab("/")
  mark_out(tab, "Ada Okafor", "Q4 2:00")
  tab.click("Done")
  move_mark(tab, 0)
  tab.type("Game clock", "0")
  tab.click("Replan")
  expect tab.value("Replan from") == "0" and tab.count(css(".replan .alert")) == 0
  tab.click("Redraw the plan")
  tab.click("Done")
  expect tab.is_visible(css(".all-clear"))
  expect drawn(tab, row_of("Ada Okafor", ".out")) == [(38, 40)]
}

test "when the browser can't save, a replan still goes by the changes and the mark on the page" {
  set_time_limit(120s)
  tab = open_tab("/")
  move_mark(tab, 1)
  tab.set_storage_full(true)
  move_mark(tab, 20)
  tab.press_in("Maya Reyes comes off at Q1 3:00", "right")
  past = chart_until(tab, 20)
  tab.click("Replan")
  tab.click("Redraw the plan")
  tab.click("Done")
  expect chart_until(tab, 20) == past and played_until(tab) == "Q3 10:00"
}
