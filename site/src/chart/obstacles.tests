import test_tabs { open_tab, wait }
import ../testing/acting { drag, mark_out, press_times }
import ../testing/games { example_totals }
import ../testing/reading { notices_saying, totals }

with test_tabs

test "a stint that can't slide says why, once for a key that's held down, and again later" {
  why = "Reyes's stint can't slide later: that would leave four on the floor at Q1 10:00."
  tab = open_tab("/")
  tab.focus("Maya Reyes plays Q1 10:00–3:00")
  press_times(tab, "right", 3)
  expect notices_saying(tab, why) == 1 and totals(tab) == example_totals and tab.is_disabled("Undo")
  wait(10s)
  expect notices_saying(tab, why) == 0
  tab.press("right")
  tab.press("left")
  expect notices_saying(tab, why) == 1
  expect notices_saying(tab, "Reyes's stint can't slide earlier: it starts at the tip.") == 1
}

test "a drag says why its stint stayed put, and says nothing if it slid" {
  tab = open_tab("/")
  drag(tab, "Priya Nair", 9.0, 11.0)
  tab.press_in("Kit Mbeki plays Q3 5:00–0:00", "left")
  expect notices_saying(tab, "can't slide") == 0
  drag(tab, "Maya Reyes", 35.0, 37.0)
  expect notices_saying(tab, "Reyes's stint can't slide later: it ends at the final horn.") == 1
}

test "a stint that ends where its player goes out says so when it's pushed later" {
  set_time_limit(120s)
  tab = open_tab("/")
  mark_out(tab, "Maya Reyes", "Q1 3:00")
  tab.click("Done")
  tab.press_in("Maya Reyes plays Q1 10:00–3:00", "right")
  expect notices_saying(tab, "Reyes's stint can't slide later: Reyes is out by then.") == 1
}
