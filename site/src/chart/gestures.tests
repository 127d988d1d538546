import test_tabs { css, open_tab, wait }
import ../testing/acting { choose, drag, hold, mark_out, point, press_times }
import ../testing/games { example_totals }
import ../testing/reading { drawn, notices_saying, row_of, stints_of, totals }

with test_tabs

test "dragging an edge moves the substitute's edge too, and nobody else's" {
  tab = open_tab("/")
  hold(tab, "Maya Reyes", 7.0, 9.0)
  expect tab.texts(css(".link-label")) == ["Nair for Reyes · Q1 1:00"]
  expect totals(tab) == "31 9 26 11 31 12 29 13 26 12"
  tab.pointer_up()
  expect stints_of(tab, "Maya Reyes")[0] == (0, 9)
  expect stints_of(tab, "Priya Nair")[0] == (9, 11)
  expect drawn(tab, row_of("Maya Reyes", ".tired")) == [(8, 9)]
  expect tab.count(css(".mark.hole")) == 0
}

test "a stint that's dragged away to nothing comes back if the drag does" {
  tab = open_tab("/")
  hold(tab, "Priya Nair", 7.0, 15.0)
  expect stints_of(tab, "Maya Reyes")[0] == (0, 18)
  expect tab.count(row_of("Maya Reyes", ".total.over")) == 1
  point(tab, "Priya Nair", 6.0)
  tab.pointer_up()
  expect stints_of(tab, "Priya Nair")[0] == (6, 11)
  expect tab.count(css(".total.over")) == 0
}

test "an edge with no substitute opens a hole, which is marked" {
  tab = open_tab("/")
  drag(tab, "Ada Okafor", 39.9, 37.9)
  expect drawn(tab, css(".mark.hole")) == [(38, 40)]
  expect tab.name_of(css(".mark.hole")) == "Q4 2:00–0:00: 1 player short"
}

test "a whole stint slides, and takes both of its substitutions along" {
  tab = open_tab("/")
  drag(tab, "Priya Nair", 9.0, 11.0)
  expect stints_of(tab, "Priya Nair")[0] == (9, 13)
  expect stints_of(tab, "Maya Reyes")[..2] == [(0, 9), (13, 18)]
}

test "sliding a starter's stint, or one that ends the game, opens no hole" {
  tab = open_tab("/")
  drag(tab, "Maya Reyes", 3.5, 5.5)
  tab.press_in("Maya Reyes plays Q4 8:00–0:00", "left")
  expect stints_of(tab, "Maya Reyes") == [(0, 7), (11, 18), (20, 27), (32, 40)]
  expect tab.count(css(".mark.hole")) == 0 and tab.is_disabled("Undo")
}

test "a stint that can't slide says why, once for a key that's held down, and again later" {
  why = "Reyes's stint can't slide later: that would leave four on the floor at Q1 10:00."
  tab = open_tab("/")
  tab.focus("Maya Reyes plays Q1 10:00–3:00")
  press_times(tab, "right", 3)
  expect notices_saying(tab, why) == 1 and totals(tab) == example_totals and tab.is_disabled("Undo")
  wait(10s)
  expect notices_saying(tab, why) == 0
  tab.press("right")
  tab.press("left")
  expect notices_saying(tab, why) == 1
  expect notices_saying(tab, "Reyes's stint can't slide earlier: it starts at the tip.") == 1
}

test "a drag says why its stint stayed put, and says nothing if it slid" {
  tab = open_tab("/")
  drag(tab, "Priya Nair", 9.0, 11.0)
  tab.press_in("Kit Mbeki plays Q3 5:00–0:00", "left")
  expect notices_saying(tab, "can't slide") == 0
  drag(tab, "Maya Reyes", 35.0, 37.0)
  expect notices_saying(tab, "Reyes's stint can't slide later: it ends at the final horn.") == 1
}

test "Escape abandons a drag" {
  tab = open_tab("/")
  hold(tab, "Maya Reyes", 7.0, 9.0)
  tab.press("escape")
  point(tab, "Maya Reyes", 10.0)
  tab.pointer_up()
  expect totals(tab) == example_totals
}

test "the arrow keys do nothing in the middle of a drag" {
  tab = open_tab("/")
  hold(tab, "Maya Reyes", 7.0, 9.0)
  tab.press_in("Kit Mbeki plays Q3 5:00–0:00", "left")
  tab.press_in("Tess Novak comes off at Q4 0:00", "left")
  tab.pointer_up()
  expect totals(tab) == "31 9 26 11 31 12 29 13 26 12"
  expect stints_of(tab, "Kit Mbeki")[2] == (25, 30)
}

test "a finger drags an edge, and an interrupted touch changes nothing" {
  tab = open_tab("/")
  track = row_of("Maya Reyes", ".track")
  minute = tab.bounding_box(track).width / 40.0
  tab.finger_down(track, minute * 7.0, 16.0)
  tab.finger_move(track, minute * 5.0, 16.0)
  expect stints_of(tab, "Priya Nair")[0] == (5, 11)
  tab.cancel_touch()
  expect totals(tab) == example_totals
  tab.finger_down(track, minute * 7.0, 16.0)
  tab.finger_move(track, minute * 6.0, 16.0)
  tab.finger_up()
  expect stints_of(tab, "Priya Nair")[0] == (6, 11)
}

test "the arrow keys move an edge, which keeps its partner as it passes other substitutions" {
  tab = open_tab("/")
  tab.focus("Noor Haddad goes in at Q4 6:00")
  expect tab.texts(css(".link-label")) == ["Haddad for Okafor · Q4 6:00"]
  tab.press("left")
  expect tab.is_focused("Noor Haddad goes in at Q4 7:00")
  expect stints_of(tab, "Ada Okafor")[3] == (30, 33)

  // On the way, this passes three other substitutions.
  tab.focus("Jo Whitaker goes in at Q1 1:00")
  press_times(tab, "right", 4)
  expect stints_of(tab, "Sam Lind")[0] == (5, 13)
  expect stints_of(tab, "Dani Brooks")[0] == (7, 12)
}

test "the arrow keys slide a stint" {
  tab = open_tab("/")
  tab.focus("Kit Mbeki plays Q3 5:00–0:00")
  press_times(tab, "left", 2)
  expect stints_of(tab, "Kit Mbeki")[2] == (23, 28)
  expect stints_of(tab, "Ada Okafor")[2..4] == [(17, 23), (28, 34)]
}

test "a key that's held down stops when its stint is gone" {
  tab = open_tab("/")
  tab.focus("Priya Nair goes in at Q1 3:00")
  press_times(tab, "right", 6)
  expect stints_of(tab, "Priya Nair") == [(18, 20), (27, 32)]
}

test "an edge keeps an unlikely partner as it passes a likelier one" {
  tab = open_tab("/")
  drag(tab, "Sam Lind", 13.5, 16.5)
  choose(tab, "Imani Cole")

  // Whitaker, who is a shooter as Lind is, comes off at Q2 6:00.
  tab.focus("Sam Lind goes in at Q2 7:00")
  press_times(tab, "right", 2)
  expect stints_of(tab, "Imani Cole")[1] == (12, 15)
  expect stints_of(tab, "Jo Whitaker")[1] == (9, 14)
}

test "a key that's held down stops when its stint joins another" {
  tab = open_tab("/")
  tab.focus("Priya Nair plays Q2 2:00–0:00")
  press_times(tab, "left", 9)
  expect stints_of(tab, "Priya Nair") == [(7, 13), (27, 32)]
}

test "a stint that's slid by the keys keeps its substitutes as it passes likelier ones" {
  tab = open_tab("/")
  drag(tab, "Sam Lind", 13.5, 16.5)
  choose(tab, "Imani Cole")
  tab.focus("Sam Lind plays Q2 7:00–3:00")
  press_times(tab, "right", 2)
  expect stints_of(tab, "Imani Cole")[1] == (12, 15)
  expect stints_of(tab, "Jo Whitaker")[1] == (9, 14)
}

test "an edge with no substitute doesn't pick one up as it passes a substitution" {
  tab = open_tab("/")

  // Lind, who has the same roles, goes in for Whitaker at Q4 6:00.
  tab.focus("Maya Reyes comes off at Q4 0:00")
  press_times(tab, "left", 7)
  expect stints_of(tab, "Sam Lind")[2] == (34, 36)
  expect drawn(tab, css(".mark.hole")) == [(33, 40)]
}

test "a stint that ends where its player goes out says so when it's pushed later" {
  set_time_limit(120s)
  tab = open_tab("/")
  mark_out(tab, "Maya Reyes", "Q1 3:00")
  tab.click("Done")
  tab.press_in("Maya Reyes plays Q1 10:00–3:00", "right")
  expect notices_saying(tab, "Reyes's stint can't slide later: Reyes is out by then.") == 1
}
