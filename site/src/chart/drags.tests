import test_tabs { css, open_tab }
import ../testing/acting { drag, hold, point }
import ../testing/games { example_totals, moved_totals }
import ../testing/reading { drawn, row_of, stints_of, totals }

with test_tabs

test "dragging an edge moves the substitute's edge too, and nobody else's" {
  tab = open_tab("/")
  hold(tab, "Maya Reyes", 7.0, 9.0)
  expect tab.texts(css(".link-label")) == ["Nair for Reyes · Q1 1:00"]
  expect totals(tab) == moved_totals
  tab.pointer_up()
  expect stints_of(tab, "Maya Reyes")[0] == (0, 9)
  expect stints_of(tab, "Priya Nair")[0] == (9, 11)
  expect drawn(tab, row_of("Maya Reyes", ".tired")) == [(8, 9)]
  expect tab.count(css(".mark.hole")) == 0
}

test "a stint that's dragged away to nothing comes back if the drag does" {
  tab = open_tab("/")
  hold(tab, "Priya Nair", 7.0, 15.0)
  expect stints_of(tab, "Maya Reyes")[0] == (0, 18)
  expect tab.count(row_of("Maya Reyes", ".total.over")) == 1
  point(tab, "Priya Nair", 6.0)
  tab.pointer_up()
  expect stints_of(tab, "Priya Nair")[0] == (6, 11)
  expect tab.count(css(".total.over")) == 0
}

test "an edge with no substitute opens a hole, which is marked" {
  tab = open_tab("/")
  drag(tab, "Ada Okafor", 39.9, 37.9)
  expect drawn(tab, css(".mark.hole")) == [(38, 40)]
  expect tab.name_of(css(".mark.hole")) == "Q4 2:00–0:00: 1 player short"
}

test "a whole stint slides, and takes both of its substitutions along" {
  tab = open_tab("/")
  drag(tab, "Priya Nair", 9.0, 11.0)
  expect stints_of(tab, "Priya Nair")[0] == (9, 13)
  expect stints_of(tab, "Maya Reyes")[..2] == [(0, 9), (13, 18)]
}

test "sliding a starter's stint, or one that ends the game, opens no hole" {
  tab = open_tab("/")
  drag(tab, "Maya Reyes", 3.5, 5.5)
  tab.press_in("Maya Reyes plays Q4 8:00–0:00", "left")
  expect stints_of(tab, "Maya Reyes") == [(0, 7), (11, 18), (20, 27), (32, 40)]
  expect tab.count(css(".mark.hole")) == 0 and tab.is_disabled("Undo")
}

test "Escape abandons a drag" {
  tab = open_tab("/")
  hold(tab, "Maya Reyes", 7.0, 9.0)
  tab.press("escape")
  point(tab, "Maya Reyes", 10.0)
  tab.pointer_up()
  expect totals(tab) == example_totals
}

test "a finger drags an edge, and an interrupted touch changes nothing" {
  tab = open_tab("/")
  track = row_of("Maya Reyes", ".track")
  minute = tab.bounding_box(track).width / 40.0
  tab.finger_down(track, minute * 7.0, 16.0)
  tab.finger_move(track, minute * 5.0, 16.0)
  expect stints_of(tab, "Priya Nair")[0] == (5, 11)
  tab.cancel_touch()
  expect totals(tab) == example_totals
  tab.finger_down(track, minute * 7.0, 16.0)
  tab.finger_move(track, minute * 6.0, 16.0)
  tab.finger_up()
  expect stints_of(tab, "Priya Nair")[0] == (6, 11)
}
