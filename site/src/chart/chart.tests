import test_tabs { css, open_tab }
import ../testing/games { example_totals, open_ragged_game }
import ../testing/reading { drawn, row_of, stints_of, totals }

with test_tabs

test "the chart draws each stint where it is on the clock, and totals them" {
  tab = open_tab("/")
  expect stints_of(tab, "Maya Reyes") == [(0, 7), (11, 18), (20, 27), (32, 40)]
  expect tab.texts(row_of("Maya Reyes", ".bar")) == ["7", "7", "7", "8"]
  expect tab.texts(row_of("Maya Reyes", ".total")) == ["29 / 32"]
  expect totals(tab) == example_totals
}

test "the chart marks the missing shooter, and the minutes that Cole plays tired" {
  tab = open_tab("/")
  expect drawn(tab, css(".mark.lacking")) == [(14, 17)]
  expect tab.name_of(css(".mark.lacking")) == "Q2 6:00–3:00: Needs a shooter"
  expect drawn(tab, css(".tired")) == [(37, 40)]
  expect tab.count(row_of("Imani Cole", ".tired")) == 1
}

test "a press on the clock or on a lineup moves the playhead there" {
  tab = open_tab("/")
  tab.click(css(".mark.lacking"))
  expect drawn(tab, css(".playhead")) == [(14, 15)]
  width = tab.bounding_box(css(".ruler")).width
  for minute in [1, 22, 38] {
    tab.point_at("Game clock", width * (F64(minute) + 0.5) / 40.0, 20.0)
    tab.pointer_down()
    tab.pointer_up()
    expect drawn(tab, css(".playhead")) == [(minute, minute + 1)]
  }
}

test "the clock counts each quarter down" {
  tab = open_tab("/")
  expect tab.texts(css(".ruler .minutes span"))[..12].join(" ") == "10 9 8 7 6 5 4 3 2 1 10 9"
  expect drawn(tab, css(".ruler .period")) == [(0, 10), (10, 20), (20, 30), (30, 40)]
}

test "the chart marks lineups that lack two roles, and a hole for two" {
  tab = open_ragged_game()
  expect drawn(tab, css(".mark")) == [(0, 10), (10, 20), (20, 30), (30, 36), (36, 40)]
  expect drawn(tab, css(".mark:has(svg)")) == [(0, 10), (20, 30)]
  expect tab.texts(css(".mark.lacking, .mark.hole")) == ["!", "!", "−2"]
  expect drawn(tab, css(".backdrop .lacking")) == [(10, 20), (30, 36)]
  expect drawn(tab, css(".backdrop .gap")) == [(36, 40)]
}

test "the focus stays in the chart when a hole or a player that has it goes" {
  tab = open_tab("/")
  tab.press_in("Maya Reyes goes in at Q1 10:00", "right")
  tab.press_in("Q1 10:00–9:00: 1 player short", "ctrl+z")
  expect tab.count(css(".chart :focus")) == 1
  tab.press_in("Edit Kit Mbeki", "enter")
  tab.press_in("Remove player", "enter")
  expect tab.count(css(".chart :focus")) == 1
}
