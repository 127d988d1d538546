import test_tabs { BrowserTab, css, open_tab }
import ../rules/fixtures { lock }
import ../rules/game { example_game }
import ../testing/acting { hold, move_mark, set_lock }
import ../testing/games { example_totals, open_game }
import ../testing/reading { broken_locks, drawn, locks_on, row_of, totals }

with test_tabs

test "the chart draws each lock at its minutes, names its kind, and covers no stint with it" {
  var game = example_game()
  lock(edit game.plan, [4], :play, 30, 40)
  lock(edit game.plan, [0, 4], :sit, 13, 20)
  tab = open_game(game)
  expect locks_on(tab) == [
    "Maya Reyes must sit Q2 7:00–0:00",
    "Imani Cole must play Q4 10:00–0:00",
    "Imani Cole must sit Q2 7:00–0:00",
  ]

  expect drawn(tab, row_of("Imani Cole", ".lock")) == [(30, 40), (13, 20)]
  expect tab.texts(row_of("Imani Cole", ".lock")) == ["Play", "Sit"]
  expect tab.is_visible("Must play") and totals(tab) == example_totals

  row = tab.bounding_box(row_of("Imani Cole", ""))
  for box in tab.bounding_boxes(row_of("Imani Cole", ".lock")) {
    expect box.y + box.height <= row.y + row.height
    expect tab.bounding_boxes(row_of("Imani Cole", ":is(.stint, .tired)"))
      .all(other => other.y + other.height <= box.y)
  }
}

test "a game with no locks has no key to them" {
  tab = open_tab("/")
  expect tab.count(css(".lock-bar")) == 0 and not tab.is_visible("Must play")
}

fn marked_broken(tab: BrowserTab) -> List<(Int, Int)> { drawn(tab, css(".chart .lock .broken")) }

test "a lock is marked as broken in just the minutes that Needs attention lists" {
  tab = open_tab("/")
  set_lock(tab, ["Kit Mbeki"], "Sit", "Q2 10:00", "Q2 0:00")
  expect broken_locks(tab) == ["Mbeki's Sit lock is broken Q2 6:00–3:00"]
  expect marked_broken(tab) == [(14, 17)]
  expect drawn(tab, row_of("Kit Mbeki", ".lock-bar")) == [(10, 14), (14, 17), (17, 20)]
  expect tab.name_of(row_of("Kit Mbeki", ".part:has(.broken)"))
    == "Kit Mbeki's Sit lock is broken Q2 6:00–3:00"
  expect tab.is_visible("Lock broken")

  move_mark(tab, 15)
  expect marked_broken(tab) == [(15, 17)]
  move_mark(tab, 17)
  expect marked_broken(tab).is_empty() and broken_locks(tab).is_empty()
}

test "a Play lock can be broken in several places, and its marks follow a drag" {
  tab = open_tab("/")
  set_lock(tab, ["Maya Reyes"], "Play", "Q1 10:00", "Q3 8:00")
  expect marked_broken(tab) == [(7, 11), (18, 20)]
  hold(tab, "Maya Reyes", 7.0, 10.0)
  expect marked_broken(tab) == [(10, 11), (18, 20)]
}
