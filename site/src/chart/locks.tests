import test_tabs { css, open_tab }
import ../reading { drawn, example_totals, locks_on, open_game, row_of, totals }
import ../rules/fixtures { lock }
import ../rules/game { example_game }

with test_tabs

test "the chart draws each lock at its minutes, names its kind, and covers no stint with it" {
  var game = example_game()
  lock(edit game.plan, [4], :play, 30, 40)
  lock(edit game.plan, [0, 4], :sit, 13, 20)
  tab = open_game(game)
  expect locks_on(tab) == [
    "Maya Reyes must sit Q2 7:00–0:00",
    "Imani Cole must play Q4 10:00–0:00",
    "Imani Cole must sit Q2 7:00–0:00",
  ]

  expect drawn(tab, row_of("Imani Cole", ".lock")) == [(30, 40), (13, 20)]
  expect tab.texts(row_of("Imani Cole", ".lock")) == ["Play", "Sit"]
  expect tab.is_visible("Must play") and totals(tab) == example_totals

  row = tab.bounding_box(row_of("Imani Cole", ""))
  for box in tab.bounding_boxes(row_of("Imani Cole", ".lock")) {
    expect box.y + box.height <= row.y + row.height
    expect tab.bounding_boxes(row_of("Imani Cole", ":is(.stint, .tired)"))
      .all(other => other.y + other.height <= box.y)
  }
}

test "a game with no locks has no key to them" {
  tab = open_tab("/")
  expect tab.count(css(".lock-bar")) == 0 and not tab.is_visible("Must play")
}
