import test_tabs { BrowserTab, css, open_tab }
import ../reading { drawn, open_game, played_until }
import ../rules/clock { Minute }
import ../rules/game { Game, example_game }

with test_tabs

fn open_played_until(minute: Minute) -> BrowserTab {
  open_game(Game { ..example_game(), played_until: minute })
}

test "a game starts with the mark at the tip, and nothing shaded" {
  tab = open_tab("/")
  expect played_until(tab) == "Q1 10:00" and tab.count(css(".played, .key-played")) == 0
}

test "the chart shades what has been played, whose flaws still show, wherever the playhead is" {
  tab = open_played_until(20)
  tab.type("Game clock", "30")
  expect played_until(tab) == "Q3 10:00" and tab.is_visible("Played")
  expect drawn(tab, css(".trail, .played")) == [(0, 20), (0, 20)]
  expect drawn(tab, css(".playhead")) == [(30, 31)]
  expect drawn(tab, css(".lacking:is(.mark, .backdrop *)")) == [(14, 17), (14, 17)]
}

test "the mark's time stays inside the chart at either end" {
  tab = open_played_until(each(0, 39))
  (flag, ruler) = (tab.bounding_box(css(".flag")), tab.bounding_box(css(".ruler")))
  expect ruler.x <= flag.x and flag.x + flag.width <= ruler.x + ruler.width
}

test "a new game, a new team and the example start at the tip" {
  tab = open_played_until(20)
  tab.click("More")
  tab.click(each("New game, same team", "New team", "Load the example"))
  tab.click("Replace")
  expect tab.stored(:unsent, "game")?.ends_with(`"played_until":0}`) == true
}
