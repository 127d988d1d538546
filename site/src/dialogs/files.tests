import test_tabs { BrowserTab, open_tab, css }
import ../reading { example_totals, totals }
import ../rules/game { example_game }

with test_tabs

fn open_files(tab: BrowserTab) {
  tab.click("More")
  tab.click("Save or open a file")
}

test "a downloaded game opens in another browser" {
  home = open_tab("/")
  home.press_in("Maya Reyes comes off at Q1 3:00", "right")
  open_files(home)
  home.click("Download this game")
  file = home.downloads()[0]
  expect file.name == "Harbor State vs. Northfield.json"

  away = open_tab("/", browser: "away")
  away.add_file("game.json", "application/json", file.body)
  open_files(away)
  away.drop_files(css(".drop-zone"), ["game.json"])
  expect totals(away) == "30 10 26 11 31 12 29 13 26 12"
}

test "a file that isn't a valid game is refused" {
  game = json.encode(example_game())
  for text in [
    "hello",
    game.replace(`"jersey":"14"`, `"jersey":"3"`),
    game.replace(`"limit":32`, `"limit":41`),
    game.replace(`"is_on":[true`, `"out_from":0,"is_on":[true`),
  ] {
    tab = open_tab("/")
    tab.add_file("bad.json", "application/json", text.bytes)
    open_files(tab)
    tab.drop_files(css(".drop-zone"), ["bad.json"])
    expect tab.is_visible("That isn't a game from this planner, so nothing was changed.")
    expect totals(tab) == example_totals
    tab.close()
  }
}
