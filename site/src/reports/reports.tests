import test_tabs { BrowserTab, css, open_tab, role }
import ../testing/acting { drag, mark_out }
import ../testing/games { open_ragged_game }

with test_tabs

fn column(tab: BrowserTab, number: Int) -> List<Text> {
  tab.texts(css("tbody td:nth-child({number})"))
}

fn numbers(tab: BrowserTab, number: Int) -> Text {
  column(tab, number).filter(text => not text.is_empty()).join(" ")
}

fn open_report(name: Str) -> BrowserTab {
  tab = open_tab("/")
  tab.resize(1280, 1600)
  tab.click(role(:tab, name))
  tab
}

test "every lineup is listed once, with its roles, times and minutes" {
  tab = open_report("Lineups")
  expect numbers(tab, 4) == "19 2 4 1 1 1 3 2 2 1 2 2"
  expect column(tab, 1)[0] == "3 Reyes 11 Whitaker 24 Cole 32 Novak 50 Okafor"
  expect column(tab, 3)[0]
    == "Q1 10:00–5:00 Q2 8:00–6:00 Q2 3:00–2:00 Q3 10:00–5:00 Q4 8:00–6:00 Q4 4:00–0:00"
  expect column(tab, 2).filter(text => text != "All roles filled") == ["Needs a shooter"]
}

test "a lineup with a hole in it says so" {
  tab = open_report("Lineups")
  drag(tab, "Maya Reyes", 0.1, 2.1)
  expect column(tab, 2)[0] == "1 player short Needs a ball handler"
  expect column(tab, 4)[0] == "2"
}

test "each lineup says all that it lacks" {
  tab = open_ragged_game()
  tab.resize(1280, 1600)
  expect numbers(tab, 4) == "20 10 6 4"
  expect column(tab, 2) == [
    "All roles filled",
    "Needs 2 shooters",
    "Needs a ball handler and a shooter",
    "2 players short Needs a ball handler and a shooter",
  ]
}

test "each player's minutes are totaled, with the busiest first" {
  tab = open_report("Players")
  expect numbers(tab, 2) == "31 29 29 26 26 13 12 12 11 11"
  expect tab.texts(css("tbody tr", showing: "Imani Cole"))
    == ["Imani Cole 31 32 15 16 3 11 3 min overdue for rest"]
  expect tab.texts(css("tbody tr", showing: "Tess Novak")) == ["Tess Novak 29 32 14 15 4 8"]
}

test "each pair's shared minutes are totaled" {
  tab = open_report("Pairs")
  expect tab.texts(css("tbody tr", showing: "Reyes")) == ["3 Reyes – 0 20 6 26 6 26 5 20 7"]
  expect numbers(tab, 2) == "– 0 20 6 26 6 26 5 20 7"
}

test "a player who's marked out keeps the minutes that she played, in both tables" {
  tab = open_report("Pairs")

  // She has played from 0 to 7 and from 11 to 13.
  mark_out(tab, "Maya Reyes", "Q2 7:00")
  tab.click("Done")
  expect tab.texts(css("tbody tr", showing: "Reyes")) == ["3 Reyes – 0 7 2 8 1 9 0 7 2"]
  expect numbers(tab, 2) == "– 0 7 2 8 1 9 0 7 2"
  tab.click(role(:tab, "Players"))
  expect tab.texts(css("tbody tr", showing: "Maya Reyes"))
    == ["Maya Reyes 9 32 9 0 2 7 Out from Q2 7:00"]
}
