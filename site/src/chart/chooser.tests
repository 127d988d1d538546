import test_tabs { css, open_tab, role }
import ../testing/acting { choose, click_at, drag, remove_player, set_lock }
import ../testing/games { example_totals, open_ragged_game }
import ../testing/reading {
  drawn, locks_on, menu_answers, menu_heading, player_names, stints_of, totals,
}

with test_tabs

test "a stint can be handed to someone else, and the menu says what each choice would cost" {
  tab = open_tab("/")
  tab.click("Dani Brooks plays Q2 6:00–3:00")
  expect menu_answers(tab) == [
    "Priya Nair: fits",
    "Sam Lind: fits",
    "Jo Whitaker: too long without rest",
    "Tess Novak: too long without rest",
    "Ada Okafor: needs a shooter · over the limit · too long without rest",
    "Nobody: leave a hole: needs a shooter",
  ]

  choose(tab, "Sam Lind")
  expect stints_of(tab, "Sam Lind")[1] == (14, 17)
  expect stints_of(tab, "Dani Brooks") == [(7, 12), (25, 29)]
  expect tab.count(css(".mark.lacking")) == 0
}

test "a new stint is drawn in a rest, in either direction, and someone comes off for it" {
  tab = open_tab("/")
  drag(tab, "Dani Brooks", 35.5, 33.5)
  expect drawn(tab, css(".proposed")) == [(33, 36)]
  expect menu_answers(tab)[0] == "Imani Cole: fits"
  expect menu_answers(tab).has("Noor Haddad: 2 of 3 min · needs a rim protector")
  choose(tab, "Imani Cole")
  expect stints_of(tab, "Imani Cole")[2..] == [(29, 33), (36, 40)]
  expect tab.count(css(".tired")) == 0 and tab.count(css(".proposed")) == 0
}

test "a click in a rest proposes three minutes, and closing the menu changes nothing" {
  tab = open_tab("/")
  click_at(tab, "Priya Nair", 1.5)
  expect drawn(tab, css(".proposed")) == [(1, 4)]
  tab.press("escape")
  expect tab.count(css(".proposed")) == 0 and totals(tab) == example_totals
}

test "a hole can be left, and then filled from the bench" {
  tab = open_tab("/")
  tab.press_in("Kit Mbeki plays Q1 5:00–1:00", "enter")
  choose(tab, "Nobody")
  tab.click("Q1 5:00–1:00: 1 player short")
  expect menu_answers(tab).has("Noor Haddad: 2 of 4 min · fits")
  choose(tab, "Ada Okafor")
  expect stints_of(tab, "Ada Okafor")[0] == (0, 14)
  expect tab.count(css(".mark.hole")) == 0
}

test "sliding a stint doesn't open its menu" {
  tab = open_tab("/")
  drag(tab, "Imani Cole", 16.0, 17.0)
  expect tab.count(role(:menu)) == 0
  tab.click("Imani Cole plays Q2 7:00–Q3 4:00")
  expect tab.count(role(:menu)) == 1
}

test "a hole for two is filled a player at a time, by the game's own needs" {
  tab = open_ragged_game()
  tab.click("H2 4:00–0:00: 2 players short")
  expect menu_answers(tab) == [
    "Ames: needs a shooter",
    "Cruz: needs a ball handler",
    "Ford: needs a ball handler and a shooter",
    "Gray: needs a ball handler and a shooter",
  ]

  choose(tab, "Ames")
  tab.click("H2 4:00–0:00: 1 player short")
  expect menu_answers(tab)[0] == "Cruz: fits"
}

test "a broken lock is among a choice's costs, and the choice is still free" {
  tab = open_tab("/")
  set_lock(tab, ["Priya Nair"], "Sit", "Q2 4:00", "Q2 3:00")
  tab.click("Dani Brooks plays Q2 6:00–3:00")
  expect menu_answers(tab)[..2] == ["Sam Lind: fits", "Priya Nair: breaks Nair's Sit lock"]
  tab.press("escape")

  set_lock(tab, ["Dani Brooks"], "Play", "Q2 6:00", "Q2 5:00")
  before = locks_on(tab)
  tab.click("Dani Brooks plays Q2 6:00–3:00")
  expect menu_answers(tab)[..2] == [
    "Sam Lind: breaks Brooks's Play lock",
    "Priya Nair: breaks Brooks's Play lock · breaks Nair's Sit lock",
  ]

  choose(tab, "Priya Nair")
  expect stints_of(tab, "Priya Nair")[1] == (14, 17) and locks_on(tab) == before
}

test "a key in a rest proposes three minutes from the playhead, which can fill part of a hole" {
  tab = open_tab("/")
  remove_player(tab, "Kit Mbeki")
  tab.type("Game clock", "5")
  tab.press_in("Ada Okafor rests Q1 5:00–1:00", "enter")
  expect menu_heading(tab) == ["Who comes off for Okafor?", "Q1 5:00–2:00"]
  expect menu_answers(tab)[0] == "Nobody: fill the hole: over the limit · too long without rest"
  choose(tab, "Nobody: fill the hole")
  expect totals(tab) == "29 11 26 11 31 12 29 13 29"
  expect drawn(tab, css(".mark.hole")) == [(8, 9), (14, 17), (25, 30)]
}

test "with nobody on the bench, the menu says so and has no choices" {
  set_time_limit(120s)
  tab = open_tab("/")
  kept: List<Text> = ["Maya Reyes", "Jo Whitaker", "Imani Cole", "Tess Novak"]
  for name in player_names(tab) {
    if not kept.has(name) { remove_player(tab, name) }
  }

  tab.click("Q1 10:00–5:00: 1 player short")
  expect tab.is_visible("Nobody is left on the bench.") and tab.count(role(:menuitem)) == 0
  tab.press("escape")
  expect tab.count(role(:menu)) == 0 and totals(tab) == "29 26 31 29"
}
