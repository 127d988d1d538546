import test_tabs { BrowserTab, css, open_tab, role }
import ../testing/acting { choose, drag, move_mark, point, remove_player, set_lock }
import ../testing/games { example_totals, open_ragged_game }
import ../testing/reading { drawn, locks_on, player_names, stints_of, totals }

with test_tabs

fn answers(tab: BrowserTab) -> List<Text> {
  remarks = tab.texts(css(".answer small"))
  names = tab.texts(css(".answer b"))
  List.filled_by(names.size, i => "{names[i]}: {remarks[i]}")
}

fn click_at(tab: BrowserTab, name: Str, time: F64) {
  point(tab, name, time)
  tab.pointer_down()
  tab.pointer_up()
}

test "a stint can be handed to someone else, and the menu says what each choice would cost" {
  tab = open_tab("/")
  tab.click("Dani Brooks plays Q2 6:00–3:00")
  expect answers(tab) == [
    "Priya Nair: fits",
    "Sam Lind: fits",
    "Jo Whitaker: too long without rest",
    "Tess Novak: too long without rest",
    "Ada Okafor: needs a shooter · over the limit · too long without rest",
    "Nobody: leave a hole: needs a shooter",
  ]

  choose(tab, "Sam Lind")
  expect stints_of(tab, "Sam Lind")[1] == (14, 17)
  expect stints_of(tab, "Dani Brooks") == [(7, 12), (25, 29)]
  expect tab.count(css(".mark.lacking")) == 0
}

test "a new stint is drawn in a rest, in either direction, and someone comes off for it" {
  tab = open_tab("/")
  drag(tab, "Dani Brooks", 35.5, 33.5)
  expect drawn(tab, css(".proposed")) == [(33, 36)]
  expect answers(tab)[0] == "Imani Cole: fits"
  expect answers(tab).has("Noor Haddad: 2 of 3 min · needs a rim protector")
  choose(tab, "Imani Cole")
  expect stints_of(tab, "Imani Cole")[2..] == [(29, 33), (36, 40)]
  expect tab.count(css(".tired")) == 0 and tab.count(css(".proposed")) == 0
}

test "a click in a rest proposes three minutes, and closing the menu changes nothing" {
  tab = open_tab("/")
  click_at(tab, "Priya Nair", 1.5)
  expect drawn(tab, css(".proposed")) == [(1, 4)]
  tab.press("escape")
  expect tab.count(css(".proposed")) == 0 and totals(tab) == example_totals
}

test "a hole can be left, and then filled from the bench" {
  tab = open_tab("/")
  tab.press_in("Kit Mbeki plays Q1 5:00–1:00", "enter")
  choose(tab, "Nobody")
  tab.click("Q1 5:00–1:00: 1 player short")
  expect answers(tab).has("Noor Haddad: 2 of 4 min · fits")
  choose(tab, "Ada Okafor")
  expect stints_of(tab, "Ada Okafor")[0] == (0, 14)
  expect tab.count(css(".mark.hole")) == 0
}

test "sliding a stint doesn't open its menu" {
  tab = open_tab("/")
  drag(tab, "Imani Cole", 16.0, 17.0)
  expect tab.count(role(:menu)) == 0
  tab.click("Imani Cole plays Q2 7:00–Q3 4:00")
  expect tab.count(role(:menu)) == 1
}

test "a hole for two is filled a player at a time, by the game's own needs" {
  tab = open_ragged_game()
  tab.click("H2 4:00–0:00: 2 players short")
  expect answers(tab) == [
    "Ames: needs a shooter",
    "Cruz: needs a ball handler",
    "Ford: needs a ball handler and a shooter",
    "Gray: needs a ball handler and a shooter",
  ]

  choose(tab, "Ames")
  tab.click("H2 4:00–0:00: 1 player short")
  expect answers(tab)[0] == "Cruz: fits"
}

fn choose_by_key(tab: BrowserTab, control: Str, name: Str) {
  tab.press_in(role(:button, control), "enter")
  tab.press_in(css("[role=menuitem]", showing: name), "enter")
}

test "filling a hole from the keyboard puts the focus on the stint that fills it" {
  tab = open_tab("/")
  choose_by_key(tab, "Kit Mbeki plays Q1 5:00–1:00", "Nobody")
  choose_by_key(tab, "Q1 5:00–1:00: 1 player short", "Jo Whitaker")
  expect tab.is_focused("Jo Whitaker plays Q1 10:00–Q2 6:00")
}

test "if she's already on when the hole begins, the focus is on the stint that she extends" {
  tab = open_tab("/")
  choose_by_key(tab, "Kit Mbeki plays Q3 5:00–0:00", "Nobody")
  choose_by_key(tab, "Q3 5:00–0:00: 1 player short", "Tess Novak")
  expect tab.is_focused("Tess Novak plays Q2 3:00–Q3 0:00")
}

test "a broken lock is among a choice's costs, and the choice is still free" {
  tab = open_tab("/")
  set_lock(tab, ["Priya Nair"], "Sit", "Q2 4:00", "Q2 3:00")
  tab.click("Dani Brooks plays Q2 6:00–3:00")
  expect answers(tab)[..2] == ["Sam Lind: fits", "Priya Nair: breaks Nair's Sit lock"]
  tab.press("escape")

  set_lock(tab, ["Dani Brooks"], "Play", "Q2 6:00", "Q2 5:00")
  before = locks_on(tab)
  tab.click("Dani Brooks plays Q2 6:00–3:00")
  expect answers(tab)[..2] == [
    "Sam Lind: breaks Brooks's Play lock",
    "Priya Nair: breaks Brooks's Play lock · breaks Nair's Sit lock",
  ]

  choose(tab, "Priya Nair")
  expect stints_of(tab, "Priya Nair")[1] == (14, 17) and locks_on(tab) == before
}

// The menu's title, its minutes, and any warning.
fn heading(tab: BrowserTab) -> List<Text> { tab.texts(css(".question > *")) }

const warning = "This corrects the record of minutes that have been played."

test "a stint that's under way is handed over from the mark on, wherever it's clicked" {
  tab = open_tab("/")
  move_mark(tab, 26)
  if each(some(22.5), some(26.2), none) is some(time) {
    click_at(tab, "Maya Reyes", time)
  } else {
    tab.press_in("Maya Reyes plays Q3 10:00–3:00", "enter")
  }

  expect heading(tab) == ["Who takes over from Reyes?", "Q3 4:00–3:00"]
  expect drawn(tab, css(".proposed")) == [(26, 27)] and answers(tab).has("Priya Nair: fits")
  choose(tab, "Priya Nair")
  expect totals(tab) == "28 12 26 11 31 12 29 13 26 12"
  expect stints_of(tab, "Maya Reyes")[2] == (20, 26) and stints_of(tab, "Priya Nair")[2] == (26, 32)
}

test "a hole is filled from the mark on, and what's left of it is a correction of the record" {
  tab = open_tab("/")
  remove_player(tab, "Kit Mbeki")
  move_mark(tab, 26)
  tab.click("Q3 5:00–0:00: 1 player short")
  expect heading(tab) == ["Who fills the hole?", "Q3 4:00–0:00"]
  choose(tab, "Ada Okafor")
  expect totals(tab) == "29 11 26 11 31 12 29 13 30"
  tab.click("Q3 5:00–4:00: 1 player short")
  expect heading(tab) == ["Who fills the hole?", "Q3 5:00–4:00", warning]
  choose(tab, "Ada Okafor")
  expect totals(tab) == "29 11 26 11 31 12 29 13 31"
}

test "the costs and the locks of a stint that's under way go by the part from the mark on" {
  tab = open_tab("/")
  set_lock(tab, ["Priya Nair"], "Sit", "Q3 10:00", "Q3 4:00")
  move_mark(tab, 26)
  tab.click("Maya Reyes plays Q3 10:00–3:00")
  expect answers(tab).has("Priya Nair: fits")
  choose(tab, "Lock or unlock")
  tab.click("Lock to play")
  expect locks_on(tab) == ["Maya Reyes must play Q3 4:00–3:00", "Priya Nair must sit Q3 10:00–4:00"]
}

test "a stint that's drawn across the mark keeps its minutes, and the menu warns of the record" {
  tab = open_tab("/")
  move_mark(tab, 26)
  drag(tab, "Noor Haddad", 23.5, 26.5)
  expect heading(tab) == ["Who comes off for Haddad?", "Q3 7:00–3:00", warning]
  choose(tab, "Tess Novak")
  expect stints_of(tab, "Noor Haddad")[2] == (23, 32)
}

test "a key in a rest proposes three minutes from the playhead, which can fill part of a hole" {
  tab = open_tab("/")
  remove_player(tab, "Kit Mbeki")
  tab.type("Game clock", "5")
  tab.press_in("Ada Okafor rests Q1 5:00–1:00", "enter")
  expect heading(tab) == ["Who comes off for Okafor?", "Q1 5:00–2:00"]
  expect answers(tab)[0] == "Nobody: fill the hole: over the limit · too long without rest"
  choose(tab, "Nobody: fill the hole")
  expect totals(tab) == "29 11 26 11 31 12 29 13 29"
  expect drawn(tab, css(".mark.hole")) == [(8, 9), (14, 17), (25, 30)]
}

test "with nobody on the bench, the menu says so and has no choices" {
  set_time_limit(120s)
  tab = open_tab("/")
  kept: List<Text> = ["Maya Reyes", "Jo Whitaker", "Imani Cole", "Tess Novak"]
  for name in player_names(tab) {
    if not kept.has(name) { remove_player(tab, name) }
  }

  tab.click("Q1 10:00–5:00: 1 player short")
  expect tab.is_visible("Nobody is left on the bench.") and tab.count(role(:menuitem)) == 0
  tab.press("escape")
  expect tab.count(role(:menu)) == 0 and totals(tab) == "29 26 31 29"
}
