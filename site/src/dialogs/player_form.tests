import test_tabs { BrowserTab, css, open_tab, role }
import ../testing/acting { remove_player, tick }
import ../testing/games { example_totals }
import ../testing/reading { drawn, row_of, totals }

with test_tabs

fn fill_in(tab: BrowserTab, name: Str, jersey: Str) {
  tab.type("Name", name)
  tab.type("Number", jersey)
}

test "new players join the chart with no minutes, until the team is full" {
  set_time_limit(120s)
  tab = open_tab("/")
  tab.click("Add player")
  tick(tab, "Rim protector")
  tick(tab, "Shooter")
  for jersey in ["0", "00", "7", "8"] {
    fill_in(tab, "Walk-on {jersey}", jersey)
    tab.click("Save and add another")
    expect tab.value("Name") == ""
  }

  fill_in(tab, "Walk-on 9", "9")
  expect not tab.is_visible("Save and add another")
  tab.click("Save")
  expect totals(tab) == "{example_totals} 0 0 0 0 0"
  expect tab.texts(row_of("Walk-on 0", ".tag")) == ["RP", "SH"]
  expect tab.is_disabled("15 players is the most")
  for report in ["Players", "Pairs"] {
    tab.click(role(:tab, report))
    expect tab.count(css("tbody tr")) == 15
  }
}

test "each mistake is explained, and nothing is saved" {
  set_time_limit(120s)
  tab = open_tab("/")
  tab.click("Edit Sam Lind")
  for (field, wrong, right, message) in [
    ("Name", " ", "Sam", "Give the player a name."),
    ("Number", "123", "14", "A jersey number is one or two digits."),
    ("Number", "3", "14", "Another player has that number."),
    ("Minute limit", "41", "40", "The minute limit has to be a whole number from 0 to 40."),
    ("Longest run", "", "5", "The longest run has to be a whole number from 1 to 20."),
  ] {
    tab.type(field, wrong)
    tab.click("Save")
    expect tab.texts(css(".player-form .alert")) == [message]
    tab.type(field, right)
  }

  tab.click("Cancel")
  expect tab.is_disabled("Undo")
}

test "a player's new roles and limits are checked against the plan" {
  tab = open_tab("/")
  tab.click("Edit Dani Brooks")
  tick(tab, "Shooter")
  tab.type("Minute limit", "10")
  tab.type("Longest run", "4")
  tab.click("Save")
  expect tab.texts(css(".attention b")) == [
    "Brooks is 2 min over the limit",
    "Cole goes 11 min without rest",
    "Brooks goes 5 min without rest",
  ]
}

test "a player who's removed leaves holes, and Undo brings them back" {
  tab = open_tab("/")
  remove_player(tab, "Kit Mbeki")
  expect drawn(tab, css(".mark.hole")) == [(5, 9), (14, 17), (25, 30)]
  tab.click("Undo")
  expect totals(tab) == example_totals
}

test "a form that's saved as it opened changes nothing" {
  tab = open_tab("/")
  tab.click("Edit Kit Mbeki")
  expect tab.value("Minute limit") == "18" and tab.value("Longest run") == "5"
  tab.click("Save")
  expect tab.count(css(".player-form")) == 0 and tab.is_disabled("Undo")
}

test "Undo's key does nothing while a form is open, since it could change whose row the form has" {
  tab = open_tab("/")
  remove_player(tab, "Maya Reyes")
  tab.click("Edit Sam Lind")
  tab.press_in("Save", "ctrl+z")
  tab.click("Remove player")
  expect totals(tab) == "11 26 31 12 29 13 26 12"
}
