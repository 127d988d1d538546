import test_tabs { css, open_tab }
import ../testing/games { example_totals }
import ../testing/reading { totals }

with test_tabs

test "halves change the clock, and not the plan" {
  tab = open_tab("/")
  tab.click("Setup")
  tab.type("Game", " ")
  expect tab.is_disabled("Save")
  tab.type("Game", "At Lakeside")
  tab.type("Periods", "Two 20-minute halves")
  tab.click("Save")
  expect tab.texts(css("h1")) == ["At Lakeside"]
  expect tab.is_visible("Maya Reyes plays H2 8:00–0:00") and totals(tab) == example_totals
}

test "lineups are checked against the roles that are asked for, of which there are five at most" {
  tab = open_tab("/")
  tab.click("Setup")
  expect tab.is_disabled("One rim protector more")
  tab.click("One shooter fewer")
  tab.click("One rim protector more")
  tab.click("Save")

  expect tab.is_visible("Q1 10:00–5:00: Needs a rim protector")
  expect tab.is_visible("Q2 6:00–3:00: All roles filled")
}

test "the form opens on the game's own setup, so saving it again changes nothing" {
  tab = open_tab("/")
  tab.click("Setup")
  tab.click("One shooter fewer")
  tab.type("Periods", "Two 20-minute halves")
  tab.click("Save")
  tab.reload()
  tab.click("Setup")
  expect tab.texts(css(".stepper output")) == ["1", "0", "1", "1", "1"]
  tab.click("Save")
  expect tab.is_disabled("Undo")
}
