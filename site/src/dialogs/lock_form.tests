import test_tabs { BrowserTab, css, open_tab, role }
import ../testing/acting { set_lock }
import ../testing/games { example_totals, starters }
import ../testing/reading { locks_on, totals }

with test_tabs

fn refusal(tab: BrowserTab) -> List<Text> { tab.texts(css(".lock-form [role=alert]")) }

test "one step locks several players or clears them, changes no minutes, and can be undone" {
  tab = open_tab("/")
  set_lock(tab, starters, "Play", "Q4 4:00", "Q4 0:00")
  closing_five = starters.map(name => "{name} must play Q4 4:00–0:00")
  expect locks_on(tab) == closing_five
  set_lock(tab, starters[1..], "No lock", "Q1 10:00", "Q4 0:00")
  expect locks_on(tab) == closing_five[..1] and totals(tab) == example_totals
  tab.click("Undo")
  expect locks_on(tab) == closing_five
  tab.click("Undo")
  expect locks_on(tab).is_empty() and tab.is_disabled("Undo")
}

test "a sixth Play lock is refused at its first minute, and nobody gets any of it" {
  tab = open_tab("/")
  set_lock(tab, starters, "Play", "Q1 8:00", "Q1 6:00")
  before = locks_on(tab)
  set_lock(tab, ["Maya Reyes", "Sam Lind"], "Play", "Q1 10:00", "Q1 5:00")
  expect refusal(tab)
    == ["That would lock more than five players to play at Q1 8:00. Nothing was changed."]
  expect locks_on(tab) == before

  // The form keeps what was chosen, so it can be put right.
  tab.type("Until", "Q1 8:00")
  expect refusal(tab).is_empty()
  tab.click("Lock to play")
  expect locks_on(tab).has("Sam Lind must play Q1 10:00–8:00")
}

test "the form needs a player, starts at the playhead, and never has an empty span" {
  tab = open_tab("/")
  tab.type("Game clock", "13")
  tab.click("Locks")
  expect tab.is_disabled("Lock to play")
  expect tab.value("From") == "13" and tab.value("Until") == "20"
  tab.type("From", "Q4 2:00")
  expect tab.value("Until") == "39"
  expect tab.texts(css("[aria-label=Until] option")) == ["Q4 1:00", "Q4 0:00"]
  tab.click("Cancel")
  expect tab.is_disabled("Undo")
}

test "the menu of a stint or a rest opens the form for its minutes, all by keyboard" {
  (control, expected) = each(
    ("Dani Brooks plays Q2 6:00–3:00", "Dani Brooks must play Q2 6:00–3:00"),
    ("Dani Brooks rests Q2 8:00–6:00", "Dani Brooks must sit Q2 8:00–6:00"),
  )

  tab = open_tab("/")
  tab.press_in(role(:button, control), "enter")
  tab.press("end")
  tab.press("enter")
  expect tab.count(css(".lock-form :focus")) == 1
  tab.press("enter")
  expect locks_on(tab) == [Text(expected)] and totals(tab) == example_totals
  expect tab.is_focused(role(:button, control))
  tab.press("ctrl+z")
  expect locks_on(tab).is_empty()
}
