import test_tabs { css, open_tab }
import ../testing/acting { mark_out }
import ../testing/games { open_ragged_game }
import ../testing/reading { card_heading, drawn, row_of }

with test_tabs

test "after Mark out, the card starts at that moment, and says what's new" {
  tab = open_tab("/")
  mark_out(tab, "Ada Okafor", "Q4 2:00")
  expect card_heading(tab) == "Harbor State vs. Northfield · Ada Okafor is out from Q4 2:00"
  expect tab.texts(css(".sub-card time"))[0] == "Q4 2:00"
  expect tab.count(css(".swap", showing: "Okafor")) == 1
  expect tab.texts(css(".swap", showing: "Okafor"))
    .all(text => text.starts_with("New substitution #") and text.ends_with("for #50 Okafor"))
  expect tab.texts(css(".change")).has("50 Okafor −2")
}

test "only what a replan changed is marked, and flaws in the past aren't held against it" {
  set_time_limit(120s)
  tab = open_tab("/")

  // Haddad's last stint is Q4 6:00–4:00. The missing shooter was in the second quarter.
  mark_out(tab, "Noor Haddad", "Q4 7:00")
  expect tab.count(css(".trouble")) == 0
  expect tab.count(css(".swap mark")) > 0
  tab.click("Whole game")
  expect tab.count(css(".sub-card li:nth-child(-n + 15) mark")) == 0
  tab.click("Done")
  expect tab.texts(css(".attention b")) == ["Needs a shooter"]
  expect tab.count(row_of("Noor Haddad", ".gained")) == 0
  expect drawn(tab, css(".gained")).any(span => span.0 <= 34 < span.1)
}

test "the card warns of even one problem that a replan couldn't mend" {
  tab = open_ragged_game()
  mark_out(tab, "Ames", "H2 1:00")
  expect tab.texts(css(".trouble"))
    == ["The rest of the game still has 1 problem. See “Needs attention”."]
}
