import test_tabs { css, open_tab }
import ../testing/acting { mark_out, tick }
import ../testing/games { example_totals, open_ragged_game }
import ../testing/reading {
  card_heading, chart_until, drawn, locks_on, played_until, row_of, stints_of, totals,
}

with test_tabs

test "marking a player out redraws the rest of the game, and leaves the past alone" {
  set_time_limit(120s)
  tab = open_tab("/")
  past = chart_until(tab, 13)
  mark_out(tab, "Maya Reyes", "Q2 7:00")
  tab.click("Done")
  expect chart_until(tab, 13) == past
  expect stints_of(tab, "Maya Reyes") == [(0, 7), (11, 13)]
  expect drawn(tab, row_of("Maya Reyes", ".out")) == [(13, 40)]
  expect drawn(tab, css(".gained")).all(span => span.0 >= 13) and tab.count(css(".gained")) > 0
  expect tab.is_visible(css(".all-clear"))
  tab.click("Undo")
  expect totals(tab) == example_totals and tab.count(css(".gained, .out")) == 0
}

test "the form starts at the playhead, needs a player, and can be canceled" {
  tab = open_tab("/")
  tab.type("Game clock", "25")
  tab.click("Mark out")
  expect tab.value("Out from") == "25" and tab.is_disabled("Mark out and replan")
  tick(tab, "Sam Lind")
  tab.click("Cancel")
  expect tab.is_disabled("Undo")
}

test "when the bench runs out of minutes, holes are marked and no limit is broken" {
  set_time_limit(120s)
  tab = open_tab("/")
  for name in ["Maya Reyes", "Jo Whitaker", "Imani Cole"] {
    mark_out(tab, name, "Q1 10:00")
    if name == "Imani Cole" { expect tab.is_visible(css(".trouble")) }
    tab.click("Done")
  }

  // The other seven have 170 minutes between them, of the 200 that a game takes. The 30 open
  // places are spread out, so that the team is never down to three.
  expect totals(tab) == "0 24 0 24 0 22 32 22 28 18"
  expect drawn(tab, css(".mark.hole")).sum(span => span.1 - span.0) == 30
}

test "marking out goes by the game's own needs, and the card has each player's change" {
  tab = open_ragged_game()

  // Ames and Cruz are needed for the last ten minutes, and Ford's rebounding isn't.
  mark_out(tab, "Gray", "H2 20:00")
  expect tab.texts(css(".change")) == ["1 Ames +10", "3 Cruz +10", "6 Ford −6", "7 Gray −6"]
  expect tab.count(css(".trouble")) == 0
}

test "a player in foul trouble sits until she's back, and one Undo takes it all back" {
  set_time_limit(120s)
  tab = open_tab("/")
  mark_out(tab, "Maya Reyes", "Q2 7:00", back_at: "Q3 10:00")
  heading = "Harbor State vs. Northfield · Maya Reyes may return at Q3 10:00"
  expect card_heading(tab) == heading
  tab.click("Copy")
  expect (tab.copied() else "").starts_with(heading)
  tab.click("Done")
  expect locks_on(tab) == ["Maya Reyes must sit Q2 7:00–0:00"] and tab.count(css(".out")) == 0
  expect stints_of(tab, "Maya Reyes") == [(0, 7), (11, 13), (20, 27), (32, 40)]
  expect played_until(tab) == "Q2 7:00"
  tab.click("Undo")
  expect locks_on(tab).is_empty() and played_until(tab) == "Q1 10:00"
  expect totals(tab) == example_totals and tab.is_disabled("Undo")
}

test "Back at starts as not in this game, and only ever has a minute after Out from" {
  tab = open_tab("/")
  tab.click("Mark out")
  tick(tab, "Tess Novak")
  not_back = tab.value("Back at")
  expect tab.attribute(css("[aria-label='Back at'] option:first-child"), "value") == not_back
  tab.type("Out from", "Q4 3:00")
  expect tab.texts(css("[aria-label='Back at'] option"))
    == ["Not in this game", "Q4 2:00", "Q4 1:00"]
  tab.type("Back at", "Q4 2:00")
  expect tab.value("Back at") == "38"
  tab.type("Out from", "Q4 2:00")
  expect tab.value("Back at") == not_back
  tab.click("Mark out and replan")
  expect card_heading(tab).ends_with("Tess Novak is out from Q4 2:00") and locks_on(tab).is_empty()
}

test "an earlier Back at doesn't shorten the Sit lock that she already has" {
  set_time_limit(120s)
  tab = open_tab("/")
  mark_out(tab, "Maya Reyes", "Q2 7:00", back_at: "Q4 10:00")
  tab.click("Done")
  mark_out(tab, "Maya Reyes", "Q2 7:00", back_at: "Q3 10:00")
  expect card_heading(tab) == "Harbor State vs. Northfield · Maya Reyes may return at Q4 10:00"
  tab.click("Done")
  expect locks_on(tab) == ["Maya Reyes must sit Q2 7:00–Q3 0:00"]
}
