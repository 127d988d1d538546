import test_tabs { BrowserTab, css, open_tab }
import ../testing/acting {
  mark_out, move_mark, open_redraw_form, replan_from, submit_redraw_form, tick,
}
import ../testing/games { example_totals, open_ragged_game }
import ../testing/reading {
  attention_list, card_heading, drawn, played_until, player_names, row_of, stints_of, totals,
}

with test_tabs

// Everyone's stints as they're drawn, cut off at a time.
fn chart_until(tab: BrowserTab, time: Int) -> List<List<(Int, Int)>> {
  player_names(tab).map(name => {
    stints_of(tab, name).filter(stint => stint.0 < time).map(stint => (stint.0, min(stint.1, time)))
  })
}

test "marking a player out redraws the rest of the game, and leaves the past alone" {
  set_time_limit(120s)
  tab = open_tab("/")
  past = chart_until(tab, 13)
  mark_out(tab, "Maya Reyes", "Q2 7:00")
  tab.click("Done")
  expect chart_until(tab, 13) == past
  expect stints_of(tab, "Maya Reyes") == [(0, 7), (11, 13)]
  expect drawn(tab, row_of("Maya Reyes", ".out")) == [(13, 40)]
  expect drawn(tab, css(".gained")).all(span => span.0 >= 13) and tab.count(css(".gained")) > 0
  expect tab.is_visible(css(".all-clear"))
  tab.click("Undo")
  expect totals(tab) == example_totals and tab.count(css(".gained, .out")) == 0
}

test "Replan leaves the past alone, even where it's flawed, and mends only what's to come" {
  set_time_limit(120s)
  tab = open_tab("/")

  // Ahead of the missing shooter, there's now a hole at the tip as well.
  tab.press_in("Maya Reyes goes in at Q1 10:00", "right")
  past = chart_until(tab, 25)

  // The minute in the form is the one that counts, and not the playhead's.
  tab.type("Game clock", "3")
  tab.click("Replan")
  expect tab.value("Replan from") == "3"
  tab.type("Replan from", "Q3 5:00")
  tab.click("Redraw the plan")
  expect tab.texts(css(".sub-card time"))[0] == "Q3 5:00"
  tab.click("Done")
  expect chart_until(tab, 25) == past
  expect tab.texts(css(".attention b")) == ["1 player short", "Needs a shooter"]
}

test "the card then starts at that moment, and says what's new" {
  tab = open_tab("/")
  mark_out(tab, "Ada Okafor", "Q4 2:00")
  expect card_heading(tab) == "Harbor State vs. Northfield · Ada Okafor is out from Q4 2:00"
  expect tab.texts(css(".sub-card time"))[0] == "Q4 2:00"
  expect tab.count(css(".swap", showing: "Okafor")) == 1
  expect tab.texts(css(".swap", showing: "Okafor"))
    .all(text => text.starts_with("New substitution #") and text.ends_with("for #50 Okafor"))
  expect tab.texts(css(".change")).has("50 Okafor −2")
}

test "when the bench runs out of minutes, holes are marked and no limit is broken" {
  set_time_limit(120s)
  tab = open_tab("/")
  for name in ["Maya Reyes", "Jo Whitaker", "Imani Cole"] {
    mark_out(tab, name, "Q1 10:00")
    if name == "Imani Cole" { expect tab.is_visible(css(".trouble")) }
    tab.click("Done")
  }

  // The other seven have 170 minutes between them, of the 200 that a game takes. The 30 open
  // places are spread out, so that the team is never down to three.
  expect totals(tab) == "0 24 0 24 0 22 32 22 28 18"
  expect drawn(tab, css(".mark.hole")).sum(span => span.1 - span.0) == 30
}

test "the form starts at the playhead, needs a player, and can be canceled" {
  tab = open_tab("/")
  tab.type("Game clock", "25")
  tab.click("Mark out")
  expect tab.value("Out from") == "25" and tab.is_disabled("Mark out and replan")
  tick(tab, "Sam Lind")
  tab.click("Cancel")
  expect tab.is_disabled("Undo")
}

test "a player who's out can't be dragged back in until they're brought back" {
  tab = open_tab("/")
  mark_out(tab, "Maya Reyes", "Q2 7:00")
  tab.click("Done")
  tab.press_in("Maya Reyes comes off at Q2 7:00", "right")
  expect stints_of(tab, "Maya Reyes")[1] == (11, 13)
  tab.click("Maya Reyes is out from Q2 7:00")
  expect tab.count(css("input[aria-label='Maya Reyes']")) == 0
  tab.click("Bring back Maya Reyes")
  tab.press_in("Maya Reyes comes off at Q2 7:00", "right")
  expect stints_of(tab, "Maya Reyes")[1] == (11, 14)
}

test "bringing one player back leaves the others out, and gives nobody any minutes" {
  set_time_limit(120s)
  tab = open_tab("/")
  for name in ["Maya Reyes", "Ada Okafor"] {
    mark_out(tab, name, "Q4 2:00")
    tab.click("Done")
  }

  before = totals(tab)
  tab.click("Mark out")
  tab.click("Bring back Ada Okafor")
  expect tab.count(css(".out")) == 1 and tab.count(row_of("Maya Reyes", ".out")) == 1
  expect totals(tab) == before
}

test "a replan mends the example, and a second one finds nothing to do" {
  tab = open_tab("/")
  tab.click("Replan")
  tab.click("Redraw the plan")
  tab.click("Done")
  expect tab.is_visible(css(".all-clear"))
  tab.click("Replan")
  tab.click("Redraw the plan")
  expect tab.is_visible("Nothing better was found, so the plan is unchanged.")
}

test "only what a replan changed is marked, and flaws in the past aren't held against it" {
  set_time_limit(120s)
  tab = open_tab("/")

  // Haddad's last stint is Q4 6:00–4:00. The missing shooter was in the second quarter.
  mark_out(tab, "Noor Haddad", "Q4 7:00")
  expect tab.count(css(".trouble")) == 0
  expect tab.count(css(".swap mark")) > 0
  tab.click("Whole game")
  expect tab.count(css(".sub-card li:nth-child(-n + 15) mark")) == 0
  tab.click("Done")
  expect tab.texts(css(".attention b")) == ["Needs a shooter"]
  expect tab.count(row_of("Noor Haddad", ".gained")) == 0
  expect drawn(tab, css(".gained")).any(span => span.0 <= 34 < span.1)
}

test "marking out goes by the game's own needs, and the card has each player's change" {
  tab = open_ragged_game()

  // Ames and Cruz are needed for the last ten minutes, and Ford's rebounding isn't.
  mark_out(tab, "Gray", "H2 20:00")
  expect tab.texts(css(".change")) == ["1 Ames +10", "3 Cruz +10", "6 Ford −6", "7 Gray −6"]
  expect tab.count(css(".trouble")) == 0
}

test "the card warns of even one problem that a replan couldn't mend" {
  tab = open_ragged_game()
  mark_out(tab, "Ames", "H2 1:00")
  expect tab.texts(css(".trouble"))
    == ["The rest of the game still has 1 problem. See “Needs attention”."]
}

test "after someone goes out, a replan spares what's been played, wherever the playhead is" {
  set_time_limit(120s)
  tab = open_tab("/")
  mark_out(tab, "Maya Reyes", "Q3 5:00")
  tab.click("Done")
  past = chart_until(tab, 25)

  // Either of these takes the playhead back into the first half.
  if each(true, false) { tab.reload() } else { tab.click(css(".attention li:first-child button")) }
  tab.click("Mark out")
  opened_at = tab.value("Out from")
  tab.click("Cancel")
  tab.click("Replan")
  tab.click("Redraw the plan")
  expect chart_until(tab, 25) == past
  expect opened_at == "25"
}

test "after a replan at halftime and a reload, a second replan spares the first half" {
  set_time_limit(120s)
  tab = open_tab("/")
  past = chart_until(tab, 20)
  replan_from(tab, "Q3 10:00")
  tab.reload()
  tab.click("Replan")
  tab.click("Redraw the plan")
  expect stints_of(tab, "Dani Brooks").has((14, 17))
  expect chart_until(tab, 20) == past
  expect attention_list(tab) == ["Needs a shooter Q2 6:00–3:00 · Reyes is needed as ball handler"]
}

fn offered(tab: BrowserTab) -> List<Text> {
  tab.texts(css(".replan select[aria-label$=from] option"))
}

type Lapse = playhead_moved | reloaded | second_tab

test "either form moves the mark, and neither can get behind it, however the playhead is lost" {
  set_time_limit(120s)
  (lapse, is_mark_out) = (each(Lapse.playhead_moved, :reloaded, :second_tab), each(true, false))
  (first, second) = (open_tab("/"), open_tab("/"))
  past = chart_until(first, 20)
  first.type(open_redraw_form(first, is_mark_out), "Q3 10:00")
  submit_redraw_form(first)
  first.click("Done")
  if lapse == :playhead_moved { first.type("Game clock", "0") }
  if lapse == :reloaded { first.reload() }

  tab = if lapse == :second_tab { second } else { first }
  expect played_until(tab) == "Q3 10:00"
  field = open_redraw_form(tab, not is_mark_out)
  expect tab.value(field) == "20" and offered(tab)[0] == "Q3 10:00"
  submit_redraw_form(tab)
  expect chart_until(tab, 20) == past
}

test "both forms open at the mark or the playhead, offer nothing before the mark, and say where it is" {
  tab = open_tab("/")
  move_mark(tab, 17)
  expect totals(tab) == example_totals
  for (playhead, opened_at) in [("14", "17"), ("35", "35")] {
    tab.type("Game clock", playhead)
    for is_mark_out in [true, false] {
      field = open_redraw_form(tab, is_mark_out)
      expect tab.value(field) == opened_at
      expect offered(tab)[0] == "Q2 3:00" and offered(tab).size == 23
      expect tab.texts(css(".played-until b")) == ["The “Played until” mark is at Q2 3:00."]
      expect tab.has_text(css(".played-until"), "drag its flag")
      tab.click("Cancel")
    }
  }

  expect played_until(tab) == "Q2 3:00"
}

test "bringing someone back leaves the mark, and one Undo takes back a mark-out and its mark" {
  set_time_limit(120s)
  tab = open_tab("/")
  mark_out(tab, "Maya Reyes", "Q3 5:00")
  tab.click("Done")
  expect played_until(tab) == "Q3 5:00"
  tab.click("Mark out")
  tab.click("Bring back Maya Reyes")
  expect played_until(tab) == "Q3 5:00"
  for _ in 0..2 { tab.click("Undo") }
  expect played_until(tab) == "Q1 10:00" and totals(tab) == example_totals
  expect tab.is_disabled("Undo")
}

test "a replan that finds nothing better still moves the mark, in every tab" {
  set_time_limit(120s)
  (tab, other) = (open_tab("/"), open_tab("/"))
  replan_from(tab, "Q1 10:00")
  tab.click("Done")
  expect tab.is_visible(css(".all-clear")) and played_until(tab) == "Q1 10:00"
  before = chart_until(tab, 40)
  replan_from(tab, "Q4 10:00")
  expect tab.is_visible("Nothing better was found, so the plan is unchanged.")
  expect chart_until(tab, 40) == before
  expect played_until(tab) == "Q4 10:00" and played_until(other) == "Q4 10:00"
  tab.click("Undo")
  expect played_until(tab) == "Q1 10:00" and chart_until(tab, 40) == before
}

test "the coach goes back before someone went out by moving the mark, and isn't warned" {
  set_time_limit(120s)
  tab = open_tab("/")
  mark_out(tab, "Ada Okafor", "Q4 2:00")
  tab.click("Done")
  move_mark(tab, 0)
  tab.type("Game clock", "0")
  tab.click("Replan")
  expect tab.value("Replan from") == "0" and tab.count(css(".replan .alert")) == 0
  tab.click("Redraw the plan")
  tab.click("Done")
  expect tab.is_visible(css(".all-clear"))
  expect drawn(tab, row_of("Ada Okafor", ".out")) == [(38, 40)]
}

test "when the browser can't save, a replan still goes by the changes and the mark on the page" {
  set_time_limit(120s)
  tab = open_tab("/")
  move_mark(tab, 1)
  tab.set_storage_full(true)
  move_mark(tab, 20)
  tab.press_in("Maya Reyes comes off at Q1 3:00", "right")
  past = chart_until(tab, 20)
  tab.click("Replan")
  tab.click("Redraw the plan")
  tab.click("Done")
  expect chart_until(tab, 20) == past and played_until(tab) == "Q3 10:00"
}
