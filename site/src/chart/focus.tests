// Opens the menu from every control of a game that has one, and sees where an answer leaves the
// focus.
import test_tabs { css, open_tab, role }
import ../rules/game { Game }
import ../testing/controls { ControlKind, controls }
import ../testing/games { ragged_game, save_elsewhere }
import ../testing/reading { saved_game }

with test_tabs

// The stint that has gained the first minute that differs, or the hole if nobody has.
fn first_change(before: Game, after: Game) -> Text {
  for minute in 0..40 {
    if before.plan.lineup(minute) == after.plan.lineup(minute) { continue }
    for player, row in after.plan.rows {
      if before.plan.rows[player].is_on[minute] { continue }
      stint = row.stints().first_where(span => span.has(minute)) else continue
      return "{row.player.name} plays {after.periods.span_text(stint)}"
    }

    hole = controls(after, :hole).first_where(((_, span)) => span.has(minute))
    return hole?.0 else panic("there's no hole")
  }

  panic("nothing changed")
}

test "after an answer in the menu, the focus is on what it put in the first minute that it changed" {
  set_time_limit(240s)
  answer = each("home", "end")
  before = ragged_game()
  tab = open_tab("/")
  for (control, _) in ControlKind.all.flat_map(kind => controls(before, kind)) {
    save_elsewhere(tab, before)
    tab.press_in(role(:button, control), "enter")
    tab.press(answer)

    // The item that opens the form for locks comes after the last answer.
    if answer == "end" and not control.ends_with("short") { tab.press("up") }
    tab.press("enter")
    after = saved_game(tab)
    expect tab.is_focused(role(:button, first_change(before, after)))
  }
}

test "the focus stays in the chart when a hole or a player that has it goes" {
  tab = open_tab("/")
  tab.press_in("Maya Reyes goes in at Q1 10:00", "right")
  tab.press_in("Q1 10:00–9:00: 1 player short", "ctrl+z")
  expect tab.count(css(".chart :focus")) == 1
  tab.press_in("Edit Kit Mbeki", "enter")
  tab.press_in("Remove player", "enter")
  expect tab.count(css(".chart :focus")) == 1
}
