// Where an answer in the menu leaves the focus.
import test_tabs { BrowserTab, css, open_tab, role }
import ../rules/game { Game }
import ../testing/controls { ControlKind, controls }
import ../testing/games { ragged_game, save_elsewhere }
import ../testing/reading { saved_game }

with test_tabs

fn choose_by_key(tab: BrowserTab, control: Str, name: Str) {
  tab.press_in(role(:button, control), "enter")
  tab.press_in(css("[role=menuitem]", showing: name), "enter")
}

test "filling a hole from the keyboard puts the focus on the stint that fills it" {
  tab = open_tab("/")
  choose_by_key(tab, "Kit Mbeki plays Q1 5:00–1:00", "Nobody")
  choose_by_key(tab, "Q1 5:00–1:00: 1 player short", "Jo Whitaker")
  expect tab.is_focused("Jo Whitaker plays Q1 10:00–Q2 6:00")
}

test "if a player is already on when the hole begins, the focus is on the stint that she extends" {
  tab = open_tab("/")
  choose_by_key(tab, "Kit Mbeki plays Q3 5:00–0:00", "Nobody")
  choose_by_key(tab, "Q3 5:00–0:00: 1 player short", "Tess Novak")
  expect tab.is_focused("Tess Novak plays Q2 3:00–Q3 0:00")
}

// The stint that has gained the first minute that differs, or the hole if nobody has.
fn first_change(before: Game, after: Game) -> Text {
  for minute in 0..40 {
    if before.plan.lineup(minute) == after.plan.lineup(minute) { continue }
    for player, row in after.plan.rows {
      if before.plan.rows[player].is_on[minute] { continue }
      stint = row.stints().first_where(span => span.has(minute)) else continue
      return "{row.player.name} plays {after.periods.span_text(stint)}"
    }

    hole = controls(after, :hole).first_where(((_, span)) => span.has(minute))
    return hole?.0 else panic("there's no hole")
  }

  panic("nothing changed")
}

// This opens the menu from every control of a game that has one.
test "after an answer in the menu, the focus is on what it put in the first minute that it changed" {
  set_time_limit(240s)
  answer = each("home", "end")
  before = ragged_game()
  tab = open_tab("/")
  for (control, _) in ControlKind.all.flat_map(kind => controls(before, kind)) {
    save_elsewhere(tab, before)
    tab.press_in(role(:button, control), "enter")
    tab.press(answer)

    // The item that opens the form for locks comes after the last answer.
    if answer == "end" and not control.ends_with("short") { tab.press("up") }
    tab.press("enter")
    after = saved_game(tab)
    expect tab.is_focused(role(:button, first_change(before, after)))
  }
}
