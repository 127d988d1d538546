// What the menu does about the "played until" mark, and the minutes that have been played.
import random
import test_tabs { css, open_tab, role }
import ../rules/clock { Span }
import ../rules/fixtures { drawn_plan }
import ../rules/game { Game, example_game }
import ../testing/acting { choose, click_at, drag, move_mark, remove_player, set_lock }
import ../testing/controls { ControlKind, controls }
import ../testing/games { save_elsewhere }
import ../testing/reading {
  drawn, locks_on, menu_answers, menu_heading, saved_game, stints_of, totals,
}

with test_tabs

const warning = "This corrects the record of minutes that have been played."

test "a stint that's under way is handed over from the mark on, wherever it's clicked" {
  tab = open_tab("/")
  move_mark(tab, 26)
  if each(some(22.5), some(26.2), none) is some(time) {
    click_at(tab, "Maya Reyes", time)
  } else {
    tab.press_in("Maya Reyes plays Q3 10:00–3:00", "enter")
  }

  expect menu_heading(tab) == ["Who takes over from Reyes?", "Q3 4:00–3:00"]
  expect drawn(tab, css(".proposed")) == [(26, 27)] and menu_answers(tab).has("Priya Nair: fits")
  choose(tab, "Priya Nair")
  expect totals(tab) == "28 12 26 11 31 12 29 13 26 12"
  expect stints_of(tab, "Maya Reyes")[2] == (20, 26) and stints_of(tab, "Priya Nair")[2] == (26, 32)
}

test "a hole is filled from the mark on, and what's left of it is a correction of the record" {
  tab = open_tab("/")
  remove_player(tab, "Kit Mbeki")
  move_mark(tab, 26)
  tab.click("Q3 5:00–0:00: 1 player short")
  expect menu_heading(tab) == ["Who fills the hole?", "Q3 4:00–0:00"]
  choose(tab, "Ada Okafor")
  expect totals(tab) == "29 11 26 11 31 12 29 13 30"
  tab.click("Q3 5:00–4:00: 1 player short")
  expect menu_heading(tab) == ["Who fills the hole?", "Q3 5:00–4:00", warning]
  choose(tab, "Ada Okafor")
  expect totals(tab) == "29 11 26 11 31 12 29 13 31"
}

test "the costs and the locks of a stint that's under way go by the part from the mark on" {
  tab = open_tab("/")
  set_lock(tab, ["Priya Nair"], "Sit", "Q3 10:00", "Q3 4:00")
  move_mark(tab, 26)
  tab.click("Maya Reyes plays Q3 10:00–3:00")
  expect menu_answers(tab).has("Priya Nair: fits")
  choose(tab, "Lock or unlock")
  tab.click("Lock to play")
  expect locks_on(tab) == ["Maya Reyes must play Q3 4:00–3:00", "Priya Nair must sit Q3 10:00–4:00"]
}

test "a stint that's drawn across the mark keeps its minutes, and the menu warns of the record" {
  tab = open_tab("/")
  move_mark(tab, 26)
  drag(tab, "Noor Haddad", 23.5, 26.5)
  expect menu_heading(tab) == ["Who comes off for Haddad?", "Q3 7:00–3:00", warning]
  choose(tab, "Tess Novak")
  expect stints_of(tab, "Noor Haddad")[2] == (23, 32)
}

// This opens the menu from stints, rests and holes of drawn games, with the mark before, in and
// after them.
test "an answer changes only the minutes that the menu names, and played ones only if it says so" {
  set_time_limit(180s)
  kind = each(ControlKind.stint, ControlKind.rest, ControlKind.hole)
  tab = open_tab("/")
  var rng = random.new(1), answered = 0
  for seed in 0..30 {
    var game = Game { ..example_game(), plan: drawn_plan(u32(seed)) }
    found = controls(game, kind)
    if found.is_empty() { continue }
    (label, span) = found[rng.below(found.size)]
    mark = [span.start, span.start + 1, span.end - 1, span.end, rng.below(40)][seed % 5]
    game.played_until = min(mark, 39)
    save_elsewhere(tab, game)
    tab.press_in(role(:button, label), "enter")

    // A key in a rest proposes its first three minutes.
    offered = if kind == :rest {
      Span { start: span.start, end: min(span.start + 3, span.end) }
    } else if span.has(game.played_until) {
      Span { start: game.played_until, end: span.end }
    } else {
      span
    }

    expect tab.texts(css(".question span")) == [game.periods.span_text(offered)]
    is_warned = tab.has_text(role(:menu), "corrects the record")
    expect is_warned == (offered.start < game.played_until)

    choices = tab.count(css(".answer"))
    if choices == 0 {
      tab.press("escape")
      continue
    }

    tab.press_in(css(":nth-child({1 + rng.below(choices)} of [role=menuitem])"), "enter")
    after = saved_game(tab)
    changed =
      List.filled_by(40, it => it).filter(it => after.plan.lineup(it) != game.plan.lineup(it))
    expect not changed.is_empty() and changed.all(minute => offered.has(minute))
    expect is_warned or changed[0] >= game.played_until
    expect after.played_until == game.played_until
    answered += 1
  }

  expect answered >= 10
}
