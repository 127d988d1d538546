// Opens the menu from stints, rests and holes of drawn games, with the mark before, in and after
// them, and sees what an answer does to the minutes that have been played.
import random
import test_tabs { css, open_tab, role }
import ../rules/clock { Span }
import ../rules/fixtures { drawn_plan }
import ../rules/game { Game, example_game }
import ../testing/controls { ControlKind, controls }
import ../testing/games { save_elsewhere }
import ../testing/reading { saved_game }

with test_tabs

test "an answer changes only the minutes that the menu names, and played ones only if it says so" {
  set_time_limit(180s)
  kind = each(ControlKind.stint, ControlKind.rest, ControlKind.hole)
  tab = open_tab("/")
  var rng = random.new(1), answered = 0
  for seed in 0..30 {
    var game = Game { ..example_game(), plan: drawn_plan(u32(seed)) }
    found = controls(game, kind)
    if found.is_empty() { continue }
    (label, span) = found[rng.below(found.size)]
    mark = [span.start, span.start + 1, span.end - 1, span.end, rng.below(40)][seed % 5]
    game.played_until = min(mark, 39)
    save_elsewhere(tab, game)
    tab.press_in(role(:button, label), "enter")

    // A key in a rest proposes its first three minutes.
    offered = if kind == :rest {
      Span { start: span.start, end: min(span.start + 3, span.end) }
    } else if span.has(game.played_until) {
      Span { start: game.played_until, end: span.end }
    } else {
      span
    }

    expect tab.texts(css(".question span")) == [game.periods.span_text(offered)]
    is_warned = tab.has_text(role(:menu), "corrects the record")
    expect is_warned == (offered.start < game.played_until)

    choices = tab.count(css(".answer"))
    if choices == 0 {
      tab.press("escape")
      continue
    }

    tab.press_in(css(":nth-child({1 + rng.below(choices)} of [role=menuitem])"), "enter")
    after = saved_game(tab)
    changed =
      List.filled_by(40, it => it).filter(it => after.plan.lineup(it) != game.plan.lineup(it))
    expect not changed.is_empty() and changed.all(minute => offered.has(minute))
    expect is_warned or changed[0] >= game.played_until
    expect after.played_until == game.played_until
    answered += 1
  }

  expect answered >= 10
}
