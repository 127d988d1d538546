import test_tabs { css, open_tab }
import ./rules/clock { Span }
import ./rules/fixtures { lock }
import ./rules/game { blank_game }
import ./rules/plan { Swap }
import ./rules/player { Player }
import ./rules/roles { Role }
import ./testing/acting { choose, mark_out }
import ./testing/games { open_game }
import ./testing/reading { broken_locks, menu_answers, played_until, totals }

with test_tabs

test "the README's walk-through runs as it's shown" {
  set_time_limit(120s)
  tab = open_tab("/")
  expect tab.texts(css(".attention b")) == ["Needs a shooter", "Cole goes 11 min without rest"]
  tab.click("Dani Brooks plays Q2 6:00–3:00")
  expect menu_answers(tab).has("Sam Lind: fits")
  expect menu_answers(tab).has("Jo Whitaker: too long without rest")
  choose(tab, "Sam Lind")
  expect tab.texts(css(".attention b")) == ["Cole goes 11 min without rest"]
  expect totals(tab) == "29 11 26 14 31 9 29 13 26 12"

  mark_out(tab, "Maya Reyes", "Q4 5:00")
  tab.click("Copy")
  expect tab.copied() == """
    Harbor State vs. Northfield · Maya Reyes is out from Q4 5:00
    Q4 5:00: #1 Nair for #3 Reyes (1 14 24 32 35)
    Q4 4:00: #50 Okafor for #35 Haddad, #11 Whitaker for #24 Cole (1 11 14 32 50)
    """

  expect tab.texts(css(".swap.new b")) == ["#1 Nair", "#11 Whitaker"]
  tab.click("Done")
  expect tab.is_visible(css(".all-clear")) and played_until(tab) == "Q4 5:00"
}

test "the page fits a phone, where an alert scrolls the chart to its minute" {
  tab = open_tab("/")
  tab.resize(360, 740)
  expect not tab.overflows_horizontally(css("html"))
  tab.click(css(".attention li:last-child button"))
  playhead = tab.bounding_box(css(".playhead"))
  expect 120.0 < playhead.x < 340.0
}

test "the busiest game there can be, with 15 players and 40 lineups, is listed in full and replanned" {
  set_time_limit(120s)
  var game = blank_game()
  game.needs = Role.all
  for index in 0..15 {
    game.plan.add_player(Player {
      jersey: "{index}",
      name: "P{index}",
      roles: Role.all,
      limit: 14,
      longest_run: 4,
    })
  }

  // The first three places go round 4, 5 and 3 players, so no lineup comes back within the game.
  for minute in 0..40 {
    for player in [minute % 4, 4 + minute % 5, 9 + minute % 3, 12, 13] {
      game.plan.swap_during(
        Swap { leaving: none, entering: player },
        Span { start: minute, end: minute + 1 },
      )
    }
  }

  // With locks, everyone has one in every minute, and five different players must play each.
  has_locks = each(false, true)
  for minute in 0..if has_locks { 40 } else { 0 } {
    for player in 0..15 {
      lock(
        edit game.plan,
        [player],
        if (player + minute) % 3 == 0 { :play } else { :sit },
        minute,
        minute + 1,
      )
    }
  }

  tab = open_game(game)
  expect tab.count(css("tbody tr")) == 40 and broken_locks(tab).is_empty() != has_locks
  tab.click("Replan")
  tab.click("Redraw the plan")
  tab.click("Done")
  expect tab.count(css(".total.over, .mark.hole")) == 0 and broken_locks(tab).is_empty()

  // Two players are over their limits by halftime, and so have stand-ins for all of a repeat.
  tab.click("Undo")
  tab.click("Replan")
  tab.click("Repeat the first half")
  tab.click("Done")
  expect tab.texts(css(".total.over b")) == ["20", "20"]
}

test "random use never breaks the page" {
  set_time_limit(180s)
  open_tab("/").run_random_steps(60)
}
