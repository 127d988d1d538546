import test_tabs { BrowserTab, css, open_tab }
import ../rules/fixtures { lock }
import ../rules/game { example_game }
import ../rules/player { Player }
import ../testing/acting { mark_out, move_mark, replan_from, set_lock }
import ../testing/games { open_game }
import ../testing/reading { card_heading }

with test_tabs

test "the card lists each substitution, and who is then on the floor" {
  tab = open_tab("/")
  tab.click("Sub card")
  expect tab.count(css(".sub-card li")) == 18
  expect tab.texts(css(".sub-card .floor"))[..3]
    == ["3 11 24 32 50", "3 14 24 32 44", "1 14 21 35 44"]
  expect tab.texts(css(".sub-card time"))[..3] == ["Q1 10:00", "Q1 5:00", "Q1 3:00"]
  expect tab.texts(css(".sub-card li:nth-child(2) .swap b")) == ["#14 Lind", "#44 Mbeki"]
}

test "the card starts at the playhead, and can be copied" {
  tab = open_tab("/")
  tab.press_in("Tess Novak comes off at Q4 0:00", "left")
  tab.type("Game clock", "35")
  tab.click("Sub card")
  tab.click("Copy")
  expect tab.copied() == """
    Harbor State vs. Northfield
    Q4 5:00: No change (3 14 24 32 35)
    Q4 4:00: #11 Whitaker for #14 Lind, #50 Okafor for #35 Haddad (3 11 24 32 50)
    Q4 1:00: nobody for #32 Novak (3 11 24 50 ?)
    """

  tab.click("Whole game")
  expect tab.count(css(".sub-card li")) == 19
}

test "the bench can follow the card from its first line, which takes off the player who's out" {
  tab = open_tab("/")
  mark_out(tab, "Maya Reyes", "Q2 7:00")
  expect tab.texts(css(".sub-card li:first-child .swap"))
      .count(text => text.starts_with("New substitution #") and text.ends_with("for #3 Reyes"))
    == 1

  tab.click("Copy")
  lines = (tab.copied() else "").lines()[1..]
  expect lines.size == tab.count(css(".sub-card li")) and lines[0].starts_with("Q2 7:00: ")

  // These five play the minute before. A line names each substitute, and then who they replace.
  var floor: List<Text> = ["3", "11", "24", "32", "50"]
  for line in lines {
    named = line.words().list().filter_map(word => Text(try word.strip_prefix("#")))
    for pair in named.chunks(2) {
      floor[floor.find(pair[1]) else panic("they weren't on")] = pair[0]
    }

    shown = (line.cut('(').1 else "").replace(")", "").words().list().map(word => Text(word))
    expect shown.sorted() == floor.sorted() and not floor.has("3")
  }
}

test "the floor is listed by jersey number, whatever the chart's order" {
  var game = example_game()
  for (index, jersey) in [(0, "00"), (2, "10"), (4, "9"), (8, "0")] {
    game.plan.update_player(index, Player { ..game.plan.rows[index].player, jersey })
  }

  tab = open_game(game)
  tab.click("Sub card")
  expect tab.texts(css(".sub-card .floor"))[0] == "0 00 9 10 32"
}

// The open card has this heading, whether it's shown, copied or printed. This closes it.
fn expect_heading(tab: BrowserTab, heading: Str) {
  expect card_heading(tab) == heading
  tab.click("Copy")
  expect (tab.copied() else "").lines()[0] == heading
  tab.set_printing(true)
  expect tab.is_visible(heading)
  tab.set_printing(false)
  tab.press("escape")
}

const title = "Harbor State vs. Northfield"

test "the card doesn't say that a player sits if the plan sends her in before her lock ends" {
  tab = open_tab("/")
  set_lock(tab, ["Kit Mbeki"], "Sit", "Q1 10:00", "Q4 0:00")
  tab.click("Sub card")
  expect_heading(tab, "{title} · Kit Mbeki's Sit lock is broken at Q1 5:00")

  // It counts from the playhead, or from the mark.
  tab.type("Game clock", "15")
  tab.click("Sub card")
  expect_heading(tab, "{title} · Kit Mbeki's Sit lock is broken at Q2 5:00")
  tab.type("Game clock", "0")
  set_lock(tab, ["Kit Mbeki"], "No lock", "Q2 6:00", "Q4 0:00")
  move_mark(tab, 10)
  tab.click("Sub card")
  expect_heading(tab, "{title} · Kit Mbeki may return at Q2 6:00")
}

test "the card says that a starter's Sit lock is broken, until a replan keeps it" {
  set_time_limit(120s)
  tab = open_tab("/")
  set_lock(tab, ["Maya Reyes"], "Sit", "Q1 10:00", "Q2 0:00")
  tab.click("Sub card")
  expect_heading(tab, "{title} · Maya Reyes's Sit lock is broken at Q1 10:00")
  replan_from(tab, "Q1 10:00")
  expect_heading(tab, "{title} · Maya Reyes may return at Q3 10:00")
}

test "a lock that lasts until she's out is only in the heading if it's broken" {
  var game = example_game()
  lock(edit game.plan, [1, 9], :sit, 0, 7)
  for player in [1, 9] { game.plan.rule_out(player, 7) }
  tab = open_game(game)
  tab.click("Sub card")
  parts: List<Text> = [
    title,
    "Priya Nair is out from Q1 3:00",
    "Kit Mbeki is out from Q1 3:00",
    "Kit Mbeki's Sit lock is broken at Q1 5:00",
  ]

  expect_heading(tab, parts.join(" · "))
}

test "the card goes by all of her Sit lock, after a reload too, and only until that ends" {
  set_time_limit(120s)
  tab = open_tab("/")
  set_lock(tab, ["Maya Reyes"], "Sit", "Q3 10:00", "Q3 8:00")
  set_lock(tab, ["Kit Mbeki"], "Sit", "Q2 8:00", "Q4 0:00")
  mark_out(tab, "Maya Reyes", "Q2 7:00", back_at: "Q3 10:00")
  tab.reload()
  tab.click("Sub card")
  expect card_heading(tab)
    .ends_with("· Maya Reyes may return at Q3 8:00 · Kit Mbeki sits for the rest of the game")
  tab.click("Done")
  move_mark(tab, 22)
  tab.click("Sub card")
  expect card_heading(tab)
    == "Harbor State vs. Northfield · Kit Mbeki sits for the rest of the game"
}
