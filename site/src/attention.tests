import test_tabs { BrowserTab, css, open_tab }
import ./rules/fixtures { lock }
import ./rules/game { example_game }
import ./rules/player { Player }
import ./testing/acting { drag, hold, move_mark, set_lock, tick }
import ./testing/games { open_game, open_ragged_game }
import ./testing/reading { attention_list, broken_locks, locks_on, totals }

with test_tabs

test "the example's flaws are listed, with their reasons" {
  expect attention_list(open_tab("/")) == [
    "Needs a shooter Q2 6:00–3:00 · Reyes is needed as ball handler",
    "Cole goes 11 min without rest Q3 1:00–Q4 0:00 · should sit after 8",
  ]
}

test "holes and limits come first, and each alert leads to where its trouble starts" {
  tab = open_tab("/")
  drag(tab, "Ada Okafor", 0.1, 2.1)
  drag(tab, "Imani Cole", 12.0, 10.0)
  expect attention_list(tab)[..2]
    == ["1 player short Q1 10:00–8:00", "Cole is 1 min over the limit 33 planned, 32 allowed"]

  var times = List<Text>()
  for i in 1..=5 {
    tab.click(css(".attention li:nth-child({i}) button"))
    times.extend(tab.texts(css(".clock")))
  }

  expect times == ["Q1 10:00", "Q4 1:00", "Q2 6:00", "Q2 2:00", "Q4 3:00"]
}

test "a lineup that lacks two roles is listed with both" {
  tab = open_tab("/")
  tab.click("Edit Maya Reyes")
  for role in ["Ball handler", "Shooter"] { tick(tab, "{role}") }
  tab.click("Save")
  expect attention_list(tab).has("Needs a ball handler and a shooter Q2 6:00–3:00")
}

test "the all-clear shows once the last flaw is mended, and goes with the next one" {
  tab = open_tab("/")
  expect not tab.is_visible(css(".all-clear"))
  tab.click("Edit Dani Brooks")
  tick(tab, "Shooter")
  tab.click("Save")
  expect attention_list(tab).size == 1 and not tab.is_visible(css(".all-clear"))
  tab.click("Edit Imani Cole")
  tab.type("Longest run", "11")
  tab.click("Save")
  expect attention_list(tab).is_empty() and tab.is_visible(css(".all-clear"))
  tab.press_in("Tess Novak comes off at Q4 0:00", "left")
  expect attention_list(tab) == ["1 player short Q4 1:00–0:00"]
    and not tab.is_visible(css(".all-clear"))
}

test "the list goes by the game's own needs, and only blames a player who's in another role" {
  expect attention_list(open_ragged_game()) == [
    "2 players short H2 4:00–0:00",
    "Needs 2 shooters H1 10:00–0:00 · Ames is needed as ball handler",
    "Needs a ball handler and a shooter H2 10:00–4:00",
  ]
}

test "the list follows a drag before it's let go" {
  tab = open_tab("/")
  hold(tab, "Ada Okafor", 0.1, 2.1)
  expect attention_list(tab)[0] == "1 player short Q1 10:00–8:00"
}

test "a hand edit moves no lock, and one that it breaks is listed from the mark on" {
  tab = open_tab("/")
  set_lock(tab, ["Maya Reyes"], "Play", "Q1 10:00", "Q1 3:00")
  expect attention_list(tab).size == 2
  drag(tab, "Maya Reyes", 7.0, 5.0)
  expect totals(tab).starts_with("27 13 ")
    and locks_on(tab) == ["Maya Reyes must play Q1 10:00–3:00"]
  expect broken_locks(tab) == ["Reyes's Play lock is broken Q1 5:00–3:00"]
  move_mark(tab, 6)
  expect broken_locks(tab) == ["Reyes's Play lock is broken Q1 4:00–3:00"]
  move_mark(tab, 7)
  expect broken_locks(tab).is_empty()

  set_lock(tab, ["Maya Reyes"], "Sit", "Q1 6:00", "Q1 4:00")
  expect locks_on(tab) == [
    "Maya Reyes must play Q1 10:00–6:00",
    "Maya Reyes must play Q1 4:00–3:00",
    "Maya Reyes must sit Q1 6:00–4:00",
  ]

  move_mark(tab, 0)
  expect broken_locks(tab)
    == ["Reyes's Play lock is broken Q1 4:00–3:00", "Reyes's Sit lock is broken Q1 6:00–5:00"]
}

fn bottom_of(tab: BrowserTab, target: Str) -> F64 {
  box = tab.bounding_box(target)
  box.y + box.height
}

test "seven alerts are all shown whole, on any screen" {
  var game = example_game()
  lock(edit game.plan, [1, 3, 5, 7, 9], :play, 0, 2)
  tab = open_game(game)
  for width in [1440, 1100, 390] {
    tab.resize(width, 900)
    expect attention_list(tab).size == 7
    expect bottom_of(tab, css(".attention li:last-child"))
      <= bottom_of(tab, css(".attention ul")) + 1.0
  }
}

test "a list that's too long for its panel fills it, and doesn't stretch a tall chart's row" {
  var game = example_game()
  for index in 0..5 {
    game.plan.add_player(Player { ..game.plan.rows[0].player, jersey: "9{index}" })
  }

  for minute in 0..20 by 2 {
    lock(edit game.plan, [10, 11, 12], :play, minute, minute + 1)
  }

  tab = open_game(game)
  tab.resize(1440, 900)
  list_end = bottom_of(tab, css(".attention ul"))
  expect bottom_of(tab, css(".attention li:last-child")) > list_end

  // Below each is only its panel's padding.
  expect bottom_of(tab, css(".attention")) - list_end < 20.0
  expect bottom_of(tab, css(".rotation")) - bottom_of(tab, css(".rotation footer")) < 20.0
}
