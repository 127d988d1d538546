import test_tabs { css, open_tab, role }
import ../rules/fixtures { lock, saved_with_no_locks, saved_with_no_mark }
import ../rules/game { Game, example_game }
import ../testing/acting {
  choose_halves, choose_in_more, drop_file, open_file, open_files, remove_player, replace_game,
  set_lock,
}
import ../testing/games { edited_totals, example_totals, open_game }
import ../testing/reading { locks_on, played_until, saved_text, totals }

with test_tabs

const question = "Replace this game?"

test "a downloaded game opens in another browser" {
  home = open_tab("/")
  home.press_in("Maya Reyes comes off at Q1 3:00", "right")
  open_files(home)
  home.click("Download this game")
  file = home.downloads()[0]
  expect file.name == "Harbor State vs. Northfield.json"

  away = open_tab("/", browser: "away")
  open_file(away, file.body)
  expect totals(away) == edited_totals
}

test "a file that isn't a valid game is refused without asking" {
  game = json.encode(example_game())
  for text in [
    "hello",
    game.replace(`"jersey":"14"`, `"jersey":"3"`),
    game.replace(`"limit":32`, `"limit":41`),
    game.replace(`"is_on":[true`, `"out_from":0,"is_on":[true`),
    game.replace(`"played_until":0`, `"played_until":41`),
  ] {
    tab = open_tab("/")
    drop_file(tab, text.bytes)
    expect not tab.is_visible(question)
    expect tab.is_visible("That isn't a game from this planner, so nothing was changed.")
    expect totals(tab) == example_totals and played_until(tab) == "Q1 10:00"
    tab.close()
  }
}

test "a file with no mark opens with it at the last time that someone went out, or at the tip" {
  var game = example_game()
  game.plan.rule_out(0, 13)
  game.plan.rule_out(8, 38)
  tab = open_tab("/")
  open_file(tab, saved_with_no_mark(game).bytes)
  expect totals(tab) == "9 11 26 11 31 12 29 13 24 12" and played_until(tab) == "Q4 2:00"

  // From then on the mark is the game's own, and doesn't follow who is out.
  tab.click("Mark out")
  tab.click("Bring back Ada Okafor")
  tab.reload()
  expect played_until(tab) == "Q4 2:00"

  open_file(tab, saved_with_no_mark(example_game()).bytes)
  expect totals(tab) == example_totals and played_until(tab) == "Q1 10:00"
}

test "a game's file has its mark, and a new team starts at the tip" {
  tab = open_game(Game { ..example_game(), periods: :halves, played_until: 20 })
  open_files(tab)
  tab.click("Download this game")
  tab.click("Close")
  replace_game(tab, "New team")
  tab.click("Add player")
  tab.type("Name", "Jo Lee")
  tab.type("Number", "5")
  tab.click("Save")
  expect played_until(tab) == "H1 20:00"
  open_file(tab, tab.downloads()[0].body)
  expect played_until(tab) == "H2 20:00" and totals(tab) == example_totals
}

test "locks follow their player through edits to the team, a reload and a file" {
  tab = open_tab("/")
  set_lock(tab, ["Imani Cole"], "Play", "Q4 4:00", "Q4 0:00")
  set_lock(tab, ["Sam Lind"], "Sit", "Q1 5:00", "Q1 1:00")
  choose_in_more(tab, "Reorder players")
  tab.focus(css("dialog li:nth-child(5) button"))
  for key in ["space", "up", "up", "up", "up", "space"] { tab.press(key) }
  tab.click("Done")
  remove_player(tab, "Priya Nair")
  tab.click("Edit Sam Lind")
  tab.type("Number", "2")
  tab.click("Save")
  choose_halves(tab)
  tab.reload()
  expected: List<Text> = ["Imani Cole must play H2 4:00–0:00", "Sam Lind must sit H1 15:00–11:00"]
  expect locks_on(tab) == expected

  open_files(tab)
  tab.click("Download this game")
  tab.click("Close")
  replace_game(tab, "New team")
  expect locks_on(tab).is_empty()
  open_file(tab, tab.downloads()[0].body)
  expect locks_on(tab) == expected
}

test "a file from before locks opens with none, and one with six Play locks at once is refused" {
  tab = open_tab("/")
  set_lock(tab, ["Imani Cole"], "Play", "Q4 4:00", "Q4 0:00")
  var game = Game { ..example_game(), played_until: 17 }
  game.plan.remove_player(9)
  open_file(tab, saved_with_no_locks(game).bytes)
  expect totals(tab) == "29 11 26 11 31 12 29 13 26" and played_until(tab) == "Q2 3:00"
  expect locks_on(tab).is_empty()

  before = saved_text(tab)
  var six = example_game()
  lock(edit six.plan, [0, 1, 2, 3, 4], :play, 7, 8)
  lock(edit six.plan, [5], :sit, 7, 8)
  drop_file(tab, json.encode(six).replace(`"sit"`, `"play"`).bytes)
  expect tab.is_visible("That isn't a game from this planner, so nothing was changed.")
  expect saved_text(tab) == before and locks_on(tab).is_empty()
}

test "opening a file asks first, and says that every tab's game is replaced" {
  first = open_tab("/")
  open_files(first)
  first.click("Download this game")
  first.click("Close")
  first.press_in("Maya Reyes comes off at Q1 3:00", "right")

  second = open_tab("/")
  second.add_file("game.json", "application/json", first.downloads()[0].body)
  open_files(second)
  second.type(css("input[type=file]"), "game.json")
  expect totals(first) == edited_totals and second.is_visible(question)
  expect second.is_visible(
    "The file's game replaces this one in every tab. To keep a copy, cancel and download this game first."
  )

  if each(true, false) { second.click("Cancel") } else { second.press("escape") }
  expect totals(first) == edited_totals and totals(second) == edited_totals
  expect first.is_enabled("Undo") and second.is_enabled("Download this game")

  second.type(css("input[type=file]"), "game.json")
  second.click("Replace")
  expect totals(first) == example_totals and totals(second) == example_totals
  expect second.count(css("dialog")) == 0 and second.is_focused(role(:button, "More"))
  second.click("Undo")
  expect totals(first) == edited_totals and totals(second) == edited_totals
}

test "a good file isn't called unreadable for the sake of an earlier one" {
  tab = open_tab("/")
  drop_file(tab, "hello".bytes)
  expect tab.count(css("dialog .alert")) == 1
  tab.add_file("good.json", "application/json", json.encode(example_game()).bytes)
  tab.drop_files(css(".drop-zone"), ["good.json"])
  tab.click("Cancel")
  expect tab.count(css("dialog .alert")) == 0 and tab.is_disabled("Undo")
}
