import ./alerts { alerts }
import ./fixtures { drawn_plan, lock, locked, locked_plan, saved_with_no_locks, saved_with_no_mark }
import ./lineups { holes }

test "the example has five on the floor throughout" {
  plan = example_game().plan
  expect holes(plan).is_empty()
  expect plan.rows.map(row => Int(row.minutes())) == [29, 11, 26, 11, 31, 12, 29, 13, 26, 12]
}

test "a saved game reads back the same" (
  seed: u32,
  title: Text,
  periods: Periods,
  needs: Needs,
  played_until: Minute,
) {
  game = Game { title, periods, needs, plan: locked_plan(seed), played_until }
  expect json.try_decode<Game>(json.encode(game)) == game
}

test "a game saved with no mark is the same, with the mark where someone last went out" (
  seed: u32,
  from: Minute?,
) {
  var game = Game { ..example_game(), plan: drawn_plan(seed) }
  if from is some(minute) { game.plan.rule_out(0, minute) }
  played_until = game.plan.rows.filter_map(row => row.out_from).max() else 0
  expect json.try_decode<Game>(saved_with_no_mark(game)) == Game { ..game, played_until }
}

test "a game saved before there were locks is the same, with none" (
  seed: u32,
  played_until: Minute,
) {
  game = Game { ..example_game(), plan: drawn_plan(seed), played_until }
  expect json.try_decode<Game>(saved_with_no_locks(game)) == game
}

test "locks that the page would refuse aren't read" {
  var game = example_game()
  lock(edit game.plan, [0, 1, 2, 3, 4], :play, 39, 40)
  lock(edit game.plan, [5], :sit, 39, 40)
  text = json.encode(game)
  expect json.try_decode<Game>(text) == game
  for sit in [`"play"]`, `"sit"],"out_from":39`, `"rest"]`, `"sit",null]`] {
    expect json.try_decode<Game>(text.replace(`"sit"]`, sit)) is none
  }

  expect json.try_decode<Game>(text.replace(`"sit"]`, `null],"out_from":39`)) is not none
}

test "a mark is only read where a replan could start" {
  with_mark = saved_with_no_mark(example_game()).replace(`{"title"`, `{"played_until":MARK,"title"`)
  expect json.try_decode<Game>(with_mark.replace("MARK", "39"))?.played_until == 39
  for mark in ["-1", "40", "41", "20.5", `"20"`] {
    expect json.try_decode<Game>(with_mark.replace("MARK", mark)) is none
  }
}

test "the next game has the same team, with no minutes, nobody out and nothing played" (seed: u32) {
  game = Game { ..example_game(), plan: drawn_plan(seed), played_until: 25 }
  expect game.next_game().played_until == 0
  rows = game.next_game().plan.rows
  expect rows.map(row => row.player) == game.plan.rows.map(row => row.player)
  expect rows.all(row => row.minutes() == 0 and row.out_from is none)
}

test "the next game keeps the Play locks, and drops the Sit locks" (seed: u32) {
  game = Game { ..example_game(), plan: locked_plan(seed) }
  for i, row in game.next_game().plan.rows {
    expect locked(row, :play) == locked(game.plan.rows[i], :play) and locked(row, :sit).is_empty()
  }
}

// Whatever a file holds, a game that's read from it can be checked and saved again.
fn open_file(text: Str) -> Game? {
  game = try json.try_decode<Game>(text)
  _ = alerts(game.plan, game.needs, game.played_until)
  if json.try_decode<Game>(json.encode(game)) != game { panic("it wouldn't open a second time") }
  game
}

test "a file that was downloaded earlier still opens" {
  game = open_file("""
    \{"title":"At Lakeside","periods":"halves","needs":["handler","shooter"],"plan":[
    \{"player":\{"jersey":"00","name":"Jo Lee","roles":["shooter"],"limit":32,"longest_run":8},
      "is_on":[true,true,true,false,false,false,false,false,false,false,false,false,false,false,
      false,false,false,false,false,false,false,false,false,false,false,false,false,false,
      false,false,false,false,false,false,false,false,false,false,false,false],"out_from":3}]}
    """)
    else panic("it didn't open")

  expect game.title == "At Lakeside" and game.needs == [Role.handler, Role.shooter]
  row = game.plan.rows[0]
  expect row.player.jersey == "00" and row.player.limit == 32 and row.player.longest_run == 8
  expect row.minutes_before(3) == 3 and row.minutes() == 3 and row.out_from == 3
  expect game.played_until == 3 and row.locks.all(it => it is none)
}
