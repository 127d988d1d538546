import ./fixtures { drawn_plan }
import ./lineups { holes }

test "the example has five on the floor throughout" {
  plan = example_game().plan
  expect holes(plan).is_empty()
  expect plan.rows.map(row => Int(row.minutes())) == [29, 11, 26, 11, 31, 12, 29, 13, 26, 12]
}

test "a saved game reads back the same" (seed: u32, title: Text, periods: Periods, needs: Needs) {
  game = Game { title, periods, needs, plan: drawn_plan(seed) }
  expect json.try_decode<Game>(json.encode(game)) == game
}

test "the next game has the same team, with no minutes and nobody out" (seed: u32) {
  game = Game { ..example_game(), plan: drawn_plan(seed) }
  rows = game.next_game().plan.rows
  expect rows.map(row => row.player) == game.plan.rows.map(row => row.player)
  expect rows.all(row => row.minutes() == 0 and row.out_from is none)
}
