// Everything that the page saves about one game.
import json { Json }
import ./clock { Minute, Periods, Span }
import ./plan { Plan, Swap }
import ./player { Player }
import ./roles { Needs, Role }

pub data Game {
  title: Text,
  periods: Periods,
  needs: Needs,
  plan: Plan,
  // The mark: the minutes before this one have been played.
  played_until: Minute = 0,
}

// A game as it's saved. Earlier versions of the page saved no mark.
data SavedGame { title: Text, periods: Periods, needs: Needs, plan: Plan, played_until: Minute? }
pub SavedGame is Json

pub Game is StandIn {
  fn stand_in(self) -> SavedGame {
    SavedGame {
      title: @title,
      periods: @periods,
      needs: @needs,
      plan: @plan,
      played_until: @played_until,
    }
  }

  fn from_stand_in(take saved: SavedGame) -> Game? {
    // A game opens with the plan that was saved, whether or not it has a mark.
    claim result is some(game) and identical(game.plan, old saved.plan)
    claim if result is some(game) {
      game.played_until == (old saved.played_until else last_time_out(game.plan))
    }

    SavedGame { title, periods, needs, plan, played_until } = take saved
    Game { title, periods, needs, played_until: played_until else last_time_out(plan), plan }
  }
}

// The last time that someone went out, or else the tip.
fn last_time_out(plan: Plan) -> Minute {
  claim every row in plan.rows { result >= (row.out_from else 0) }
  claim result == 0 or any row in plan.rows { row.out_from == result }

  var latest: Minute = 0
  for row in plan.rows {
    if row.out_from is some(minute) and minute > latest { latest = minute }
  }

  latest
}

// The minute that the page takes the game to have reached, since it has no running clock.
pub fn Game.now(self, playhead: Minute) -> Minute {
  claim result >= @played_until and result >= playhead
  claim result == @played_until or result == playhead

  max(@played_until, playhead)
}

pub fn blank_game() -> Game {
  Game {
    title: "New game",
    periods: :halves,
    needs: [:handler, :shooter, :rebounder],
    plan: Plan(),
  }
}

// The same team, with its Play locks, everyone available and no minutes planned or played.
pub fn Game.next_game(self) -> Game {
  Game { ..self, title: "New game", plan: @plan.for_next_game(), played_until: 0 }
}

// A first visit shows this plan. It has two flaws on purpose, so that there's something to mend:
// Reyes is for a while both the only ball handler and the only shooter, and Cole ends the game
// tired.
pub fn example_game() -> Game {
  var plan = Plan()
  for (player, stints) in example_rows() {
    swap = Swap { leaving: none, entering: plan.rows.size }
    plan.add_player(player)
    for (start, end) in stints { plan.swap_during(swap, Span { start, end }) }
  }

  Game { title: "Harbor State vs. Northfield", periods: :quarters, needs: Role.all, plan }
}

fn example_rows() -> List<(Player, List<(Int, Int)>)> {
  [
    (
      player("3", "Maya Reyes", [:handler, :shooter], 32, 8),
      [(0, 7), (11, 18), (20, 27), (32, 40)],
    ),
    (player("1", "Priya Nair", [:handler], 24, 6), [(7, 11), (18, 20), (27, 32)]),
    (
      player("11", "Jo Whitaker", [:shooter, :stopper], 32, 8),
      [(0, 5), (9, 14), (17, 25), (30, 34), (36, 40)],
    ),
    (player("14", "Sam Lind", [:shooter, :handler], 24, 6), [(5, 9), (25, 30), (34, 36)]),
    (player("24", "Imani Cole", [:stopper, :rebounder], 32, 8), [(0, 7), (12, 25), (29, 40)]),
    (player("21", "Dani Brooks", [:stopper], 22, 6), [(7, 12), (14, 17), (25, 29)]),
    (
      player("32", "Tess Novak", [:rebounder, :shooter], 32, 8),
      [(0, 7), (10, 14), (17, 27), (32, 40)],
    ),
    (
      player("35", "Noor Haddad", [:rebounder, :protector], 22, 6),
      [(7, 10), (14, 17), (27, 32), (34, 36)],
    ),
    (
      player("50", "Ada Okafor", [:protector, :rebounder], 28, 6),
      [(0, 5), (9, 14), (17, 25), (30, 34), (36, 40)],
    ),
    (player("44", "Kit Mbeki", [:protector], 18, 5), [(5, 9), (14, 17), (25, 30)]),
  ]
}

fn player(jersey: Str, name: Str, roles: List<Role>, limit: Int, longest_run: Int) -> Player {
  Player { jersey, name, roles, limit, longest_run }
}
