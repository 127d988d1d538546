// A second game for the page's tests, with what the example lacks: needs of its own, a role that's
// needed twice, lineups that lack two roles, and a hole for two.
//
//   Minutes  On the floor               What's wrong
//   0–10     Ames Bell Cruz Diaz Epps
//   10–20    Ames Diaz Epps Ford Gray   no shooters, since Ames has to handle the ball
//   20–30    Ames Bell Cruz Diaz Epps
//   30–36    Bell Diaz Epps Ford Gray   no ball handler, and only one shooter
//   36–40    Bell Diaz Epps             two players short
import test_tabs { BrowserTab }
import ./reading { open_game }
import ./rules/clock { Span }
import ./rules/game { Game }
import ./rules/plan { Plan, Swap }
import ./rules/player { Player }
import ./rules/roles { Role }

const team: List<(Text, List<Role>, List<(Int, Int)>)> = [
  ("Ames", [:handler, :shooter], [(0, 30)]),
  ("Bell", [:shooter], [(0, 10), (20, 40)]),
  ("Cruz", [:shooter], [(0, 10), (20, 30)]),
  ("Diaz", [], [(0, 40)]),
  ("Epps", [], [(0, 40)]),
  ("Ford", [:rebounder], [(10, 20), (30, 36)]),
  ("Gray", [], [(10, 20), (30, 36)]),
]

pub fn ragged_game() -> Game {
  var plan = Plan()
  for index, (name, roles, stints) in team {
    plan.add_player(Player { jersey: "{index + 1}", name, roles, limit: 40, longest_run: 20 })
    for (start, end) in stints {
      plan.swap_during(Swap { leaving: none, entering: index }, Span { start, end })
    }
  }

  Game { title: "Ragged", periods: :halves, needs: [:handler, :shooter, :shooter], plan }
}

pub fn open_ragged_game() -> BrowserTab { open_game(ragged_game()) }
