// The games that the page's tests start from, and how they get into the browser's storage.
import json
import test_tabs { BrowserTab, open_tab }
import ../rules/clock { Span }
import ../rules/game { Game }
import ../rules/plan { Plan, Swap }
import ../rules/player { Player }
import ../rules/roles { Role }

// The page takes this for another tab's save, and hears of it at once.
pub fn save_elsewhere(tab: BrowserTab, game: Game) { tab.store(:unsent, "game", json.encode(game)) }

// Another tab has saved this game, and the browser hasn't told the page yet.
pub fn save_unheard(tab: BrowserTab, game: Game) {
  tab.store(:unsent, "game", json.encode(game), is_heard: false)
}

pub fn open_game(game: Game) -> BrowserTab {
  tab = open_tab("/")
  save_elsewhere(tab, game)
  tab.reload()
  tab
}

// Each player's minutes in the example.
pub const example_totals = "29 11 26 11 31 12 29 13 26 12"

// The same, after one press has kept Reyes on until Q1 2:00.
pub const edited_totals = "30 10 26 11 31 12 29 13 26 12"

// The same, with her on until Q1 1:00.
pub const moved_totals = "31 9 26 11 31 12 29 13 26 12"

pub const starters: List<Text> = [
  "Maya Reyes", "Jo Whitaker", "Imani Cole", "Tess Novak", "Ada Okafor",
]

// The ragged game has what the example lacks: needs of its own, a role that's needed twice,
// lineups that lack two roles, and a hole for two.
//
//   Minutes  On the floor               What's wrong
//   0–10     Ames Bell Cruz Diaz Epps
//   10–20    Ames Diaz Epps Ford Gray   no shooters, since Ames has to handle the ball
//   20–30    Ames Bell Cruz Diaz Epps
//   30–36    Bell Diaz Epps Ford Gray   no ball handler, and only one shooter
//   36–40    Bell Diaz Epps             two players short
const ragged_team: List<(Text, List<Role>, List<(Int, Int)>)> = [
  ("Ames", [:handler, :shooter], [(0, 30)]),
  ("Bell", [:shooter], [(0, 10), (20, 40)]),
  ("Cruz", [:shooter], [(0, 10), (20, 30)]),
  ("Diaz", [], [(0, 40)]),
  ("Epps", [], [(0, 40)]),
  ("Ford", [:rebounder], [(10, 20), (30, 36)]),
  ("Gray", [], [(10, 20), (30, 36)]),
]

pub fn ragged_game() -> Game {
  var plan = Plan()
  for index, (name, roles, stints) in ragged_team {
    plan.add_player(Player { jersey: "{index + 1}", name, roles, limit: 40, longest_run: 20 })
    for (start, end) in stints {
      plan.swap_during(Swap { leaving: none, entering: index }, Span { start, end })
    }
  }

  Game { title: "Ragged", periods: :halves, needs: [:handler, :shooter, :shooter], plan }
}

pub fn open_ragged_game() -> BrowserTab { open_game(ragged_game()) }
