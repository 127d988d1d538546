import test_tabs { BrowserTab, css, open_tab, role }
import ./rules/fixtures { drawn_plan }
import ./rules/game { Game, example_game }
import ./rules/plan { max_players }
import ./rules/player { Player }
import ./testing/games { open_game }

with test_tabs

// An A4 sheet, less the browser's usual margins.
const sheet_width = 718

fn print(tab: BrowserTab) {
  tab.resize(sheet_width, 400)
  tab.set_printing(true)
}

fn right_edge(tab: BrowserTab, target: Str) -> F64 {
  tab.bounding_boxes(target).map(box => box.x + box.width).max() else panic("it isn't drawn")
}

test "a printout has the players' totals and the lineups' minutes" {
  tab = open_tab("/")
  print(tab)
  expect right_edge(tab, css(".chart .total")) <= F64(sheet_width)
  expect right_edge(tab, css("tbody td")) <= F64(sheet_width)
}

test "a printed card has no page behind it to take up blank sheets" {
  tab = open_tab("/")
  tab.click("Sub card")
  print(tab)
  card = tab.bounding_box(css(".sub-card"))
  expect tab.bounding_box(css("body")).height <= card.y + card.height
}

// A full team with long names, and a plan with many flaws.
fn crowded_game(seed: u32) -> Game {
  var plan = drawn_plan(seed)
  while plan.rows.size < max_players {
    jersey = "{plan.rows.size}"
    plan.add_player(Player {
      jersey,
      name: "Alexis Okonkwo-Smith",
      roles: [],
      limit: 9,
      longest_run: 9,
    })
  }

  Game { ..example_game(), plan }
}

test "nothing that scrolls on the screen is cut off on paper" {
  set_time_limit(120s)
  tab = open_game(crowded_game(each(1, 2, 3)))
  tab.click(role(:tab, each("Lineups", "Players", "Pairs")))
  print(tab)
  expect right_edge(tab, css(".chart .line > *, .attention li, th, td")) <= F64(sheet_width)
  expect not tab.overflows_horizontally(css(".panel, .scroller, div:has(> table)"))

  list = tab.bounding_box(css(".attention ul"))
  last = tab.bounding_box(css(".attention li:last-child"))
  expect last.y + last.height <= list.y + list.height + 1.0
}
