import test_tabs { css, open_tab, role }
import ./rules/player { Player }

test "players who share a surname are told apart wherever they're named" with test_tabs {
  tab = open_tab("/")
  for (name, new_name) in [("Dani Brooks", "Dani Cole"), ("Priya Nair", "Priya Reyes, Jr.")] {
    tab.click("Edit {name}")
    tab.type("Name", new_name)
    tab.click("Save")
  }

  expect tab.texts(css(".attention li")) == [
    "Needs a shooter Q2 6:00–3:00 · #3 Reyes is needed as ball handler",
    "#24 Cole goes 11 min without rest Q3 1:00–Q4 0:00 · should sit after 8",
  ]

  tab.focus("Imani Cole comes off at Q1 3:00")
  expect tab.texts(css(".link-label")) == ["#21 Cole for #24 Cole · Q1 3:00"]
  tab.click(role(:tab, "Pairs"))
  expect tab.texts(css("thead th"))[1..7]
    == ["#3 Reyes", "#1 Reyes", "Whitaker", "Lind", "#24 Cole", "#21 Cole"]
  tab.click("Dani Cole plays Q2 6:00–3:00")
  expect tab.texts(css(".question b")) == ["Who takes over from #21 Cole?"]
}

const names: List<Text> = [
  "Jo Cole", "Al cole Jr.", "Cole", "Al Lee", "Jo Lee, III", "Jo Nair", "Jr.",
]

type Pick = Int where 0 <= it < 7
type Team = List<Pick> where it.size <= 15

test "no two players have the same short name" (team: Team) {
  var plan = Plan()
  for i, pick in team {
    plan.add_player(Player {
      jersey: "{i}",
      name: names[pick],
      roles: [],
      limit: 40,
      longest_run: 8,
    })
  }

  expect Set.of(List.filled_by(team.size, i => short_name(plan, i).lower_ascii())).size == team.size
}
