import test_tabs { css, open_tab, role }
import ./rules/player { Player }
import ./testing/reading { attention_list }

test "players who share a surname are told apart wherever they're named" with test_tabs {
  tab = open_tab("/")
  for (name, new_name) in [("Dani Brooks", "Dani Cole"), ("Priya Nair", "Priya Reyes, Jr.")] {
    tab.click("Edit {name}")
    tab.type("Name", new_name)
    tab.click("Save")
  }

  expect attention_list(tab) == [
    "Needs a shooter Q2 6:00–3:00 · #3 Reyes is needed as ball handler",
    "#24 Cole goes 11 min without rest Q3 1:00–Q4 0:00 · should sit after 8",
  ]

  tab.focus("Imani Cole comes off at Q1 3:00")
  expect tab.texts(css(".link-label")) == ["#21 Cole for #24 Cole · Q1 3:00"]
  tab.click(role(:tab, "Pairs"))
  expect tab.texts(css("thead th"))[1..7]
    == ["#3 Reyes", "#1 Reyes", "Whitaker", "Lind", "#24 Cole", "#21 Cole"]
  tab.click("Dani Cole plays Q2 6:00–3:00")
  expect tab.texts(css(".question b")) == ["Who takes over from #21 Cole?"]
}

const names: List<Text> = [
  "Jo Cole", "Al cole Jr.", "Cole", "Al Lee", "Jo Lee, III", "Jo Nair", "Jr.",
]

type Pick = Int where 0 <= it < 7
type Team = List<Pick> where it.size <= 15

test "no two players have the same short name" (team: Team) {
  var plan = Plan()
  for i, pick in team {
    plan.add_player(Player {
      jersey: "{i}",
      name: names[pick],
      roles: [],
      limit: 40,
      longest_run: 8,
    })
  }

  expect Set.of(List.filled_by(team.size, i => short_name(plan, i).lower_ascii())).size == team.size
}

test "a surname is found past a suffix or before a comma, wherever it's shown" with test_tabs {
  tab = open_tab("/")
  for (name, new_name) in [
    ("Maya Reyes", "Marcus Reyes Sr"),
    ("Priya Nair", "Nair, Priya"),
    ("Jo Whitaker", "JOE WHITAKER JR."),
    ("Sam Lind", "Van Lith, Hailey"),
    ("Kit Mbeki", "Kit Mbeki, jr."),
  ] {
    tab.click("Edit {name}")
    tab.type("Name", new_name)
    tab.click("Save")
  }

  tab.click("Sub card")
  tab.click("Copy")
  lines = (tab.copied() else "").lines()
  expect lines[2]
    == "Q1 5:00: #14 Van Lith for #11 WHITAKER, #44 Mbeki for #50 Okafor (3 14 24 32 44)"
  expect lines[3].starts_with("Q1 3:00: ") and lines[3].contains("#1 Nair for #3 Reyes")
  expect tab.texts(css(".sub-card li:nth-child(2) .swap b")) == ["#14 Van Lith", "#44 Mbeki"]
  tab.click("Done")

  expect tab.texts(css(".court li > b")).sorted()
    == ["Cole", "Novak", "Okafor", "Reyes", "WHITAKER"]
  tab.click(role(:tab, "Pairs"))
  expect tab.texts(css("thead th"))[1..5] == ["Reyes", "Nair", "WHITAKER", "Van Lith"]
}
