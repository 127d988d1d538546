import test_tabs { css, open_tab }
import ../testing/acting { choose_in_more }
import ../testing/reading { player_names, totals }

test "a player's minutes move with their row" with test_tabs {
  tab = open_tab("/")
  choose_in_more(tab, "Reorder players")
  tab.focus(css("dialog li:first-child button"))
  for key in ["space", "down", "down", "space"] { tab.press(key) }
  tab.click("Done")
  expect player_names(tab)[..3] == ["Priya Nair", "Jo Whitaker", "Maya Reyes"]
  expect totals(tab) == "11 26 29 11 31 12 29 13 26 12"
}
