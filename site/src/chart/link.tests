import test_tabs { css, open_tab }
import ../testing/acting { mark_out }

with test_tabs

test "an edge at the tip or the horn is labeled with its one player" {
  set_time_limit(120s)
  tab = open_tab("/")
  mark_out(tab, "Maya Reyes", "Q1 3:00")
  tab.click("Done")
  tab.focus("Maya Reyes goes in at Q1 10:00")
  expect tab.texts(css(".link-label")) == ["Reyes in · Q1 10:00"]
  tab.focus("Tess Novak comes off at Q4 0:00")
  expect tab.texts(css(".link-label")) == ["Novak off · Q4 0:00"]
}

test "the line is gone once the focus leaves its edge" {
  tab = open_tab("/")
  tab.focus("Maya Reyes comes off at Q1 3:00")
  expect tab.texts(css(".link-label")) == ["Nair for Reyes · Q1 3:00"]
  expect tab.count(css(".handle.linked")) == 2
  tab.focus("Setup")
  expect tab.count(css(".link-line, .handle.linked")) == 0
}
