import test_tabs { css, open_tab }
import ../testing/reading { chart_until }

with test_tabs

test "Replan leaves the past alone, even where it's flawed, and mends only what's to come" {
  set_time_limit(120s)
  tab = open_tab("/")

  // Ahead of the missing shooter, there's now a hole at the tip as well.
  tab.press_in("Maya Reyes goes in at Q1 10:00", "right")
  past = chart_until(tab, 25)

  // The minute in the form is the one that counts, and not the playhead's.
  tab.type("Game clock", "3")
  tab.click("Replan")
  expect tab.value("Replan from") == "3"
  tab.type("Replan from", "Q3 5:00")
  tab.click("Redraw the plan")
  expect tab.texts(css(".sub-card time"))[0] == "Q3 5:00"
  tab.click("Done")
  expect chart_until(tab, 25) == past
  expect tab.texts(css(".attention b")) == ["1 player short", "Needs a shooter"]
}

test "a replan mends the example, and a second one finds nothing to do" {
  tab = open_tab("/")
  tab.click("Replan")
  tab.click("Redraw the plan")
  tab.click("Done")
  expect tab.is_visible(css(".all-clear"))
  tab.click("Replan")
  tab.click("Redraw the plan")
  expect tab.is_visible("Nothing better was found, so the plan is unchanged.")
}
