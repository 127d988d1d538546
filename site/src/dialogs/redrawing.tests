import test_tabs { BrowserTab, css, open_tab }
import ../testing/acting { move_mark, open_redraw_form, submit_redraw_form }
import ../testing/games { example_totals }
import ../testing/reading { chart_until, played_until, totals }

with test_tabs

fn offered(tab: BrowserTab) -> List<Text> {
  tab.texts(css(".replan select[aria-label$=from] option"))
}

test "Replan and Mark out open at the mark or the playhead, start no earlier than the mark, and name it" {
  tab = open_tab("/")
  move_mark(tab, 17)
  expect totals(tab) == example_totals
  for (playhead, opened_at) in [("14", "17"), ("35", "35")] {
    tab.type("Game clock", playhead)
    for is_mark_out in [true, false] {
      field = open_redraw_form(tab, is_mark_out)
      expect tab.value(field) == opened_at
      expect offered(tab)[0] == "Q2 3:00" and offered(tab).size == 23
      expect tab.texts(css(".played-until b")) == ["The “Played until” mark is at Q2 3:00."]
      expect tab.has_text(css(".played-until"), "drag its flag")
      tab.click("Cancel")
    }
  }

  expect played_until(tab) == "Q2 3:00"
}

type Lapse = playhead_moved | reloaded | second_tab

test "either form moves the mark, and neither can get behind it, however the playhead is lost" {
  set_time_limit(120s)
  (lapse, is_mark_out) = (each(Lapse.playhead_moved, :reloaded, :second_tab), each(true, false))
  (first, second) = (open_tab("/"), open_tab("/"))
  past = chart_until(first, 20)
  first.type(open_redraw_form(first, is_mark_out), "Q3 10:00")
  submit_redraw_form(first)
  first.click("Done")
  if lapse == :playhead_moved { first.type("Game clock", "0") }
  if lapse == :reloaded { first.reload() }

  tab = if lapse == :second_tab { second } else { first }
  expect played_until(tab) == "Q3 10:00"
  field = open_redraw_form(tab, not is_mark_out)
  expect tab.value(field) == "20" and offered(tab)[0] == "Q3 10:00"
  submit_redraw_form(tab)
  expect chart_until(tab, 20) == past
}
