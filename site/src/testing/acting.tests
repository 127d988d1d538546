// What the page's tests do to it, as a coach would.
import test_tabs { BrowserTab, css }
import ./reading { row_of }

// Moves the mark from the keyboard, in a game of quarters.
pub fn move_mark(tab: BrowserTab, minute: Int) {
  tab.press_in(css(".flag"), "home")
  for _ in 0..minute / 10 { tab.press("pageup") }
  for _ in 0..minute % 10 { tab.press("right") }
}

// Moves the pointer to a time on the clock, in a player's row.
pub fn point(tab: BrowserTab, name: Str, time: F64) {
  track = row_of(name, ".track")
  tab.point_at(track, tab.bounding_box(track).width * time / 40.0, 16.0)
}

// Drags along a player's row, and doesn't let go.
pub fn hold(tab: BrowserTab, name: Str, from: F64, to: F64) {
  point(tab, name, from)
  tab.pointer_down()
  point(tab, name, to)
}

pub fn drag(tab: BrowserTab, name: Str, from: F64, to: F64) {
  hold(tab, name, from, to)
  tab.pointer_up()
}

// `kind` is "Play", "Sit" or "No lock". The form stays open if it refuses.
pub fn set_lock(tab: BrowserTab, names: [Text], kind: Str, from: Str, until: Str) {
  tab.click("Locks")
  for name in names + [Text(kind)] { tab.click(css("input[aria-label='{name}']")) }
  tab.type("From", from)
  tab.type("Until", until)
  tab.click(css(".lock-form .primary"))
}

// This leaves the card open, if anything changes.
pub fn replan_from(tab: BrowserTab, from: Str) {
  tab.click("Replan")
  tab.type("Replan from", from)
  tab.click("Redraw the plan")
}

// With `back_at`, she only sits until then. This leaves the card open.
pub fn mark_out(tab: BrowserTab, name: Str, from: Str, back_at: Str? = none) {
  tab.click("Mark out")
  tab.click(css("input[aria-label='{name}']"))
  tab.type("Out from", from)
  if back_at is some(time) { tab.type("Back at", time) }
  tab.click("Mark out and replan")
}

pub fn open_files(tab: BrowserTab) {
  tab.click("More")
  tab.click("Save or open a file")
}

pub fn drop_file(tab: BrowserTab, body: [u8]) {
  tab.add_file("game.json", "application/json", body)
  open_files(tab)
  tab.drop_files(css(".drop-zone"), ["game.json"])
}

pub fn open_file(tab: BrowserTab, body: [u8]) {
  drop_file(tab, body)
  tab.click("Replace")
}
