// What the page's tests do to it, as a coach would.
import test_tabs { BrowserTab, css }
import ./reading { row_of }

pub fn press_times(tab: BrowserTab, key: Str, times: Int) {
  for _ in 0..times { tab.press(key) }
}

// Clicks a form's checkbox or radio button.
pub fn tick(tab: BrowserTab, label: Str) { tab.click(css("input[aria-label='{label}']")) }

// Picks from the menu that's open.
pub fn choose(tab: BrowserTab, name: Str) { tab.click(css("[role=menuitem]", showing: name)) }

pub fn remove_player(tab: BrowserTab, name: Str) {
  tab.click("Edit {name}")
  tab.click("Remove player")
}

pub fn choose_halves(tab: BrowserTab) {
  tab.click("Setup")
  tab.type("Periods", "Two 20-minute halves")
  tab.click("Save")
}

// Moves the mark from the keyboard, in a game of quarters.
pub fn move_mark(tab: BrowserTab, minute: Int) {
  tab.press_in(css(".flag"), "home")
  press_times(tab, "pageup", minute / 10)
  press_times(tab, "right", minute % 10)
}

// Moves the pointer to a time on the clock, in a player's row.
pub fn point(tab: BrowserTab, name: Str, time: F64) {
  track = row_of(name, ".track")
  tab.point_at(track, tab.bounding_box(track).width * time / 40.0, 16.0)
}

pub fn click_at(tab: BrowserTab, name: Str, time: F64) {
  point(tab, name, time)
  tab.pointer_down()
  tab.pointer_up()
}

// Drags along a player's row, and doesn't let go.
pub fn hold(tab: BrowserTab, name: Str, from: F64, to: F64) {
  point(tab, name, from)
  tab.pointer_down()
  point(tab, name, to)
}

pub fn drag(tab: BrowserTab, name: Str, from: F64, to: F64) {
  hold(tab, name, from, to)
  tab.pointer_up()
}

// `kind` is "Play", "Sit" or "No lock". The form stays open if it refuses.
pub fn set_lock(tab: BrowserTab, names: [Text], kind: Str, from: Str, until: Str) {
  tab.click("Locks")
  for name in names + [Text(kind)] { tick(tab, name) }
  tab.type("From", from)
  tab.type("Until", until)
  tab.click(css(".lock-form .primary"))
}

// This leaves the card open, if anything changes.
pub fn replan_from(tab: BrowserTab, from: Str) {
  tab.click("Replan")
  tab.type("Replan from", from)
  tab.click("Redraw the plan")
}

// With `back_at`, she only sits until then. This leaves the card open.
pub fn mark_out(tab: BrowserTab, name: Str, from: Str, back_at: Str? = none) {
  tab.click("Mark out")
  tick(tab, name)
  tab.type("Out from", from)
  if back_at is some(time) { tab.type("Back at", time) }
  tab.click("Mark out and replan")
}

pub fn choose_in_more(tab: BrowserTab, item: Str) {
  tab.click("More")
  tab.click(item)
}

// `item` is one of those in the ⋯ menu that start another game.
pub fn replace_game(tab: BrowserTab, item: Str) {
  choose_in_more(tab, item)
  tab.click("Replace")
}

pub fn open_files(tab: BrowserTab) { choose_in_more(tab, "Save or open a file") }

pub fn drop_file(tab: BrowserTab, body: [u8]) {
  tab.add_file("game.json", "application/json", body)
  open_files(tab)
  tab.drop_files(css(".drop-zone"), ["game.json"])
}

pub fn open_file(tab: BrowserTab, body: [u8]) {
  drop_file(tab, body)
  tab.click("Replace")
}

// Opens Mark out with Lind chosen, or else Replan, and returns the name of its field for the
// minute.
pub fn open_redraw_form(tab: BrowserTab, is_mark_out: Bool) -> Text {
  tab.click(if is_mark_out { "Mark out" } else { "Replan" })
  if is_mark_out { tick(tab, "Sam Lind") }
  if is_mark_out { "Out from" } else { "Replan from" }
}

pub fn submit_redraw_form(tab: BrowserTab) { tab.click(css(".replan .primary")) }
