// Ways for the page's tests to open a game, and to read what it shows.
import json
import test_tabs { BrowserTab, css, open_tab }
import ./rules/game { Game }

pub fn open_game(game: Game) -> BrowserTab {
  tab = open_tab("/")
  tab.store(:unsent, "game", json.encode(game))
  tab.reload()
  tab
}

pub fn row_of(name: Str, inner: Str) -> Text { css("[role=group][aria-label='{name}'] {inner}") }

// The minutes that the matches cover, measured from how they're drawn.
pub fn drawn(tab: BrowserTab, target: Str) -> List<(Int, Int)> {
  if tab.count(target) == 0 { return [] }
  ruler = tab.bounding_box(css(".ruler"))
  tab.bounding_boxes(target).map(box => {
    (minutes_in(box.x - ruler.x, ruler.width), minutes_in(box.x + box.width - ruler.x, ruler.width))
  })
}

fn minutes_in(pixels: F64, game_width: F64) -> Int {
  (pixels * 40.0 / game_width).round().to_int() else panic("the ruler has no width")
}

pub fn stints_of(tab: BrowserTab, name: Str) -> List<(Int, Int)> {
  drawn(tab, row_of(name, ".stint"))
}

// Every lock on the chart, as a screen reader says it.
pub fn locks_on(tab: BrowserTab) -> List<Text> {
  tab.texts(css(".chart .name")).flat_map(name => {
    List.filled_by(tab.count(row_of(name, ".lock")), i => {
      tab.name_of(row_of(name, ":nth-child({i + 1} of .lock)"))
    })
  })
}

pub fn broken_locks(tab: BrowserTab) -> List<Text> {
  tab.texts(css(".attention li")).filter(text => text.contains("lock is broken"))
}

// Each player's minutes, in the chart's order.
pub fn totals(tab: BrowserTab) -> Text { tab.texts(css(".chart .total b")).join(" ") }

pub const example_totals = "29 11 26 11 31 12 29 13 26 12"

// The time that the "played until" mark shows.
pub fn played_until(tab: BrowserTab) -> Text { tab.texts(css(".flag")).join(" ") }

// Moves the mark from the keyboard, in a game of quarters.
pub fn move_mark(tab: BrowserTab, minute: Int) {
  tab.press_in(css(".flag"), "home")
  for _ in 0..minute / 10 { tab.press("pageup") }
  for _ in 0..minute % 10 { tab.press("right") }
}

// Moves the pointer to a time on the clock, in a player's row.
pub fn point(tab: BrowserTab, name: Str, time: F64) {
  track = row_of(name, ".track")
  tab.point_at(track, tab.bounding_box(track).width * time / 40.0, 16.0)
}

// Drags along a player's row, and doesn't let go.
pub fn hold(tab: BrowserTab, name: Str, from: F64, to: F64) {
  point(tab, name, from)
  tab.pointer_down()
  point(tab, name, to)
}

pub fn drag(tab: BrowserTab, name: Str, from: F64, to: F64) {
  hold(tab, name, from, to)
  tab.pointer_up()
}

// This leaves the card open.
pub fn mark_out(tab: BrowserTab, name: Str, from: Str) {
  tab.click("Mark out")
  tab.click(css("input[aria-label='{name}']"))
  tab.type("Out from", from)
  tab.click("Mark out and replan")
}

pub const starters: List<Text> = [
  "Maya Reyes", "Jo Whitaker", "Imani Cole", "Tess Novak", "Ada Okafor",
]

// `kind` is "Play", "Sit" or "No lock". The form stays open if it refuses.
pub fn set_lock(tab: BrowserTab, names: [Text], kind: Str, from: Str, until: Str) {
  tab.click("Locks")
  for name in names + [Text(kind)] { tab.click(css("input[aria-label='{name}']")) }
  tab.type("From", from)
  tab.type("Until", until)
  tab.click(css(".lock-form .primary"))
}

// This leaves the card open, if anything changes.
pub fn replan_from(tab: BrowserTab, from: Str) {
  tab.click("Replan")
  tab.type("Replan from", from)
  tab.click("Redraw the plan")
}
