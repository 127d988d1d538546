// What the page's tests read back: what it shows, and what it has saved. Nothing here acts on it.
import json
import test_tabs { BrowserTab, css }
import ../rules/game { Game }

pub fn player_names(tab: BrowserTab) -> List<Text> { tab.texts(css(".chart .name")) }

pub fn row_of(name: Str, inner: Str) -> Text { css("[role=group][aria-label='{name}'] {inner}") }

// The minutes that the matches cover, measured from how they're drawn.
pub fn drawn(tab: BrowserTab, target: Str) -> List<(Int, Int)> {
  if tab.count(target) == 0 { return [] }
  ruler = tab.bounding_box(css(".ruler"))
  tab.bounding_boxes(target).map(box => {
    (minutes_in(box.x - ruler.x, ruler.width), minutes_in(box.x + box.width - ruler.x, ruler.width))
  })
}

fn minutes_in(pixels: F64, game_width: F64) -> Int {
  (pixels * 40.0 / game_width).round().to_int() else panic("the ruler has no width")
}

pub fn stints_of(tab: BrowserTab, name: Str) -> List<(Int, Int)> {
  drawn(tab, row_of(name, ".stint"))
}

// Everyone's stints as they're drawn, cut off at a time.
pub fn chart_until(tab: BrowserTab, time: Int) -> List<List<(Int, Int)>> {
  player_names(tab).map(name => {
    stints_of(tab, name).filter(stint => stint.0 < time).map(stint => (stint.0, min(stint.1, time)))
  })
}

// Every lock on the chart, as a screen reader says it.
pub fn locks_on(tab: BrowserTab) -> List<Text> {
  player_names(tab).flat_map(name => {
    List.filled_by(tab.count(row_of(name, ".lock")), i => {
      tab.name_of(row_of(name, ":nth-child({i + 1} of .lock)"))
    })
  })
}

pub fn attention_list(tab: BrowserTab) -> List<Text> { tab.texts(css(".attention li")) }

pub fn broken_locks(tab: BrowserTab) -> List<Text> {
  attention_list(tab).filter(text => text.contains("lock is broken"))
}

// Each player's minutes, in the chart's order.
pub fn totals(tab: BrowserTab) -> Text { tab.texts(css(".chart .total b")).join(" ") }

// The time that the "played until" mark shows.
pub fn played_until(tab: BrowserTab) -> Text { tab.texts(css(".flag")).join(" ") }

pub fn playhead_time(tab: BrowserTab) -> Text { tab.texts(css(".clock")).join("") }

pub fn notices_saying(tab: BrowserTab, text: Str) -> Int { tab.count(css(".toast", showing: text)) }

// The heading of the card that's open.
pub fn card_heading(tab: BrowserTab) -> Text { tab.texts(css(".sub-card hgroup p")).join("") }

// The game as it's saved, or none if nothing is.
pub fn saved_text(tab: BrowserTab) -> Text? { tab.stored(:unsent, "game") }

pub fn saved_game(tab: BrowserTab) -> Game { json.decode<Game>(saved_text(tab) else "") }

// Each choice in the chart's menu, with its costs.
pub fn menu_answers(tab: BrowserTab) -> List<Text> {
  remarks = tab.texts(css(".answer small"))
  names = tab.texts(css(".answer b"))
  List.filled_by(names.size, i => "{names[i]}: {remarks[i]}")
}

// The menu's title, its minutes, and any warning.
pub fn menu_heading(tab: BrowserTab) -> List<Text> { tab.texts(css(".question > *")) }
