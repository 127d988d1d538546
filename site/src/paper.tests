import test_tabs { BrowserTab, css, open_tab, role }

with test_tabs

// An A4 sheet, less the browser's usual margins.
const sheet_width = 718

fn print(tab: BrowserTab) {
  tab.resize(sheet_width, 400)
  tab.set_printing(true)
}

fn right_edge(tab: BrowserTab, target: Str) -> F64 {
  tab.bounding_boxes(target).map(box => box.x + box.width).max() else panic("it isn't drawn")
}

test "a printout has the players' totals and the lineups' minutes" {
  tab = open_tab("/")
  print(tab)
  expect right_edge(tab, css(".chart .total")) <= F64(sheet_width)
  expect right_edge(tab, css("tbody td")) <= F64(sheet_width)
}

test "a printed card has no page behind it to take up blank sheets" {
  tab = open_tab("/")
  tab.click("Sub card")
  print(tab)
  card = tab.bounding_box(css(".sub-card"))
  expect tab.bounding_box(css("body")).height <= card.y + card.height
}
