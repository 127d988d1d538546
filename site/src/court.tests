import test_tabs { BrowserTab, css, open_tab }

with test_tabs

test "the court shows who fills each role at the playhead" {
  tab = open_tab("/")
  expect tab.texts(css(".court b")) == ["Reyes", "Whitaker", "Cole", "Novak", "Okafor"]
  tab.type("Game clock", "15")
  expect tab.texts(css(".clock")) == ["Q2 5:00"]
  expect tab.texts(css(".court small"))
    == ["Ball handler", "Needs shooter", "Wing defender", "Rebounder", "Rim protector"]
  expect tab.texts(css(".court b")) == ["Reyes", "Brooks", "Cole", "Haddad", "Mbeki"]
}

test "an open place is shown in the role that it leaves unfilled" {
  tab = open_tab("/")
  tab.press_in("Maya Reyes goes in at Q1 10:00", "right")
  expect tab.texts(css(".court b"))[0] == "Open"
  expect tab.texts(css(".court small"))[0] == "Needs ball handler"
}
