import test_tabs { css, open_tab }
import ./testing/games { open_ragged_game }

with test_tabs

test "the court shows who fills each role at the playhead" {
  tab = open_tab("/")
  expect tab.texts(css(".court b")) == ["Reyes", "Whitaker", "Cole", "Novak", "Okafor"]
  tab.type("Game clock", "15")
  expect tab.texts(css(".clock")) == ["Q2 5:00"]
  expect tab.texts(css(".court small"))
    == ["Ball handler", "Needs shooter", "Wing defender", "Rebounder", "Rim protector"]
  expect tab.texts(css(".court b")) == ["Reyes", "Brooks", "Cole", "Haddad", "Mbeki"]
}

test "an open place is shown in the role that it leaves unfilled" {
  tab = open_tab("/")
  tab.press_in("Maya Reyes goes in at Q1 10:00", "right")
  expect tab.texts(css(".court b"))[0] == "Open"
  expect tab.texts(css(".court small"))[0] == "Needs ball handler"
}

test "a role that's needed twice is shown twice, with a different player in each" {
  tab = open_ragged_game()
  expect tab.texts(css(".court small")) == ["Ball handler", "Shooter", "Shooter"]
  expect tab.texts(css(".court li:has(small) b")).sorted() == ["Ames", "Bell", "Cruz"]
  expect tab.texts(css(".court b")).sorted() == ["Ames", "Bell", "Cruz", "Diaz", "Epps"]
  tab.type("Game clock", "37")
  expect tab.texts(css(".court small")).sorted()
    == ["Needs ball handler", "Needs shooter", "Shooter"]
  expect tab.texts(css(".court b")).sorted() == ["Bell", "Diaz", "Epps", "Open", "Open"]
}
