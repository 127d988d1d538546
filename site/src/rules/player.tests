import ./fixtures { add }
import ./plan { Plan }

fn row_of(stints: [(Int, Int)], longest_run: LongestRun = 6) -> Row {
  var plan = Plan()
  add(edit plan, stints, longest_run: longest_run)
  plan.rows[0]
}

test "minutes are totaled for a player and for a pair" {
  row = row_of([(0, 6), (10, 14), (38, 40)])
  expect row.minutes() == 12
  expect row.minutes_before(11) == 7
  expect row.minutes_with(row_of([(4, 11), (39, 40)])) == 4
}

test "a player who's out keeps the minutes that she played, alone and in a pair" {
  (row, partner) = (Row { ..row_of([(0, 6), (10, 13)]), out_from: 13 }, row_of([(4, 20)]))
  expect row.minutes() == 9
  expect row.minutes_with(partner) == 5 and partner.minutes_with(row) == 5
}

test "only the minutes beyond the longest run are tired" {
  expect row_of([(0, 6), (7, 13)]).tired_spans().is_empty()
  expect row_of([(2, 11)]).tired_spans() == [Span { start: 8, end: 11 }]
}

test "halftime is a rest" {
  expect row_of([(14, 26)]).tired_spans().is_empty()
  expect row_of([(13, 28)]).tired_spans()
    == [Span { start: 19, end: 20 }, Span { start: 26, end: 28 }]
}

test "a player who's out isn't resting" {
  row = Row { ..row_of([(0, 6)]), out_from: 9 }
  expect row.rests() == [Span { start: 6, end: 9 }]
}

test "a suffix isn't taken for a surname" {
  player = row_of([]).player
  expect Player { ..player, name: "Marcus Lee Jr." }.surname() == "Lee"
  expect Player { ..player, name: "Marcus Lee, Jr." }.surname() == "Lee"
  expect Player { ..player, name: "Nene" }.surname() == "Nene"
}

// Some of these begin or end as a suffix does.
const given_names: List<Text> = ["", "Jo", "Mary Ann", "Ivy", "J. R."]
const surnames: List<Text> = ["Lee", "WHITAKER", "Okonkwo-Smith", "Núñez", "Ives", "Hawaii", "V"]
const suffixes: List<Text> = ["Jr", "Sr", "II", "III", "IV"]
const separators: List<Text> = [" ", ", ", ",", " , ", "\u{a0}"]

type Suffix { pick: u8, is_upper: [Bool; 3], has_period: Bool, separator: u8 }

fn one_of(texts: [Text], pick: u8) -> Text { texts[Int(pick) % texts.size] }

fn Suffix.written(self) -> Text {
  var text = one_of(separators, @separator)
  for i, letter in one_of(suffixes, @pick).bytes {
    alone = "{Char(letter)}"
    text.add(if @is_upper[i] { alone.upper_ascii() } else { alone.lower_ascii() })
  }

  if @has_period { "{text}." } else { text }
}

fn surname_of(name: Text) -> Text { Player { ..row_of([]).player, name }.surname() }

test "a name gives back the surname that it was made from, in either order and with any suffix" (
  given_pick: u8,
  surname_pick: u8,
  suffix: Suffix?,
) {
  (given, surname) = (one_of(given_names, given_pick), one_of(surnames, surname_pick))
  ending = suffix?.written() else ""
  expect surname_of("{given} {surname}{ending}") == surname
  expect surname_of("{surname}, {given}{ending}") == surname
  expect surname_of("Van {surname}, Jo{ending}") == "Van {surname}"
  expect surname_of("Jo Van {surname}{ending}") == surname
}

test "a suffix is kept if it's the whole name or isn't last, and a stray comma hides nothing" {
  for (name, surname) in [
    ("Jr.", "Jr."),
    ("iv", "iv"),
    ("Reyes Jr., Marcus", "Reyes Jr."),
    ("Iv Reyes", "Reyes"),
    (", Priya", "Priya"),
    (", Jr.", ", Jr."),
    (",", ","),
    ("", ""),
  ] {
    expect surname_of(name) == surname
  }
}
