// Game time. A plan counts whole minutes up from the tip, while a scoreboard counts each period
// down, and this file translates between the two.

pub const game_minutes = 40
pub const halftime = 20

// One of the game's minutes. Minute 0 is the one that begins at the tip.
pub type Minute = Int where 0 <= it < game_minutes

// A point between minutes, from the tip at 0 to the final horn.
pub type Time = Int where 0 <= it <= game_minutes

pub data Span { start: Time, end: Time } where start < end

pub fn Span.minutes(self) -> Int { @end - @start }

pub fn Span.has(self, minute: Int) -> Bool { @start <= minute < @end }

// College men play halves, and college women play quarters.
pub table Periods | label: Str                | minutes: Int {
  halves          | "Two 20-minute halves"    | 20
  quarters        | "Four 10-minute quarters" | 10
}

pub fn Periods.spans(self) -> List<Span> {
  var spans = List<Span>()
  for start in 0..game_minutes by @minutes { spans.push(Span { start, end: start + @minutes }) }
  spans
}

// Names the period that a minute is in, as in "H1" or "Q3".
pub fn Periods.name_at(self, minute: Minute) -> Text {
  letter = if self == :halves { "H" } else { "Q" }
  "{letter}{minute / @minutes + 1}"
}

// How many minutes the scoreboard shows as this minute begins.
pub fn Periods.left_at(self, minute: Minute) -> Int { @minutes - minute % @minutes }

// What the scoreboard shows as play goes on from `time`, as in "H2 20:00".
pub fn Periods.start_text(self, time: Time) -> Text {
  if time == game_minutes { return @end_text(time) }
  "{@name_at(time)} {@left_at(time)}:00"
}

// What the scoreboard shows as play reaches `time`, as in "H1 0:00".
pub fn Periods.end_text(self, time: Time) -> Text {
  if time == 0 { return @start_text(time) }
  "{@name_at(time - 1)} {@left_at(time - 1) - 1}:00"
}

// The period is only named twice if the span runs into another.
pub fn Periods.span_text(self, span: Span) -> Text {
  last = span.end - 1
  if @name_at(span.start) == @name_at(last) {
    "{@start_text(span.start)}–{@left_at(last) - 1}:00"
  } else {
    "{@start_text(span.start)}–{@end_text(span.end)}"
  }
}
