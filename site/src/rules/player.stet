// A player, and the minutes that are planned for them.
import unicode
import ./clock { Minute, Span, Time, game_minutes, halftime }
import ./roles { Role }
import ./runs { is_whole, spans_of }

// A jersey's number is text, since 0 and 00 are different jerseys.
pub type Jersey = Text where 1 <= it.size <= 2 and it.bytes.all(c => c.is_digit())
pub type Limit = Int where 0 <= it <= game_minutes
pub type LongestRun = Int where 1 <= it <= halftime

pub data Player {
  jersey: Jersey,
  name: Text,
  roles: List<Role>,
  // The most minutes that they should play in the game.
  limit: Limit,
  // The most minutes that they should play without a rest.
  longest_run: LongestRun,
}

// What a player is called where there's little room. Leaving aside a final suffix, that's whatever
// comes before a comma, or else the last word.
pub fn Player.surname(self) -> Text {
  // Each comma counts as a word.
  spaced = @name.replace(",", " , ")
  var words = unicode.words(spaced)
  if words.last() is some(last) and is_suffix(last) {
    _ = words.pop()
    if words.last() == "," { _ = words.pop() }
  }

  if words.find(",") is some(comma) and comma > 0 { return words[..comma].join(" ") }
  words.last_where(word => word != ",") else @name
}

fn is_suffix(word: Str) -> Bool {
  (word.strip_suffix(".") else word).lower_ascii() is "jr" | "sr" | "ii" | "iii" | "iv"
}

// What the coach has already decided about a player's minute.
pub table Lock | label: Str {
  play         | "Play"
  sit          | "Sit"
}

// One row of the chart. `out_from` is the first minute that the player can't play.
pub data Row {
  player: Player,
  is_on: [Bool; game_minutes] = [false; game_minutes],
  out_from: Minute? = none,
  locks: [Lock?; game_minutes] = [none; game_minutes],
}

pub fn Row.is_available(self, minute: Int) -> Bool {
  claim result == (minute < game_minutes and if @out_from is some(from) { minute < from })

  minute < (@out_from else game_minutes)
}

// Whether a replan may put the player on the floor.
pub fn Row.may_play(self, minute: Minute) -> Bool {
  @is_available(minute) and @locks[minute] != :sit
}

// Whether a replan could send the player in: she's on the bench, may play, and has a minute left.
pub fn Row.is_free(self, minute: Minute) -> Bool {
  not @is_on[minute] and @may_play(minute) and @minutes() < @player.limit
}

// A minute that was played counts in every total, even if the player has since been marked out.
pub fn Row.minutes(self) -> Size {
  claim result == range_list(0, game_minutes).count(minute => @is_on[minute])

  @is_on.count(is_on => is_on)
}

pub fn Row.minutes_over(self) -> Int {
  claim result == if @minutes() > @player.limit { @minutes() - @player.limit } else { 0 }

  max(0, @minutes() - @player.limit)
}

pub fn Row.minutes_before(self, time: Time) -> Size {
  claim result == range_list(0, time).count(minute => @is_on[minute])

  @is_on[..time].count(is_on => is_on)
}

pub fn Row.minutes_with(self, other: Row) -> Size {
  claim result
    == range_list(0, game_minutes).count(minute => @is_on[minute] and other.is_on[minute])

  // A pair never has more minutes than either of its players.
  claim result <= min(@minutes(), other.minutes())

  var together = 0
  for minute in 0..game_minutes {
    if @is_on[minute] and other.is_on[minute] { together += 1 }
  }

  together
}

pub fn Row.stints(self) -> List<Span> {
  claim every minute in 0..game_minutes { @is_on[minute] == result.any(span => span.has(minute)) }
  claim every span in result { is_whole(span, @is_on) }
  claim result.sum(span => span.minutes()) == @minutes()

  spans_of(@is_on)
}

// The stretches that the player has now, and didn't have in an earlier plan.
pub fn Row.gained_since(self, earlier: Row) -> List<Span> {
  spans_of(List.filled_by(game_minutes, minute => @is_on[minute] and not earlier.is_on[minute]))
}

// The stretches on the bench in which the player could go in.
pub fn Row.rests(self) -> List<Span> {
  spans_of(List.filled_by(game_minutes, minute => @is_available(minute) and not @is_on[minute]))
}

pub fn Row.locked_spans(self, lock: Lock) -> List<Span> {
  claim every minute in 0..game_minutes {
    (@locks[minute] == lock) == result.any(span => span.has(minute))
  }

  spans_of(List.filled_by(game_minutes, minute => @locks[minute] == lock))
}

pub fn Row.breaks(self, lock: Lock, minute: Minute) -> Bool {
  claim result == match lock {
    :play => @locks[minute] == :play and not @is_on[minute]
    :sit => @locks[minute] == :sit and @is_on[minute]
  }

  @locks[minute] == lock and @is_on[minute] != (lock == :play)
}

// The stretches, from a minute on, in which the plan breaks this kind of lock.
pub fn Row.broken_spans(self, lock: Lock, from: Minute) -> List<Span> {
  claim every minute in 0..game_minutes {
    (minute >= from and @breaks(lock, minute)) == result.any(span => span.has(minute))
  }

  claim every span in result {
    span.start >= from and every minute in span.start..span.end { @breaks(lock, minute) }
  }

  spans_of(List.filled_by(game_minutes, minute => minute >= from and @breaks(lock, minute)))
}

// The player has a Play lock in this minute, and what's left of her limit at `from` is enough for
// it and for all of her later ones.
pub spec fn Row.can_pay_for(self, minute: Minute, from: Minute) -> Bool {
  @locks[minute] == :play
    and @minutes_before(from) + @locks[minute..].count(lock => lock == :play) <= @player.limit
}

// Takes away the rest of the player's game, but for the Play locks that she can pay for.
pub fn Row.cut_to_locks(self, from: Minute) -> Row {
  claim result.player == @player and result.out_from == @out_from and result.locks == @locks
  claim every minute in 0..game_minutes {
    result.is_on[minute] == if minute < from { @is_on[minute] } else { @can_pay_for(minute, from) }
  }

  claim result.minutes() <= @player.limit
    or every minute in from..game_minutes { not result.is_on[minute] }

  // A Play lock is only left out once she has no minutes left.
  claim every minute in from..game_minutes {
    if result.breaks(:play, minute) { result.minutes() >= @player.limit }
  }

  var row = self
  for minute in from..game_minutes { row.is_on[minute] = false }
  prove row.is_on[from..].count(is_on => is_on) == 0
  for minute in reverse from..game_minutes {
    invariant every other in 0..game_minutes {
      row.is_on[other]
        == if other < from { @is_on[other] } else { other >= minute and @can_pay_for(other, from) }
    }

    invariant row.minutes() == max(
      @minutes_before(from),
      min(@player.limit, @minutes_before(from) + @locks[minute..].count(lock => lock == :play)),
    )

    if @locks[minute] == :play and row.minutes() < @player.limit { row.is_on[minute] = true }
  }

  row
}

pub fn Row.has_locks(self) -> Bool { @locks.any(lock => lock is not none) }

pub fn Row.for_next_game(self) -> Row {
  var next = Row { player: @player }
  for minute, lock in @locks {
    if lock == :play { next.locks[minute] = lock }
  }

  next
}

// The player is on the floor from `first` to `last`, and halftime doesn't come in between.
spec fn Row.plays_through(self, first: Int, last: Int) -> Bool {
  not (first < halftime <= last) and every minute in first..=last { @is_on[minute] }
}

// How long the player has gone without a rest by the end of this minute. Halftime is a rest, but
// the short break between quarters isn't.
pub fn Row.run_at(self, minute: Minute) -> Int {
  claim result >= 0
  claim every start in 0..=minute { @plays_through(start, minute) == (minute - start < result) }
  claim result <= minute + 1

  last_break = if minute < halftime { 0 } else { halftime }
  var start = minute + 1
  while start > last_break and @is_on[start - 1] { start -= 1 }
  minute + 1 - start
}

pub fn Row.longest_run(self) -> Int {
  claim every minute in 0..game_minutes { @run_at(minute) <= result }
  claim any minute in 0..game_minutes { @run_at(minute) == result }

  List.filled_by(game_minutes, minute => @run_at(minute)).max() else 0
}

pub fn Row.is_tired(self, minute: Minute) -> Bool {
  // It's true just when they've played this minute and a whole run before it, all in one half.
  spec start = minute - @player.longest_run
  claim result
    == (start >= 0
      and not (start < halftime <= minute)
      and every played in start..=minute { @is_on[played] })

  @run_at(minute) > @player.longest_run
}

// The stretches that the player spends on the floor when they should have had a rest.
pub fn Row.tired_spans(self) -> List<Span> {
  claim every minute in 0..game_minutes {
    @is_tired(minute) == result.any(span => span.has(minute))
  }

  spans_of(List.filled_by(game_minutes, minute => @is_tired(minute)))
}

pub fn Row.tired_minutes(self) -> Int {
  claim result == range_list(0, game_minutes).count(minute => @is_tired(minute))

  @tired_spans().sum(span => span.minutes())
}
