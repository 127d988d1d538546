// Cuts the game into the stretches in which something stays the same. Stints, lineups, holes and
// overlong runs are all found this way.
import ./clock { Span, game_minutes }

pub data Run<T> { span: Span, value: T }

// `values` has one item for each minute.
pub fn runs<T: Equal + Copy>(values: [T]) -> List<Run<T>> {
  require values.size == game_minutes

  // The runs cover the game from end to end, and each has the value of all its minutes.
  claim result.size > 0 and result[0].span.start == 0
  claim result[result.size - 1].span.end == game_minutes
  claim every i in 1..result.size { result[i - 1].span.end == result[i].span.start }
  claim every minute in 0..game_minutes {
    any run in result { run.span.has(minute) }
  }

  claim every run in result {
    every minute in run.span.start..run.span.end { values[minute] == run.value }
  }

  // No minute is counted twice, or left out.
  claim every minute in 0..game_minutes { result.count(run => run.span.has(minute)) == 1 }
  claim every value: T {
    result.filter(run => run.value == value).sum(run => run.span.minutes())
      == values.count(it => it == value)
  }

  // No run could be longer.
  claim every i in 1..result.size { result[i].value != result[i - 1].value }

  var found = List<Run<T>>(), start = 0
  for end in 1..game_minutes {
    invariant every minute in start..end { values[minute] == values[start] }
    invariant every minute in 0..game_minutes {
      found.count(run => run.span.has(minute)) == Int(minute < start)
    }

    invariant every value: T {
      found.filter(run => run.value == value).sum(run => run.span.minutes())
          + (if values[start] == value { end - start } else { 0 })
        == values[..end].count(it => it == value)
    }

    if values[end] != values[start] {
      found.push(Run { span: Span { start, end }, value: values[start] })
      start = end
    }
  }

  found.push(Run { span: Span { start, end: game_minutes }, value: values[start] })
  found
}

// The flag is true all through the span, and not just before or after it.
pub spec fn is_whole(span: Span, flags: [Bool]) -> Bool {
  (span.start == 0 or not flags[span.start - 1])
    and (span.end == game_minutes or not flags[span.end])
    and every minute in span.start..span.end { flags[minute] }
}

// The stretches in which `flags` is true.
pub fn spans_of(flags: [Bool]) -> List<Span> {
  require flags.size == game_minutes
  claim every minute in 0..game_minutes { flags[minute] == result.any(span => span.has(minute)) }
  claim result.sum(span => span.minutes()) == flags.count(flag => flag)
  claim every span in result { is_whole(span, flags) }

  found = runs(flags)
  prove found.filter(run => run.value == true).sum(run => run.span.minutes())
    == flags.count(it => it == true)
  found.filter(run => run.value).map(run => run.span)
}

test "stretches are found at both ends of the game" {
  flags = List.filled_by(game_minutes, minute => minute < 3 or minute == 7 or minute >= 38)
  expect spans_of(flags).map(span => (span.start, span.end)) == [(0, 3), (7, 8), (38, 40)]
  expect spans_of([false; game_minutes]).is_empty()
}
