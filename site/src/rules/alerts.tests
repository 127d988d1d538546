import ./fixtures { add, four_regulars, locked_plan }
import ./roles { Needs }

test "a lineup raises one alert, however many roles it lacks" {
  var plan = four_regulars()
  add(edit plan, [(0, 40)])
  needs = Role.all[..each(1..=5)]
  expect alerts(plan, needs, 0)
    == [Alert.shortage(Span { start: 0, end: 40 }, Shortage { missing: needs, tied_up: [] })]
}

test "the roles that a hole leaves unfilled aren't reported again" {
  expect alerts(four_regulars(), [:handler], 0)
    == [Alert.hole(Hole { span: Span { start: 0, end: 40 }, open_places: 1 })]
}

// The minutes in which a player is over their limit, or overdue for rest, found by playing the
// game.
fn bad_minutes(row: Row) -> (List<Int>, List<Int>) {
  var over = List<Int>(), tired = List<Int>(), played = 0, run = 0
  for minute, is_on in row.is_on {
    if minute == 20 or not is_on { run = 0 }
    if not is_on { continue }
    played += 1
    run += 1
    if played > row.player.limit { over.push(minute) }
    if run > row.player.longest_run { tired.push(minute) }
  }

  (over, tired)
}

test "an alert leads to its first bad minute, and lasts until its last" (
  seed: u32,
  needs: Needs,
  mark: Minute,
) {
  plan = locked_plan(seed)
  for alert in alerts(plan, needs, mark) {
    (first, last): (Int, Int) = match alert {
      :hole(hole) => (hole.span.start, hole.span.end - 1)
      :shortage(span, _) => (span.start, span.end - 1)
      :broken_lock(player, lock, span) => {
        // The alert has the whole of the stretch that's broken, from the mark on.
        expect span.start == mark or not plan.rows[player].breaks(lock, span.start - 1)
        expect span.end == 40 or not plan.rows[player].breaks(lock, span.end)
        (span.start, span.end - 1)
      }
      :over_limit(player) => {
        (over, _) = bad_minutes(plan.rows[player])
        (over[0], over[over.size - 1])
      }
      :tired(player, run) => {
        (_, tired) = bad_minutes(plan.rows[player])

        // The alert has the whole run, from one rest to the next.
        is_on = plan.rows[player].is_on
        expect run.start is 0 | 20 or not is_on[run.start - 1]
        expect run.end is 20 | 40 or not is_on[run.end]
        during = tired.filter(minute => run.has(minute))
        (during[0], during[during.size - 1])
      }
    }

    expect alert.minute(plan) == first
    for minute in 0..40 { expect alert.lasts_past(plan, minute) == (minute <= last) }
  }
}
