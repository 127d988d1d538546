// The search goes by luck, and may leave a hole that a chain of swaps would close. This finds every
// such chain, as a search for augmenting paths does in a matching.
import ./clock { Minute, game_minutes }
import ./player { Row }
import ./roles { floor_size }

// Brings everyone within their limit, and then fills as many open places as can be filled. Nobody
// loses a minute that they have in `held`.
pub fn close_holes(edit rows: List<Row>, held: [Row], from: Minute) {
  for player, edit row in rows {
    for minute in reverse from..game_minutes {
      if row.minutes() > row.player.limit { row.is_on[minute] = held[player].is_on[minute] }
    }
  }

  for minute in from..game_minutes {
    while rows.count(row => row.is_on[minute]) < floor_size {
      var asked = List.filled(rows.size, false)
      if not add_someone(edit rows, held, minute, from, edit asked) { break }
    }
  }
}

// Adds a player to this minute. One who has no minutes left can still come, by giving another of
// their minutes to someone else.
fn add_someone(
  edit rows: List<Row>,
  held: [Row],
  minute: Minute,
  from: Minute,
  edit asked: List<Bool>,
) -> Bool {
  for player in 0..rows.size {
    if asked[player] or rows[player].is_on[minute] or not rows[player].may_play(minute) { continue }

    asked[player] = true
    has_minute = rows[player].minutes() < rows[player].player.limit
    if has_minute or give_up_a_minute(edit rows, held, player, from, edit asked) {
      rows[player].is_on[minute] = true
      return true
    }
  }

  false
}

fn give_up_a_minute(
  edit rows: List<Row>,
  held: [Row],
  player: Size,
  from: Minute,
  edit asked: List<Bool>,
) -> Bool {
  for minute in from..game_minutes {
    if held[player].is_on[minute] { continue }
    if rows[player].is_on[minute] and add_someone(edit rows, held, minute, from, edit asked) {
      rows[player].is_on[minute] = false
      return true
    }
  }

  false
}
