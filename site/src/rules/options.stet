// The ways to change who plays a span, each with what it would cost, so that the coach can choose.
import ./clock { Minute, Span, game_minutes }
import ./lineups { lineup_at }
import ./plan { Plan, PlayerIndex, Swap }
import ./player { Lock }
import ./roles { Role }

// The coach wants to take a player off, to put one on, or to fill a hole.
pub type Wish = off(PlayerIndex) | on(PlayerIndex) | fill

// A stint or a hole that runs across the mark is only offered from the mark on. A new stint has
// just the minutes that the coach picked for it.
pub fn span_to_offer(wish: Wish, span: Span, mark: Minute) -> Span {
  spec is_under_way = wish is not :on(_) and span.start < mark < span.end
  claim every minute in 0..game_minutes {
    result.has(minute) == (span.has(minute) and not (is_under_way and minute < mark))
  }

  if wish is :on(_) or not span.has(mark) { span } else { Span { start: mark, end: span.end } }
}

pub fn corrects_the_record(span: Span, mark: Minute) -> Bool {
  claim result == any played in 0..mark { span.has(played) }

  span.start < mark
}

// `minutes` is how much of the span the swap can be made for, and `first` is where that starts. The
// rest is how things would stand: the roles that those minutes would lack, the locks that they'd
// break, and the state of the player who goes in.
pub data Option {
  swap: Swap,
  minutes: Size,
  first: Minute,
  missing: List<Role>,
  broken_locks: List<(PlayerIndex, Lock)>,
  is_over_limit: Bool,
  is_tiring: Bool,
}

pub fn Option.drawbacks(self) -> Int {
  @missing.size
    + @broken_locks.size
    + [@is_over_limit, @is_tiring, @swap.entering is none].count(is_so => is_so)
}

// Those that cover the most of the span with the fewest drawbacks come first.
pub fn options(plan: Plan, needs: [Role], wish: Wish, span: Span) -> List<Option> {
  var others = List.filled_by(plan.rows.size, player => some(player))
  others.push(none)
  others
    .map(other => swap_for(wish, other))
    .filter(swap => swap.leaving != swap.entering)
    .filter_map(swap => weigh(plan, needs, swap, span))
    .sorted_by(
      it => (
        it.swap.entering is none,
        it.swap.leaving is not none,
        -Int(it.minutes),
        it.drawbacks(),
      )
    )
}

fn swap_for(wish: Wish, other: PlayerIndex?) -> Swap {
  match wish {
    :off(player) => Swap { leaving: player, entering: other }
    :on(player) => Swap { leaving: other, entering: player }
    :fill => Swap { leaving: none, entering: other }
  }
}

// Returns none if the swap can't be made in any minute of the span.
fn weigh(plan: Plan, needs: [Role], swap: Swap, span: Span) -> Option? {
  var after = copy plan, minutes = 0, missing = Set<Role>()
  var first: Minute? = none
  for minute in span.start..span.end {
    if not after.swap(swap, minute) { continue }
    minutes += 1
    first = first else minute
    for role in lineup_at(after, minute, needs).missing() { missing.add(role) }
  }

  entering = swap.entering
  Option {
    swap,
    minutes,
    first: try first,
    missing: Role.all.filter(role => missing.has(role)),
    broken_locks: [(swap.leaving, Lock.play), (swap.entering, Lock.sit)].filter_map(
      ((side, lock)) => {
        player = try side
        is_broken =
          after.rows[player].broken_spans(lock, 0) != plan.rows[player].broken_spans(lock, 0)
        if is_broken { (player, lock) } else { none }
      }
    ),
    is_over_limit: entering is some(player) and after.rows[player].minutes_over() > 0,
    is_tiring: entering is some(player)
      and after.rows[player].tired_minutes() > plan.rows[player].tired_minutes(),
  }
}
