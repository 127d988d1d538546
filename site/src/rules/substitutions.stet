// A plan only says who is on the floor. This file works out who goes in for whom, and moves a
// substitution as one thing, so that dragging one player's edge brings the other's along.
import ./clock { Minute, Span, Time, game_minutes }
import ./plan { Plan, PlayerIndex, Swap, has_same_team }
import ./player { Row }
import ./roles { floor_size }

pub data Substitution { time: Time, swap: Swap }

// Either end of a stint.
pub type Side = start | end
pub data Edge { player: PlayerIndex, side: Side, time: Time }

// Nobody is on the floor before the tip or after the horn.
fn is_playing(plan: Plan, player: PlayerIndex, minute: Int) -> Bool {
  0 <= minute < game_minutes and plan.rows[player].is_on[minute]
}

// Those who play the one minute and not the other.
fn only_in(plan: Plan, minute: Int, other: Int) -> List<PlayerIndex> {
  claim every player in result { player < plan.rows.size }
  claim every player in 0..plan.rows.size {
    result.has(player) == (is_playing(plan, player, minute) and not is_playing(plan, player, other))
  }

  claim every player: PlayerIndex { result.count(it => it == player) <= 1 }
  claim if 0 <= minute < game_minutes and 0 <= other < game_minutes {
    result.size == plan.rows.count(row => row.is_on[minute] and not row.is_on[other])
  }

  var players = List<PlayerIndex>()
  for player in 0..plan.rows.size {
    if is_playing(plan, player, minute) and not is_playing(plan, player, other) {
      players.push(player)
    }
  }

  players
}

// Sharing a first role counts for more than sharing any other.
fn likeness(plan: Plan, a: PlayerIndex, b: PlayerIndex) -> Int {
  (ours, theirs) = (plan.rows[a].player.roles, plan.rows[b].player.roles)
  ours.count(role => theirs.has(role)) + if ours.first() == theirs.first() { 1 } else { 0 }
}

// Returns the positions, in their lists, of the two players who are most alike.
fn closest_pair(plan: Plan, leaving: [PlayerIndex], entering: [PlayerIndex]) -> (Size, Size) {
  var best: (Size, Size) = (0, 0)
  for i, a in leaving {
    for j, b in entering {
      if likeness(plan, a, b) > likeness(plan, leaving[best.0], entering[best.1]) { best = (i, j) }
    }
  }

  best
}

// Reorders both lists, so that the players at each position are alike.
fn put_like_with_like(
  plan: Plan,
  edit leaving: List<PlayerIndex>,
  edit entering: List<PlayerIndex>,
) {
  claim is_permutation(leaving, old leaving) and is_permutation(entering, old entering)

  for next in 0..min(leaving.size, entering.size) {
    (i, j) = closest_pair(plan, leaving[next..], entering[next..])
    leaving.swap(next, next + i)
    entering.swap(next, next + j)
  }
}

fn side_by_side(leaving: [PlayerIndex], entering: [PlayerIndex]) -> List<Swap> {
  claim every player: PlayerIndex {
    result.any(swap => swap.leaving == some(player)) == leaving.has(player)
      and result.any(swap => swap.entering == some(player)) == entering.has(player)
  }

  claim every player: PlayerIndex {
    result.count(swap => swap.leaving == some(player)) == leaving.count(it => it == player)
      and result.count(swap => swap.entering == some(player)) == entering.count(it => it == player)
  }

  claim every swap in result {
    (swap.leaving is not none or leaving.size < entering.size)
      and (swap.entering is not none or entering.size < leaving.size)
  }

  count = max(leaving.size, entering.size)
  List.filled_by(count, i => Swap { leaving: leaving.get(i), entering: entering.get(i) })
}

// The swaps that are made at `time`. When several are made at once, like is paired with like.
pub fn swaps_at(plan: Plan, time: Time) -> List<Swap> {
  // The swaps name everyone who leaves or enters the game then, and nobody else who's on the team.
  claim every player in 0..plan.rows.size {
    spec before = is_playing(plan, player, time - 1)
    spec after = is_playing(plan, player, time)
    result.any(swap => swap.leaving == some(player)) == (before and not after)
      and result.any(swap => swap.entering == some(player)) == (after and not before)
  }

  claim every player: PlayerIndex {
    result.count(swap => swap.leaving == some(player)) <= Int(player < plan.rows.size)
      and result.count(swap => swap.entering == some(player)) <= Int(player < plan.rows.size)
  }

  // Nobody goes without a substitute unless the number on the floor changes.
  claim if 0 < time < game_minutes {
    every swap in result {
      (swap.leaving is not none or plan.head_count(time - 1) < plan.head_count(time))
        and (swap.entering is not none or plan.head_count(time - 1) > plan.head_count(time))
    }
  }

  var leaving = only_in(plan, time - 1, time), entering = only_in(plan, time, time - 1)
  prove if 0 < time < game_minutes {
    plan.head_count(time - 1) - leaving.size == plan.head_count(time) - entering.size
  }

  put_like_with_like(plan, edit leaving, edit entering)
  side_by_side(leaving, entering)
}

spec fn has_edge(plan: Plan, edge: Edge) -> Bool {
  is_playing(plan, edge.player, edge.time) == (edge.side == :start)
    and is_playing(plan, edge.player, edge.time - 1) == (edge.side == :end)
}

// The substitution that an edge belongs to, or none if the plan has no such edge.
pub fn substitution_at(plan: Plan, edge: Edge) -> Substitution? {
  claim if edge.player < plan.rows.size { (result is not none) == has_edge(plan, edge) }
  claim if result is some(found) {
    found.time == edge.time
      and (if edge.side == :start { found.swap.entering } else { found.swap.leaving })
        == some(edge.player)
      and swaps_at(plan, edge.time).has(found.swap)
  }

  swap =
    try swaps_at(plan, edge.time).first_where(swap => player_on(swap, edge.side) == edge.player)
  Substitution { time: edge.time, swap }
}

// Whether the plan still has both edges of a substitution, even if it would now pair them
// otherwise.
pub fn has_both_edges(plan: Plan, substitution: Substitution) -> Bool {
  (time, swap) = (substitution.time, substitution.swap)
  only_in(plan, time - 1, time).has(swap.leaving else return false)
    and only_in(plan, time, time - 1).has(swap.entering else return false)
}

pub fn Substitution.has(self, edge: Edge) -> Bool {
  @time == edge.time and player_on(@swap, edge.side) == edge.player
}

// The player whose stint has this side at the swap.
fn player_on(swap: Swap, side: Side) -> PlayerIndex? {
  if side == :start { swap.entering } else { swap.leaving }
}

// Moves a substitution toward `target`, and returns how far it got. It stops where either player's
// stint or rest runs out, or where one of them is out of the game.
pub fn move(edit plan: Plan, substitution: Substitution, target: Time) -> ignorable Time {
  spec swap = substitution.swap

  // The other player's edge moves too, so no hole opens or closes.
  claim if swap.leaving is not none and swap.entering is not none {
    every minute in 0..game_minutes { plan.head_count(minute) == (old plan).head_count(minute) }
  }

  // Both players' edges end up at the time that's returned, and their other minutes are as they
  // were.
  claim every minute in 0..game_minutes {
    spec is_passed = substitution.time <= minute < result or result <= minute < substitution.time
    every player in 0..plan.rows.size {
      spec is_involved = swap.leaving == some(player) or swap.entering == some(player)
      plan.rows[player].is_on[minute]
        == if is_passed and is_involved {
          (swap.leaving == some(player)) == (minute < result)
        } else {
          old plan.rows[player].is_on[minute]
        }
    }
  }

  // In each minute that it passes, the two players really do change places.
  claim every minute in min(substitution.time, result)..max(substitution.time, result) {
    every player in 0..plan.rows.size {
      if swap.involves(player) {
        plan.rows[player].is_on[minute] != old plan.rows[player].is_on[minute]
      }
    }
  }

  // It only stops short if it can't go another minute.
  claim min(substitution.time, target) <= result <= max(substitution.time, target)
  claim if result < target { not plan.can_swap(swap.reversed(), result) }
  claim if result > target { not plan.can_swap(swap, result - 1) }

  // Nobody else's minutes change.
  claim has_same_team(old plan, plan)
  claim every player in 0..plan.rows.size {
    if swap.leaving != some(player) and swap.entering != some(player) {
      identical(plan.rows[player], old plan.rows[player])
    }
  }

  var time = substitution.time
  while time < target and plan.swap(substitution.swap.reversed(), time) { time += 1 }
  while time > target and plan.swap(substitution.swap, time - 1) { time -= 1 }
  time
}

// Moves a substitution by up to `minutes`, and returns it as it then is.
pub fn move_by(edit plan: Plan, substitution: Substitution, minutes: Int) -> Substitution {
  target: Time = (substitution.time + minutes).clamp(0, game_minutes)
  Substitution { ..substitution, time: move(edit plan, substitution, target) }
}

// If the player had all the minutes from `start` to `end`, those have moved by `distance`, and the
// rest of their row is as it was.
spec fn has_slid(before: Row, after: Row, start: Time, end: Time, distance: Int) -> Bool {
  if every minute in start..end { before.is_on[minute] } {
    every minute in 0..game_minutes {
      after.is_on[minute]
        == (start <= minute - distance < end
          or (before.is_on[minute] and not (start <= minute < end)))
    }
  }
}

// Slides a whole stint by up to `minutes`, by moving the substitutions at both of its ends. It
// keeps its length, so it goes only as far as both of them can, and it stops short of opening a
// hole. Returns where it ends up.
pub fn slide(edit plan: Plan, player: PlayerIndex, stint: Span, minutes: Int) -> ignorable Span {
  spec going_in = substitution_at(old plan, Edge { player, side: :start, time: stint.start })
  spec coming_off = substitution_at(old plan, Edge { player, side: :end, time: stint.end })

  // Wherever there were five on the floor, there still are.
  claim every minute in 0..game_minutes {
    if (old plan).head_count(minute) == 5 { plan.head_count(minute) == 5 }
  }

  // Only the player and their substitutes at the two ends are affected.
  claim has_same_team(old plan, plan)
  claim every other in 0..plan.rows.size {
    if other != player
        and going_in?.swap.leaving != some(other)
        and coming_off?.swap.entering != some(other) {
      identical(plan.rows[other], old plan.rows[other])
    }
  }

  // The stint keeps its length, goes no further than it's dragged, and ends up where it's said to.
  claim result.minutes() == stint.minutes()
  claim min(0, minutes) <= result.start - stint.start <= max(0, minutes)
  claim if player < plan.rows.size {
    has_slid(
      old plan.rows[player],
      plan.rows[player],
      stint.start,
      stint.end,
      result.start - stint.start,
    )
  }

  start = substitution_at(plan, Edge { player, side: :start, time: stint.start }) else return stint
  end = substitution_at(plan, Edge { player, side: :end, time: stint.end }) else return stint

  var distance: Int = minutes.clamp(-stint.start, game_minutes - stint.end)
  while distance != 0 {
    if with_both_moved(plan, start, end, distance) is some(moved)
        and not opens_a_hole(plan, moved) {
      plan = moved
      break
    }

    distance += if distance > 0 { -1 } else { 1 }
  }

  Span { start: stint.start + distance, end: stint.end + distance }
}

// What stops a stint from sliding: an end of the game, a player who's out, or a minute that would
// be left with four.
pub type Obstacle = tip | horn | out(PlayerIndex) | hole(Minute)

// Returns none if the stint can slide at least a minute the way that it's pushed.
pub fn obstacle_to(plan: Plan, player: PlayerIndex, stint: Span, minutes: Int) -> Obstacle? {
  if minutes == 0 { return none }
  if minutes < 0 and stint.start == 0 { return :tip }
  if minutes > 0 and stint.end == game_minutes { return :horn }
  if minutes > 0 and not plan.rows[player].is_available(stint.end) { return :out(player) }

  // The substitute at the trailing end has to take the minute that's given up.
  (minute, substitute): (Minute, PlayerIndex?) = if minutes > 0 {
    (
      stint.start,
      substitution_at(plan, Edge { player, side: :start, time: stint.start })?.swap.leaving,
    )
  } else {
    (
      stint.end - 1,
      substitution_at(plan, Edge { player, side: :end, time: stint.end })?.swap.entering,
    )
  }

  match substitute {
    some(other) if not plan.rows[other].is_available(minute) => :out(other)
    none if plan.head_count(minute) == floor_size => :hole(minute)
    else => none
  }
}

// Returns none unless both ends of a stint can go the whole distance.
fn with_both_moved(plan: Plan, start: Substitution, end: Substitution, distance: Int) -> Plan? {
  claim if result is some(moved) {
    has_same_team(plan, moved) and every other in 0..plan.rows.size {
      if not start.swap.involves(other) and not end.swap.involves(other) {
        identical(moved.rows[other], plan.rows[other])
      }
    }
  }

  claim if result is some(moved) and start.time < end.time {
    every player, row in plan.rows {
      if start.swap.entering == some(player) and end.swap.leaving == some(player) {
        has_slid(row, moved.rows[player], start.time, end.time, distance)
      }
    }
  }

  // The leading edge goes first, so that the stint never shrinks to nothing on the way.
  (leading, trailing) = if distance > 0 { (end, start) } else { (start, end) }
  var moved = plan
  if move(edit moved, leading, leading.time + distance) != leading.time + distance { return none }
  if move(edit moved, trailing, trailing.time + distance) != trailing.time + distance {
    return none
  }

  moved
}

fn opens_a_hole(before: Plan, after: Plan) -> Bool {
  for minute in 0..game_minutes {
    if before.head_count(minute) == floor_size and after.head_count(minute) < floor_size {
      return true
    }
  }

  false
}
