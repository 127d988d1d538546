// Who is on the floor in each minute. Only this file can change a plan, and every change has to
// keep the claims on its type.
import ./clock { Minute, Span, game_minutes }
import ./player { Lock, Player, Row }
import ./roles { floor_size }

// A college team may dress 15 players.
pub const max_players = 15

// A player's position in a plan's rows.
pub type PlayerIndex = Size

pub type Plan { pub readonly rows: List<Row> } where rows.size <= max_players
  // There are never more than five on the floor.
  claim every minute in 0..game_minutes { @rows.count(row => row.is_on[minute]) <= floor_size }
  // Nobody plays after they're out.
  claim every row in @rows {
    if row.out_from is some(from) {
      every minute in from..game_minutes { not row.is_on[minute] }
    }
  }
  // No minute has more than five Play locks, and nobody has a lock after they're out.
  claim every minute in 0..game_minutes {
    @rows.count(row => row.locks[minute] == :play) <= floor_size
  }
  claim every row in @rows {
    if row.out_from is some(from) {
      every minute in from..game_minutes { row.locks[minute] is none }
    }
  }
  // The page tells players apart by their jerseys.
  claim every i, row in @rows {
    every j in 0..i { @rows[j].player.jersey != row.player.jersey }
  }

pub fn Plan.new() -> Plan { Plan { rows: [] } }

pub fn Plan.head_count(self, minute: Minute) -> Size { @rows.count(row => row.is_on[minute]) }

pub fn Plan.lineup(self, minute: Minute) -> List<PlayerIndex> {
  claim result.size == @head_count(minute)
  claim every player in 0..@rows.size { result.has(player) == @rows[player].is_on[minute] }
  claim every i, player in result {
    player < @rows.size and every j in 0..i { result[j] < player }
  }

  claim result.map(player => @rows[player].player.roles)
    == @rows.filter(row => row.is_on[minute]).map(row => row.player.roles)

  var lineup = List<PlayerIndex>()
  for player, row in @rows {
    if row.is_on[minute] { lineup.push(player) }
  }

  lineup
}

pub fn Plan.add_player(edit self, take player: Player) {
  require @rows.size < max_players, @wearer_of(player.jersey) is none
  claim @rows == old @rows + [Row { player: old player }]

  @rows.push(Row { player })
}

pub fn Plan.update_player(edit self, index: PlayerIndex, take player: Player) {
  require (@wearer_of(player.jersey) else index) == index
  claim @rows == (old @rows).with_item_at(index, Row { ..old @rows[index], player: old player })

  @rows[index].player = player
}

// The player's minutes become holes.
pub fn Plan.remove_player(edit self, index: PlayerIndex) {
  claim @rows == old @rows[..index] + old @rows[index + 1..]

  _ = @rows.remove(index)
}

pub fn Plan.move_row(edit self, from: PlayerIndex, to: PlayerIndex) {
  claim is_permutation(@rows, old @rows) and @rows[to] == old @rows[from]

  // The others stay in their order.
  claim @rows[..to] + @rows[to + 1..] == old @rows[..from] + old @rows[from + 1..]

  row = @rows.remove(from)
  @rows.insert(to, row)
}

pub fn Plan.wearer_of(self, jersey: Str) -> PlayerIndex? {
  @rows.find_where(row => row.player.jersey == jersey)
}

// Takes the player off the floor for the rest of the game, drops those minutes' locks, and keeps
// them off.
pub fn Plan.rule_out(edit self, player: PlayerIndex, from: Minute) {
  for minute in from..game_minutes {
    @rows[player].is_on[minute] = false
    @rows[player].locks[minute] = none
  }

  @rows[player].out_from = from
}

// Lets a player who was out be given minutes again.
pub fn Plan.bring_back(edit self, player: PlayerIndex) {
  claim @rows == (old @rows).with_item_at(player, Row { ..old @rows[player], out_from: none })

  @rows[player].out_from = none
}

// Why some locks can't be had, and the first minute at which they can't.
pub type Refusal = sixth_to_play(Minute) | already_out(PlayerIndex, Minute)

fn refusal_of(rows: [Row]) -> Refusal? {
  for minute in 0..game_minutes {
    absent = rows.find_where(row => row.locks[minute] is not none and not row.is_available(minute))
    if absent is some(player) { return :already_out(player, minute) }
    if rows.count(row => row.locks[minute] == :play) > floor_size { return :sixth_to_play(minute) }
  }

  none
}

// Gives each of the players this lock for the span, or with none, clears it.
pub fn Plan.with_locks(self, players: [PlayerIndex], span: Span, lock: Lock?) -> Plan {
  // Nothing else changes, and least of all anyone's minutes.
  claim if succeeds {
    result.rows.size == @rows.size and every i, row in result.rows {
      row.player == @rows[i].player
        and row.out_from == @rows[i].out_from
        and every minute in 0..game_minutes {
          row.is_on[minute] == @rows[i].is_on[minute]
            and row.locks[minute]
              == if players.has(i) and span.has(minute) { lock } else { @rows[i].locks[minute] }
        }
    }
  }

  var rows = @rows
  for player in players {
    for minute in span.start..span.end { rows[player].locks[minute] = lock }
  }

  if refusal_of(rows) is some(refusal) { fail refusal }
  Plan { rows }
}

// The same team, with everyone available, no minutes, and only its Play locks.
pub fn Plan.for_next_game(self) -> Plan {
  claim result.rows.size == @rows.size
  claim every i, row in result.rows {
    row.player == @rows[i].player and row.out_from is none and every minute in 0..game_minutes {
      not row.is_on[minute]
        and row.locks[minute] != :sit
        and (row.locks[minute] == :play) == (@rows[i].locks[minute] == :play)
    }
  }

  Plan { rows: @rows.map(row => row.for_next_game()) }
}

// Empties the floor for the rest of the game, but for the Play locks that the limits can pay for.
pub fn Plan.cut_to_locks(self, from: Minute) -> Plan {
  claim has_same_team(self, result)
  claim every i, row in result.rows {
    every minute in 0..game_minutes {
      row.is_on[minute]
        == if minute < from { @rows[i].is_on[minute] } else { @rows[i].can_pay_for(minute, from) }
    }
  }

  claim every row in result.rows {
    row.minutes() <= row.player.limit
      or every minute in from..game_minutes { not row.is_on[minute] }
  }

  rows = @rows.map(row => row.cut_to_locks(from))
  prove every minute in 0..game_minutes { rows.count(row => row.is_on[minute]) <= floor_size } by {
    has_room_for_locks(@rows, rows, from, minute)
  }

  Plan { rows }
}

// Before `from` it's the same players, and from then on it's only those who have a Play lock.
proof fn has_room_for_locks(before: [Row], after: [Row], from: Minute, minute: Minute) {
  require before.size == after.size
  require every i, row in after {
    if row.is_on[minute] {
      if minute < from { before[i].is_on[minute] } else { before[i].locks[minute] == :play }
    }
  }

  claim after.count(row => row.is_on[minute])
    <= if minute < from {
      before.count(row => row.is_on[minute])
    } else {
      before.count(row => row.locks[minute] == :play)
    }

  if after.size > 0 { has_room_for_locks(before[1..], after[1..], from, minute) }
}

// The two plans differ in nothing but their minutes, so they have the same locks too.
pub spec fn has_same_team(before: Plan, after: Plan) -> Bool {
  after.rows.size == before.rows.size and every i, row in after.rows {
    row.player == before.rows[i].player
      and row.out_from == before.rows[i].out_from
      and row.locks == before.rows[i].locks
  }
}

// One player taking another's place. With nobody leaving it fills a hole, and with nobody entering
// it makes one.
pub data Swap { leaving: PlayerIndex?, entering: PlayerIndex? }

pub fn Swap.reversed(self) -> Swap { Swap { leaving: @entering, entering: @leaving } }

pub spec fn Swap.involves(self, player: Int) -> Bool {
  @leaving == some(player) or @entering == some(player)
}

pub fn Plan.can_swap(self, swap: Swap, minute: Minute) -> Bool {
  // A swap is only refused if it would take off someone who isn't on, put on someone who can't go
  // in, or make six.
  spec can_leave = if swap.leaving is some(player) {
    player < @rows.size and @rows[player].is_on[minute]
  }

  spec can_enter = if swap.entering is some(player) {
    player < @rows.size and not @rows[player].is_on[minute] and @rows[player].is_available(minute)
  }

  claim result
    == (can_leave and can_enter and (swap.leaving is not none or @head_count(minute) < 5))

  has_room = match swap.leaving {
    some(player) => player < @rows.size and @rows[player].is_on[minute]
    none => @head_count(minute) < floor_size
  }

  player = swap.entering else return has_room
  row = @rows.get(player) else return false
  has_room and row.is_available(minute) and not row.is_on[minute]
}

// Makes the swap for one minute, or returns false if it can't be made.
pub fn Plan.swap(edit self, swap: Swap, minute: Minute) -> ignorable Bool {
  claim result == old @can_swap(swap, minute)
  claim every other in 0..game_minutes {
    if other != minute or (swap.leaving is not none and swap.entering is not none) {
      @head_count(other) == old @head_count(other)
    }
  }

  if not @can_swap(swap, minute) { return false }
  if swap.leaving is some(player) { @rows[player].is_on[minute] = false }
  if swap.entering is some(player) { @rows[player].is_on[minute] = true }
  true
}

// Makes the swap in each minute of the span where it can be made.
pub fn Plan.swap_during(edit self, swap: Swap, span: Span) {
  claim has_same_team(old self, self)
  claim every minute in 0..game_minutes {
    spec is_made = span.has(minute) and old @can_swap(swap, minute)
    every player, row in @rows {
      row.is_on[minute]
        == if is_made and swap.involves(player) {
          swap.entering == some(player)
        } else {
          old @rows[player].is_on[minute]
        }
    }
  }

  for minute in span.start..span.end { @swap(swap, minute) }
}

// A plan is saved as its rows, and rows that break its rules aren't loaded.
pub Plan is StandIn {
  fn stand_in(self) -> List<Row> { @rows }

  fn from_stand_in(take rows: List<Row>) -> Plan? {
    claim if result is some(plan) { identical(plan.rows, old rows) }

    // Whatever the page saves can be loaded again.
    claim every saved: Plan {
      if identical(saved.rows, old rows) { result is not none }
    }

    if rows.size > max_players or refusal_of(rows) is not none { return none }
    for minute in 0..game_minutes {
      if rows.count(row => row.is_on[minute]) > floor_size { return none }
      if rows.any(row => row.is_on[minute] and not row.is_available(minute)) { return none }
    }

    for i, row in rows {
      if rows[..i].any(other => other.player.jersey == row.player.jersey) { return none }
    }

    Plan { rows }
  }
}
