// A plan that the search is working on, and what it costs. The costs say what a coach minds, and
// how much. A plan that has no flaws costs nothing until it's changed. Locks have no cost, since a
// draft keeps them from the start, and no swap may break one.
import ./clock { Minute, Span, game_minutes, halftime }
import ./plan { Plan, PlayerIndex, Swap }
import ./player { Row }
import ./roles { Role, cast, filled, floor_size }

// Each of these is for one minute. A minute's rest can spare a player ten tired ones, and a missing
// role has to cost more than that.
const open_place_cost = 5000
const missing_role_cost = 1200
const tired_cost = 80
const changed_cost = 3
const sharing_cost = 12

// Changing a minute of the player who's spared is dear, but cheaper than a flaw.
const spared_change_cost = 40

// Each of these is for a substitution that the coach hadn't planned.
const new_edge_cost = 4
const new_stoppage_cost = 8
const one_minute_stint_cost = 30
const two_minute_stint_cost = 8

// A lineup as a number, with a bit for each player.
type Bits = Size

pub type Draft {
  pub readonly rows: List<Row>,
  // The minutes that Play locks hold each player to.
  pub readonly held: List<Row>,
  planned: List<Row>,
  from: Minute,
  needs: List<Role>,
  // Someone whose minutes should only change to mend a flaw.
  spared: PlayerIndex?,
  // For each minute, whether the bench would be making changes then anyway.
  stoppages: List<Bool>,
  over_limit_cost: Int = 0,
  lineups: List<Bits>,
  row_costs: List<Int> = [],
  // Casting a lineup is slow, so each one's cost is kept once it's known.
  lineup_costs: List<Int?>,
}

pub fn Draft.new(plan: Plan, from: Minute, needs: [Role], spared: PlayerIndex?) -> Draft {
  held = plan.cut_to_locks(from)
  start = fitted_around(held, plan, from)
  Draft {
    rows: start.rows,
    held: held.rows,
    planned: plan.rows,
    from,
    needs,
    spared,
    stoppages: List.filled_by(game_minutes, minute => {
      minute <= from or minute == halftime or plan.lineup(minute) != plan.lineup(minute - 1)
    }),
    lineups: List.filled_by(
      game_minutes,
      minute => start.lineup(minute).sum(player => bit(player)),
    ),
    lineup_costs: List.filled(1 << plan.rows.size, none),
  }
}

// Adds as many of the planned minutes as the locks leave room for.
fn fitted_around(held: Plan, planned: Plan, from: Minute) -> Plan {
  var plan = held
  for player, row in planned.rows {
    for minute in from..game_minutes {
      if row.is_on[minute] and row.may_play(minute) {
        plan.swap(Swap { leaving: none, entering: player }, minute)
      }
    }
  }

  plan
}

fn bit(player: PlayerIndex?) -> Bits { 1 << (player else return 0) }

pub fn Draft.set_over_limit_cost(edit self, cost: Int) {
  @over_limit_cost = cost
  @row_costs = List.filled_by(@rows.size, player => @row_cost(player))
}

pub fn Draft.total_cost(edit self) -> Int {
  @floor_cost(Span { start: @from, end: game_minutes }) + @row_costs.sum()
}

// The player who's in this place, counting down the chart, or none if the place is open.
pub fn Draft.player_in_place(self, place: Size, minute: Minute) -> PlayerIndex? {
  var passed = 0
  for player, row in @rows {
    if not row.is_on[minute] { continue }
    if passed == place { return player }
    passed += 1
  }

  none
}

pub fn Draft.can_swap(self, swap: Swap, minute: Minute) -> Bool {
  has_room = match swap.leaving {
    some(player) => @rows[player].is_on[minute] and not @held[player].is_on[minute]
    none => @lineups[minute].count_ones() < floor_size
  }

  row = @rows[swap.entering else return has_room]
  has_room and row.may_play(minute) and not row.is_on[minute]
}

// Makes the swap, unless that would add more than `allowance` to the cost.
pub fn Draft.swap_if_cheaper(edit self, swap: Swap, span: Span, allowance: F64) {
  before = @floor_cost(span) + @known_cost(swap.leaving) + @known_cost(swap.entering)
  @flip(swap, span)
  leaving_cost = swap.leaving.map(player => @row_cost(player)) else 0
  entering_cost = swap.entering.map(player => @row_cost(player)) else 0
  after = @floor_cost(span) + leaving_cost + entering_cost
  if F64(after - before) > allowance { return @flip(swap, span) }
  if swap.leaving is some(player) { @row_costs[player] = leaving_cost }
  if swap.entering is some(player) { @row_costs[player] = entering_cost }
}

// Takes back each change to the spared player's minutes that mends no flaw, however untidy that is.
pub fn Draft.restore_spared(edit self) {
  player = @spared else return
  for minute in @from..game_minutes {
    span = Span { start: minute, end: minute + 1 }
    for other in 0..@rows.size {
      going_in = Swap { leaving: other, entering: player }
      swap = if @planned[player].is_on[minute] { going_in } else { going_in.reversed() }
      if not @can_swap(swap, minute) { continue }
      before = @flaw_cost(span)
      @flip(swap, span)
      if @flaw_cost(span) > before { @flip(swap, span) }
    }
  }

  @row_costs = List.filled_by(@rows.size, other => @row_cost(other))
}

fn Draft.flaw_cost(edit self, span: Span) -> Int {
  tired = @rows.sum(row => row.tired_minutes())
  @floor_cost(span) + tired * tired_cost + @rows.sum(row => row.minutes_over()) * @over_limit_cost
}

fn Draft.known_cost(self, player: PlayerIndex?) -> Int { @row_costs[player else return 0] }

// Doing this twice puts everything back.
fn Draft.flip(edit self, swap: Swap, span: Span) {
  for side in [swap.leaving, swap.entering] {
    player = side else continue
    for minute in span.start..span.end {
      @rows[player].is_on[minute] = not @rows[player].is_on[minute]
      @lineups[minute] ^= bit(player)
    }
  }
}

fn Draft.floor_cost(edit self, span: Span) -> Int {
  var total = 0
  for minute in span.start..span.end {
    lineup = @lineups[minute]
    cost = @lineup_costs[lineup] else @lineup_cost(minute)
    @lineup_costs[lineup] = cost
    total += cost
  }

  total
}

// Open places are squared, since it's better to play with four for longer than with three.
fn Draft.lineup_cost(self, minute: Minute) -> Int {
  skills = @rows.filter(row => row.is_on[minute]).map(row => row.player.roles)
  open_places = floor_size - skills.size
  missing = @needs.size - filled(cast(@needs, skills))
  open_places * open_places * open_place_cost + missing * missing_role_cost
}

fn Draft.row_cost(self, player: PlayerIndex) -> Int {
  (row, planned) = (@rows[player], @planned[player])
  var cost = 0, played = 0, gained = 0, run = 0
  var last_edge = 0, was_last_edge_new = false
  for minute, is_on in row.is_on {
    if minute == halftime or not is_on { run = 0 }
    if is_on {
      played += 1
      run += 1
    }

    if minute >= @from and run > row.player.longest_run { cost += tired_cost }
    if is_on != planned.is_on[minute] {
      cost += if @spared == player { spared_change_cost } else { changed_cost }
      gained += if is_on { 1 } else { -1 }
    }

    if minute > 0 and is_on != row.is_on[minute - 1] {
      is_new = is_on != planned.is_on[minute] or is_on == planned.is_on[minute - 1]
      if is_new { cost += new_edge_cost }
      if not @stoppages[minute] { cost += new_stoppage_cost }
      if is_new or was_last_edge_new { cost += choppiness(minute - last_edge) }
      (last_edge, was_last_edge_new) = (minute, is_new)
    }
  }

  if was_last_edge_new { cost += choppiness(game_minutes - last_edge) }

  // The minutes that a spared player has lost aren't to be made up to her.
  if @spared == player { gained = 0 }

  // Extra minutes are squared, so that they're shared out in proportion to players' limits.
  cost
    + gained * gained * sharing_cost / max(1, row.player.limit)
    + max(0, played - row.player.limit) * @over_limit_cost
}

// A very short rest is as awkward as a very short stint.
table choppiness(minutes: Int) -> Int {
  1    => one_minute_stint_cost
  2    => two_minute_stint_cost
  else => 0
}
