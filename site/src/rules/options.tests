import ./fixtures { locked_plan }
import ./roles { Needs }

type Kind = off | on | fill

test "the menu offers every swap that would change something, and says just what it would do" (
  seed: u32,
  needs: Needs,
  kind: Kind,
  pick: u8,
  span: Span,
) {
  plan = locked_plan(seed)
  player = Size(Int(pick) % plan.rows.size)
  wish: Wish = match kind {
    :off => :off(player)
    :on => :on(player)
    :fill => :fill
  }

  offered = options(plan, needs, wish, span)
  for other in List.filled_by(plan.rows.size, it => some(Size(it))) + [none] {
    swap = match kind {
      :off => Swap { leaving: player, entering: other }
      :on => Swap { leaving: other, entering: player }
      :fill => Swap { leaving: none, entering: other }
    }

    var after = copy plan
    after.swap_during(swap, span)
    changed = List.filled_by(40, minute => minute).filter(it => after.lineup(it) != plan.lineup(it))
    expect offered.count(option => option.swap == swap) == Int(not changed.is_empty())
    option = offered.first_where(it => it.swap == swap) else continue
    expect option.minutes == changed.size and option.first == changed[0]
    expect option.missing
      == Role.all.filter(role => changed.any(it => lineup_at(after, it, needs).missing().has(role)))

    var broken = List<(PlayerIndex, Lock)>()
    if swap.leaving is some(off) and changed.any(it => plan.rows[off].locks[it] == :play) {
      broken.push((off, :play))
    }

    if swap.entering is some(on) and changed.any(it => plan.rows[on].locks[it] == :sit) {
      broken.push((on, :sit))
    }

    expect option.broken_locks == broken
    if swap.entering is some(entering) {
      (was, row) = (plan.rows[entering], after.rows[entering])
      expect option.is_over_limit == (row.minutes() > row.player.limit)
      expect option.is_tiring
        == List.filled_by(40, it => row.is_tired(it) and not was.is_tired(it)).has(true)
    } else {
      expect not option.is_over_limit and not option.is_tiring
    }
  }
}
