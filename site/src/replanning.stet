// Replans the open game, and remembers what that changed so that the page can point it out.
import ./rules/clock { Minute, Span, game_minutes, halftime }
import ./rules/plan { Plan, PlayerIndex, has_same_team }
import ./rules/repeat
import ./rules/replan
import ./rules/replan_rules { is_sound_redraw, is_sound_replan, keeps_the_past }
import ./session

// A player who leaves the floor until a later minute, or with none, for the rest of the game.
pub data Absence { player: PlayerIndex, back_at: Minute? }

data Change { before: Plan, after: Plan }

var latest: Change? = none

// The plan as it was before a replan, for as long as the game is as that replan left it.
pub live earlier_plan = if @latest is some(change) and change.after == session.plan {
  some(change.before)
} else {
  none
}

// Redraws the game from a minute on, without `absent` if that's someone, and moves the
// "played until" mark there. Returns false if nobody went out and the plan is the same.
pub fn redraw(from: Minute, absent: Absence?) -> Bool {
  proved require from >= session.game.played_until

  // The plan that takes the game's place keeps the rules from the minute that was asked for.
  claim before adopt(change, _) {
    is_sound_redraw(session.game.plan, change.after, from, session.game.needs)
  }

  // Whoever is absent is out from then, or else has a Sit lock until she's back.
  claim before adopt(change, _) {
    if absent is some(absence) {
      row = change.after.rows[absence.player]
      match absence.back_at {
        none => row.out_from == from
        some(back) => every minute in from..back { row.locks[minute] == :sit }
      }
    }
  }

  // No other lock changes.
  claim before adopt(change, _) {
    every player, row in change.after.rows {
      every minute in 0..game_minutes {
        (absent is some(absence)
            and absence.player == player
            and from <= minute < (absence.back_at else game_minutes))
          or row.locks[minute] == session.game.plan.rows[player].locks[minute]
      }
    }
  }

  // Whichever minute that was, the minutes that have been played stay as they are.
  claim before adopt(change, _) {
    keeps_the_past(session.game.plan, change.after, session.game.played_until)
  }

  // Nobody else goes out, or comes back.
  claim before adopt(change, _) {
    every player, row in change.after.rows {
      (absent is some(absence) and absence.player == player and absence.back_at is none)
        or row.out_from == session.game.plan.rows[player].out_from
    }
  }

  // Marking someone out is never ignored.
  claim if absent is not none { result }

  claim result == (adopt called)
  claim never uses session.change except [adopt, session.move_mark]

  // The mark goes to that minute, with the new plan or else by itself.
  claim before adopt(_, mark) { mark == from }
  claim before session.move_mark(mark) { mark == from }
  claim result == (session.move_mark never called)

  (before, needs) = (session.game.plan, session.game.needs)
  after = match absent {
    some(Absence { player, back_at: none }) => replan.mark_out(before, player, from, needs)
    some(Absence { player, back_at: some(end) }) =>
      replan.sit_down(before, player, Span { start: from, end }, needs)
    none => replan.replan(before, from, needs)
  }

  if absent is none and after == before {
    session.move_mark(from)
    return false
  }

  adopt(Change { before, after }, from)
  session.look_at(from)
  true
}

// Replans the second half on the pattern of the first, and leaves the mark and the playhead where
// they are. Returns false if the plan is the same.
pub fn apply_repeat() -> Bool {
  // The first half, the minutes that have been played, the locks and the mark all stay as they are.
  claim before adopt(change, mark) {
    keeps_the_past(session.game.plan, change.after, halftime)
      and keeps_the_past(session.game.plan, change.after, session.game.played_until)
      and has_same_team(session.game.plan, change.after)
      and mark == session.game.played_until
  }

  claim before adopt(change, _) {
    from = max(session.game.played_until, halftime)
    is_sound_replan(session.game.plan, change.after, from)
      and if repeat.can_follow_the_pattern(session.game.plan, from) {
        repeat.follows_the_pattern(change.after, from)
      }
  }

  claim if succeeds { result == (adopt called) } else { adopt never called }
  claim never uses session.change except [adopt]
  claim never uses session.look_at

  (before, mark) = (session.game.plan, session.game.played_until)
  after = repeat.repeat_first_half(before, mark, session.game.needs)
  if after == before { return false }
  adopt(Change { before, after }, mark)
  true
}

// The plan and the mark change in one step, so that one Undo takes back both.
fn adopt(change: Change, mark: Minute) {
  @latest = change
  session.change(game => (game.plan, game.played_until) = (change.after, mark))
}
