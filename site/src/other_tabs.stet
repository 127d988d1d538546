// What becomes of an edit if another tab has changed the game.
//
// The tabs share one saved game, and each save writes all of it. A tab hears of another's save a
// moment later, and then shows the new game, clears Undo and closes its dialog. Until it has heard,
// an edit would be made to the old game and saved over the new one. So these edits check first:
//
// - An answer in the chart's menu, the form for locks and every replan catch up with what's saved,
//   and are refused if that has changed. The players and minutes that they name, or the mark that
//   they went by, may no longer be the same.
// - A move of the mark catches up too, and then goes ahead, since a minute suits any game.
// - "Replace this game?" stays open when a change is heard, so a yes is refused after one. It goes
//   by what has been heard, and doesn't catch up.
//
// No other edit checks. That's drags and arrow keys on stints, Undo and Redo, Setup, the form for a
// player, reordering and "Bring back".
import widgets/toasts
import ./dialogs/screens
import ./rules/clock { Minute }
import ./session

// The edits that can be refused.
pub table Edit | notice: Str {
  answer       | "This game has just changed, so nobody's minutes were changed."
  locks        | "This game has just changed, so no lock was set or cleared."
  replan       | "This game has just changed, so it wasn't replanned."
  replacement  | "Another tab has just changed this game, so it wasn't replaced."
}

// How much this tab had heard at some moment.
pub type Heard { changes: Int }

pub fn heard_so_far() -> Heard { Heard { changes: session.outside_changes } }

// Catches up, and refuses the edit if that brings a change. Returns whether it was refused.
pub fn refuse_if_changed(what: Edit) -> Bool {
  before = heard_so_far()
  session.catch_up()
  refuse_if_changed_since(before, what)
}

pub fn refuse_if_changed_since(before: Heard, what: Edit) -> Bool {
  has_changed = heard_so_far() != before
  if has_changed { refuse(what) }
  has_changed
}

pub fn refuse(what: Edit) {
  screens.close()
  toasts.show(what.notice, kind: :warning)
}

pub fn move_mark_in_latest_game(minute: Minute) {
  session.catch_up()
  session.move_mark(minute)
}

// A form may be about a player whom another tab has since moved or removed.
task close_when_outdated {
  restart on session.outside_changes

  screens.close()
}
