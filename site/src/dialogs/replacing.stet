// Asks before another game takes the place of the one that's open.
import widgets/dialog
import widgets/toasts
import ../rules/game { Game }
import ../session

// Returns whether the game was replaced.
pub fn ask_to_replace(game: Game, warning: Text) -> Bool {
  changes_seen = session.outside_changes
  is_sure = await dialog.confirm(
    "Replace this game?",
    detail: warning,
    accept: "Replace",
    is_destructive: true,
  )

  if not is_sure { return false }

  // If another tab has changed the game meanwhile, the answer was about a different one.
  if session.outside_changes != changes_seen {
    toasts.show("Another tab has just changed this game, so it wasn't replaced.", kind: :warning)
    return false
  }

  session.start(game)
  true
}
