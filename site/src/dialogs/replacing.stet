// Asks before another game takes the place of the one that's open.
import widgets/dialog
import ../other_tabs
import ../rules/game { Game }
import ../session

// Returns whether the game was replaced.
pub fn ask_to_replace(game: Game, warning: Text) -> Bool {
  when_asked = other_tabs.heard_so_far()
  is_sure = await dialog.confirm(
    "Replace this game?",
    detail: warning,
    accept: "Replace",
    is_destructive: true,
  )

  if not is_sure or other_tabs.refuse_if_changed_since(when_asked, :replacement) { return false }
  session.start(game)
  true
}
