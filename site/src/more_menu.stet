// The things that a coach does once a game, or less.
import icons { Icon }
import widgets/dialog
import widgets/menus
import widgets/toasts
import ./dialogs/screens
import ./rules/game { Game, blank_game, example_game }
import ./session

pub view MoreMenu() {
  <menus.Menu class="ghost icon" aria-label="More">
    view label() { <Icon name={icons.ellipsis}/> }
    <menus.MenuItem disabled={session.plan.rows.size < 2} on.click={screens.open(:order)}>
      "Reorder players"
    </menus.MenuItem>
    <menus.MenuItem on.click={screens.open(:files)}>"Save or open a file"</menus.MenuItem>
    <hr/>
    <menus.MenuItem
      on.click={replace_with(
        session.game.next_game(),
        "The team and its Play locks are kept. Its minutes and Sit locks are cleared.",
      )}
    >
      "New game, same team"
    </menus.MenuItem>
    <menus.MenuItem
      on.click={replace_with(blank_game(), "The players and their minutes are removed.")}
    >
      "New team"
    </menus.MenuItem>
    <menus.MenuItem
      on.click={replace_with(
        example_game(),
        "The example takes the place of your team and its minutes.",
      )}
    >
      "Load the example"
    </menus.MenuItem>
  </menus.Menu>
}

action replace_with(game: Game, warning: Text) {
  skip if running

  changes_seen = session.outside_changes
  is_sure = await dialog.confirm(
    "Replace this game?",
    detail: warning,
    accept: "Replace",
    is_destructive: true,
  )

  if not is_sure { return }

  // If another tab has changed the game meanwhile, the answer was about a different one.
  if session.outside_changes == changes_seen { return session.start(game) }
  toasts.show("Another tab has just changed this game, so it wasn't replaced.", kind: :warning)
}
