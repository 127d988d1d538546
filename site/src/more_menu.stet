// The things that a coach does once a game, or less.
import icons { Icon }
import widgets/menus
import ./dialogs/replacing { ask_to_replace }
import ./dialogs/screens
import ./rules/game { Game, blank_game, example_game }
import ./session

pub view MoreMenu() {
  <menus.Menu class="ghost icon" aria-label="More">
    view label() { <Icon name={icons.ellipsis}/> }
    <menus.MenuItem disabled={session.plan.rows.size < 2} on.click={screens.open(:order)}>
      "Reorder players"
    </menus.MenuItem>
    <menus.MenuItem on.click={screens.open(:files)}>"Save or open a file"</menus.MenuItem>
    <hr/>
    <menus.MenuItem
      on.click={replace_with(
        session.game.next_game(),
        "The team and its Play locks are kept. Its minutes and Sit locks are cleared.",
      )}
    >
      "New game, same team"
    </menus.MenuItem>
    <menus.MenuItem
      on.click={replace_with(blank_game(), "The players and their minutes are removed.")}
    >
      "New team"
    </menus.MenuItem>
    <menus.MenuItem
      on.click={replace_with(
        example_game(),
        "The example takes the place of your team and its minutes.",
      )}
    >
      "Load the example"
    </menus.MenuItem>
  </menus.Menu>
}

action replace_with(game: Game, warning: Text) {
  skip if running

  _ = await ask_to_replace(game, warning)
}
