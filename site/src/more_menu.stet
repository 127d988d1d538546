// The things that a coach does once a game, or less.
import icons { Icon }
import widgets/menus
import ./dialogs/screens
import ./session

pub view MoreMenu() {
  <menus.Menu class="ghost icon" aria-label="More">
    view label() { <Icon name={icons.ellipsis}/> }
    <menus.MenuItem disabled={session.plan.rows.size < 2} on.click={screens.open(:order)}>"Reorder players"</menus.MenuItem>
  </menus.Menu>
}
