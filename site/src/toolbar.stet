import icons { Icon }
import ./dialogs/lock_form
import ./dialogs/screens
import ./more_menu { MoreMenu }
import ./session

pub view Toolbar() {
  live has_players = not session.plan.rows.is_empty()

  <div class="tools">
    <button
      class="ghost icon"
      aria-label="Undo"
      data-tip="Undo"
      disabled={not session.can_undo}
      on.click={session.go_back()}
    >
      <Icon name={icons.undo_2}/>
    </button>
    <button
      class="ghost icon"
      aria-label="Redo"
      data-tip="Redo"
      disabled={not session.can_redo}
      on.click={session.go_forward()}
    >
      <Icon name={icons.redo_2}/>
    </button>
    <MoreMenu/>
  </div>
  <div class="actions">
    <button on.click={screens.open(:setup)}><Icon name={icons.settings_2}/>"Setup"</button>
    <button on.click={screens.open(:card(session.playhead, none))}>
      <Icon name={icons.clipboard_list}/>"Sub card"
    </button>
    <button disabled={not @has_players} on.click={lock_form.open_blank()}>
      <Icon name={icons.lock}/>"Locks"
    </button>
    <button disabled={not @has_players} on.click={screens.open(:replan)}>
      <Icon name={icons.wand_sparkles}/>"Replan"
    </button>
    <button class="primary" disabled={not @has_players} on.click={screens.open(:mark_out)}>
      <Icon name={icons.user_x}/>"Mark out"
    </button>
  </div>
}
