// The form for the game's name, its periods and the roles that every lineup needs.
import icons { Icon }
import unicode
import widgets/dialog
import ../badges { RoleTags }
import ../rules/clock { Periods }
import ../rules/roles { Needs, Role, floor_size }
import ../session
import ./screens

pub view SetupDialog() {
  var title = session.game.title
  var periods = session.game.periods
  var needs: List<Role> = session.game.needs

  fn save() {
    chosen = Needs.of(@needs.sorted_by(role => Int(role))) else return
    (name, format) = (unicode.trim(@title), @periods)
    session.change(game => (game.title, game.periods, game.needs) = (Text(name), format, chosen))
    screens.close()
  }

  <dialog.AlertDialog class="setup" aria-label="Game setup" on.close={screens.close()}>
    <form on.submit={save()}>
      <h2>"Game setup"</h2>
      <label>"Game" <input maxlength="80" autocomplete="off" value={edit @title}/></label>
      <label>
        "Periods"
        <select aria-label="Periods" value={edit @periods}>
          for choice in Periods.all { <option value={choice.name}>{choice.label}</option> }
        </select>
      </label>
      <fieldset>
        <legend>"Every lineup needs"</legend>
        for role in Role.all key role { <Stepper role={role} needs={edit @needs}/> }
        <small class="muted">
          "{@needs.size} of {floor_size} places. One player fills one role at a time."
        </small>
      </fieldset>
      <footer>
        <button type="button" on.click={screens.close()}>"Cancel"</button>
        <button class="primary" disabled={unicode.trim(@title).is_empty()}>"Save"</button>
      </footer>
    </form>
  </dialog.AlertDialog>
}

view Stepper(role: Role, edit needs: List<Role>) {
  live count = @needs.count(need => need == role)

  <div class="stepper">
    <span>"{role.label} " <RoleTags roles={[role]}/></span>
    <button
      type="button"
      class="icon small"
      aria-label="One {role.noun} fewer"
      disabled={@count == 0}
      on.click={if @needs.find(role) is some(at) { _ = @needs.remove(at) }}
    >
      <Icon name={icons.minus}/>
    </button>
    <output aria-label="{role.label}s needed">"{@count}"</output>
    <button
      type="button"
      class="icon small"
      aria-label="One {role.noun} more"
      disabled={@needs.size == floor_size}
      on.click={@needs.push(role)}
    >
      <Icon name={icons.plus}/>
    </button>
  </div>
}
