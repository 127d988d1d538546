// The form that adds a player, or changes one.
import unicode
import widgets/dialog
import ../badges { RoleTags }
import ../rules/clock { game_minutes, halftime }
import ../rules/plan { PlayerIndex, max_players }
import ../rules/player { Jersey, Limit, LongestRun, Player }
import ../rules/roles { Role }
import ../session
import ./screens

// What's been typed, which may not be a player yet.
data Typed {
  jersey: Text = "",
  name: Text = "",
  roles: List<Role> = [],
  limit: Text = "30",
  longest_run: Text = "8",
}

table Mistake  | message: Str {
  no_name      | "Give the player a name."
  bad_jersey   | "A jersey number is one or two digits."
  taken_jersey | "Another player has that number."
  bad_limit    | "The minute limit has to be a whole number from 0 to 40."
  bad_run      | "The longest run has to be a whole number from 1 to 20."
}

fn typed_for(index: PlayerIndex?) -> Typed {
  row = session.plan.rows.get(index else return Typed {}) else return Typed {}
  player = row.player
  Typed {
    jersey: player.jersey,
    name: player.name,
    roles: player.roles,
    limit: "{player.limit}",
    longest_run: "{player.longest_run}",
  }
}

fn Typed.read(self, index: PlayerIndex?) -> Player {
  name = unicode.trim(@name)
  if name.is_empty() { fail Mistake.no_name }
  jersey = Jersey.of(@jersey.trim()) else fail Mistake.bad_jersey
  if session.plan.wearer_of(jersey) is some(wearer) and wearer != index {
    fail Mistake.taken_jersey
  }

  limit = Limit.of(@limit.trim().to_int() else fail Mistake.bad_limit) else fail Mistake.bad_limit
  run = LongestRun.of(@longest_run.trim().to_int() else fail Mistake.bad_run)
    else fail Mistake.bad_run
  Player { jersey, name, roles: @roles, limit, longest_run: run }
}

// `index` is none for a new player.
pub view PlayerDialog(index: PlayerIndex?) {
  var typed = typed_for(index)
  var mistake: Mistake? = none
  live title = if index is none { "Add a player" } else { "Edit player" }

  fn save() -> Bool {
    player = @typed.read(index) catch found {
      @mistake = found
      return false
    }

    session.change(game => {
      if index is some(at) {
        game.plan.update_player(at, player)
      } else {
        game.plan.add_player(player)
      }
    })

    true
  }

  fn save_and_start_over() {
    if not save() { return }
    (@typed, @mistake) = (Typed {}, none)
    Window.focus("player-name")
  }

  <dialog.AlertDialog class="player-form" aria-label={@title} on.close={screens.close()}>
    <form on.submit={if save() { screens.close() }}>
      <h2>{@title}</h2>
      <div class="pair identity">
        <label>
          "Name"
          <input
            id="player-name"
            autofocus
            autocomplete="off"
            maxlength="40"
            value={edit @typed.name}
          />
        </label>
        <label>
          "Number" <input inputmode="numeric" autocomplete="off" value={edit @typed.jersey}/>
        </label>
      </div>
      <RolePicker roles={edit @typed.roles}/>
      <div class="pair">
        <label>
          "Minute limit"
          <input inputmode="numeric" aria-label="Minute limit" value={edit @typed.limit}/>
          <small>"In the whole game, up to {game_minutes}."</small>
        </label>
        <label>
          "Longest run"
          <input inputmode="numeric" aria-label="Longest run" value={edit @typed.longest_run}/>
          <small>"Minutes without a rest, up to {halftime}."</small>
        </label>
      </div>
      if @mistake is some(found) { <p class="alert danger" role="alert">{found.message}</p> }
      <footer>
        if index is some(at) {
          <button type="button" class="ghost danger aside" on.click={remove(at)}>
            "Remove player"
          </button>
        } else if session.plan.rows.size + 1 < max_players {
          <button type="button" class="aside" on.click={save_and_start_over()}>
            "Save and add another"
          </button>
        }
        <button type="button" on.click={screens.close()}>"Cancel"</button>
        <button class="primary">"Save"</button>
      </footer>
    </form>
  </dialog.AlertDialog>
}

fn remove(index: PlayerIndex) {
  screens.close()
  session.change(game => game.plan.remove_player(index))
}

// Roles are kept in the order that they're ticked.
view RolePicker(edit roles: List<Role>) {
  <fieldset>
    <legend>"Roles they can fill"</legend>
    <div class="roles">
      for role in Role.all key role {
        <label>
          <input
            type="checkbox"
            aria-label={role.label}
            checked={@roles.has(role)}
            on.change={
              if checked { @roles.push(role) } else { @roles.retain(other => other != role) }
            }
          />
          <span>"{role.label} " <RoleTags roles={[role]}/></span>
        </label>
      }
    </div>
    <small class="muted">
      if @roles.first() is some(first) {
        "Their main role is {first.noun}, the first one ticked."
      } else {
        "Tick their main role first."
      }
    </small>
  </fieldset>
}
