// The form that takes a player out, for the game or for a while, and replans without her.
import widgets/dialog
import ../replanning { Absence }
import ../rules/clock { Minute, game_minutes }
import ../rules/plan { PlayerIndex }
import ../session
import ./bring_back { AlreadyOut }
import ./choices { Choice, Choices }
import ./redrawing { FromField, MarkNote }
import ./screens
import ./time_field { Pick, TimeField, starts_from }

pub view MarkOutDialog() {
  var absent: PlayerIndex? = none
  var from = session.now
  var chosen_return: Minute? = none

  // A minute stops counting if "Out from" is moved up to it.
  live back_at: Minute? = if @chosen_return is some(minute) and minute > @from {
    minute
  } else {
    none
  }

  <dialog.Dialog class="replan" aria-label="Mark a player out" on.close={screens.close()}>
    <form
      on.submit={
        if @absent is some(player) {
          redrawing.submit(@from, Absence { player, back_at: @back_at })
        }
      }
    >
      <h2>"Mark a player out"</h2>
      <Choices legend="Who is out?">
        for index, row in session.plan.rows key index {
          if row.out_from is not none { continue }
          <Choice player={row.player}>
            <input
              type="radio"
              name="absent"
              aria-label={row.player.name}
              checked={@absent == index}
              on.change={@absent = index}
            />
          </Choice>
        }
      </Choices>
      <FromField label="Out from" from={edit @from}/>
      <BackField from={@from} back_at={@back_at} on.choose={@chosen_return = value}/>
      <MarkNote/>
      <AlreadyOut/>
      <footer>
        <button type="button" on.click={screens.close()}>"Cancel"</button>
        <button class="primary" disabled={@absent is none}>"Mark out and replan"</button>
      </footer>
    </form>
  </dialog.Dialog>
}

view BackField(from: Minute, back_at: Minute?, on.choose: Minute?) {
  <TimeField
    label="Back at"
    picks={[Pick { time: game_minutes, label: "Not in this game" }] + starts_from(from + 1)}
    time={back_at else game_minutes}
    on.pick={on.choose(Minute.of(value))}
  >
    <small>
      if back_at is some(minute) {
        "They aren't out, but are locked to sit until {session.periods.start_text(minute)}."
      } else {
        "For foul trouble, choose when they may return."
      }
    </small>
  </TimeField>
}
