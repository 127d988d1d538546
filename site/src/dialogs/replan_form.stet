// The forms that mark a player out, and that replan with nobody out or repeat the first half.
import widgets/dialog
import widgets/toasts
import ../other_tabs
import ../replanning { Absence }
import ../rules/clock { Minute, game_minutes, halftime }
import ../rules/plan { PlayerIndex }
import ../rules/repeat { first_departure, start_of_repeat }
import ../session
import ./choices { Choice, Choices }
import ./screens
import ./time_field { Pick, TimeField, starts_from }

pub view MarkOutDialog() {
  var absent: PlayerIndex? = none
  var from = session.now
  var chosen_return: Minute? = none

  // A minute stops counting if "Out from" is moved up to it.
  live back_at: Minute? = if @chosen_return is some(minute) and minute > @from {
    minute
  } else {
    none
  }

  <dialog.Dialog class="replan" aria-label="Mark a player out" on.close={screens.close()}>
    <form
      on.submit={
        if @absent is some(player) { redraw(@from, Absence { player, back_at: @back_at }) }
      }
    >
      <h2>"Mark a player out"</h2>
      <Choices legend="Who is out?">
        for index, row in session.plan.rows key index {
          if row.out_from is not none { continue }
          <Choice player={row.player}>
            <input
              type="radio"
              name="absent"
              aria-label={row.player.name}
              checked={@absent == index}
              on.change={@absent = index}
            />
          </Choice>
        }
      </Choices>
      <FromField label="Out from" from={edit @from}/>
      <BackField from={@from} back_at={@back_at} on.choose={@chosen_return = value}/>
      <MarkNote/>
      <AlreadyOut/>
      <footer>
        <button type="button" on.click={screens.close()}>"Cancel"</button>
        <button class="primary" disabled={@absent is none}>"Mark out and replan"</button>
      </footer>
    </form>
  </dialog.Dialog>
}

pub view ReplanDialog() {
  var from = session.now

  <dialog.Dialog class="replan" aria-label="Replan the game" on.close={screens.close()}>
    <form on.submit={redraw(@from, none)}>
      <h2>"Replan the game"</h2>
      <p>
        "This keeps to your locks, and tries to close holes, fill roles and rest tired players, with as few changes as it can find."
      </p>
      <FromField label="Replan from" from={edit @from}/>
      <MarkNote/>
      <footer>
        <button type="button" on.click={screens.close()}>"Cancel"</button>
        <button class="primary">"Redraw the plan"</button>
      </footer>
    </form>
    <RepeatSection/>
  </dialog.Dialog>
}

view RepeatSection() {
  var first_hole: Minute? = none
  live mark = session.game.played_until

  <section class="repeat" aria-labelledby="repeat-heading">
    <h3 id="repeat-heading">"Or run the same rotation twice"</h3>
    <p>
      "The second half follows the first, as far as limits, locks and absences allow. "
      <b>"This doesn't use “Replan from”,"</b>
      " and the mark stays where it is."
      if @mark > halftime {
        " Everything before {session.periods.start_text(@mark)} has been played, and won't change."
      }
    </p>
    if @first_hole is some(minute) {
      <p class="alert danger" role="alert">
        "The first half has a hole at {session.periods.start_text(minute)}, so it can't be repeated. Nothing was changed."
      </p>
    }
    <button
      type="button"
      on.click={_ = repeat_first_half() catch hole { @first_hole = hole.minute }}
    >
      "Repeat the first half"
    </button>
  </section>
}

fn redraw(from: Minute, absent: Absence?) {
  if other_tabs.refuse_if_changed(:replan) { return }

  // The form offered no minute before the mark, so this is a game that has changed under it too.
  if from < session.game.played_until { return other_tabs.refuse(:replan) }
  if replanning.redraw(from, absent) { return screens.open(:card(from, none)) }
  screens.close()
  toasts.show("Nothing better was found, so the plan is unchanged.")
}

fn repeat_first_half() {
  if other_tabs.refuse_if_changed(:replan) { return }
  has_changed = replanning.repeat_first_half()
  from = start_of_repeat(session.game.played_until)
  note = first_departure(session.game.plan, from).map(minute => {
    "Limits, locks or absences make the second half differ, first at {session.periods.start_text(minute)}."
  })

  // The playhead hasn't moved, and may be past some of the changes.
  if has_changed {
    return screens.open(:card(min(from, session.playhead), note))
  }

  screens.close()
  toasts.show("There's nothing to change. {note else ""}".trim())
}

view FromField(label: Str, edit from: Minute) {
  <TimeField
    label={label}
    picks={starts_from(session.game.played_until)}
    time={@from}
    on.pick={if Minute.of(value) is some(minute) { @from = minute }}
  >
    <small>
      if @from == 0 {
        "The whole game may change. "
      } else {
        "Everything before {session.periods.start_text(@from)} stays as it is. "
      }
      "Nobody is given minutes beyond their limit."
    </small>
  </TimeField>
}

view BackField(from: Minute, back_at: Minute?, on.choose: Minute?) {
  <TimeField
    label="Back at"
    picks={[Pick { time: game_minutes, label: "Not in this game" }] + starts_from(from + 1)}
    time={back_at else game_minutes}
    on.pick={on.choose(Minute.of(value))}
  >
    <small>
      if back_at is some(minute) {
        "They aren't out, but are locked to sit until {session.periods.start_text(minute)}."
      } else {
        "For foul trouble, choose when they may return."
      }
    </small>
  </TimeField>
}

view MarkNote() {
  <p class="played-until">
    <b>"The “Played until” mark is at {session.periods.start_text(session.game.played_until)}."</b>
    " It will move to the minute that the replan starts from. To move it yourself, cancel and drag its flag above the chart's clock, or Tab to the flag and use the arrow keys."
  </p>
}

view AlreadyOut() {
  for index, row in session.plan.rows key index {
    minute = row.out_from else continue
    <p class="absence">
      <span>"{row.player.name} is out from {session.periods.start_text(minute)}."</span>
      <button
        type="button"
        class="small"
        aria-label="Bring back {row.player.name}"
        on.click={bring_back(index)}
      >
        "Bring back"
      </button>
    </p>
  }
}

fn bring_back(player: PlayerIndex) {
  session.change(game => game.plan.bring_back(player))
  screens.close()
  toasts.show("{session.plan.rows[player].player.name} can be given minutes again.")
}
