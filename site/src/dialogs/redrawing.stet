// What the forms for Replan and Mark out share, since both redraw the game from a chosen minute.
import widgets/toasts
import ../other_tabs
import ../replanning { Absence }
import ../rules/clock { Minute }
import ../session
import ./screens
import ./time_field { TimeField, starts_from }

pub fn submit(from: Minute, absent: Absence?) {
  if other_tabs.refuse_if_changed(:replan) { return }

  // The form offered no minute before the mark, so this is a game that has changed under it too.
  if from < session.game.played_until { return other_tabs.refuse(:replan) }
  if replanning.redraw(from, absent) { return screens.open(:card(from, none)) }
  screens.close()
  toasts.show("Nothing better was found, so the plan is unchanged.")
}

pub view FromField(label: Str, edit from: Minute) {
  <TimeField
    label={label}
    picks={starts_from(session.game.played_until)}
    time={@from}
    on.pick={if Minute.of(value) is some(minute) { @from = minute }}
  >
    <small>
      if @from == 0 {
        "The whole game may change. "
      } else {
        "Everything before {session.periods.start_text(@from)} stays as it is. "
      }
      "Nobody is given minutes beyond their limit."
    </small>
  </TimeField>
}

pub view MarkNote() {
  <p class="played-until">
    <b>"The “Played until” mark is at {session.periods.start_text(session.game.played_until)}."</b>
    " It will move to the minute that the replan starts from. To move it yourself, cancel and drag its flag above the chart's clock, or Tab to the flag and use the arrow keys."
  </p>
}
