// The part of the Replan dialog that repeats the first half.
import widgets/toasts
import ../other_tabs
import ../replanning
import ../rules/clock { Minute, halftime }
import ../rules/repeat { first_departure, start_of_repeat }
import ../session
import ./screens

pub view RepeatForm() {
  var first_hole: Minute? = none
  live mark = session.game.played_until

  <section class="repeat" aria-labelledby="repeat-heading">
    <h3 id="repeat-heading">"Or run the same rotation twice"</h3>
    <p>
      "The second half follows the first, as far as limits, locks and absences allow. "
      <b>"This doesn't use “Replan from”,"</b>
      " and the mark stays where it is."
      if @mark > halftime {
        " Everything before {session.periods.start_text(@mark)} has been played, and won't change."
      }
    </p>
    if @first_hole is some(minute) {
      <p class="alert danger" role="alert">
        "The first half has a hole at {session.periods.start_text(minute)}, so it can't be repeated. Nothing was changed."
      </p>
    }
    <button type="button" on.click={_ = submit() catch hole { @first_hole = hole.minute }}>
      "Repeat the first half"
    </button>
  </section>
}

fn submit() {
  if other_tabs.refuse_if_changed(:replan) { return }
  has_changed = replanning.apply_repeat()
  from = start_of_repeat(session.game.played_until)
  note = first_departure(session.game.plan, from).map(minute => {
    "Limits, locks or absences make the second half differ, first at {session.periods.start_text(minute)}."
  })

  // The playhead hasn't moved, and may be past some of the changes.
  if has_changed {
    return screens.open(:card(min(from, session.playhead), note))
  }

  screens.close()
  toasts.show("There's nothing to change. {note else ""}".trim())
}
