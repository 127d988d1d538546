import ../rules/substitutions { Substitution }
import ../session
import ../words
import ./placed { percent }

// A line that joins the two edges of a substitution, with a label over it.
pub view Link(substitution: Substitution) {
  rows = [substitution.swap.leaving, substitution.swap.entering].filter_map(player => player)
  top = rows.min() else return
  bottom = rows.max() else return
  row_height = 100.0 / F64(session.plan.rows.size)

  <div
    class="link-line"
    style.left="{percent(substitution.time)}%"
    style.top="{F64(top) * row_height}%"
    style.height="{F64(bottom - top + 1) * row_height}%"
  >
    // The label slides along its line, so that it stays inside the chart at either end.
    <span class="link-label" style.translate="{-percent(substitution.time)}%">
      "{words.swap_text(session.plan, substitution.swap)} · {session.periods.start_text(substitution.time)}"
    </span>
  </div>
}
