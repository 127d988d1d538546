// The line that joins the two edges of a substitution, while one of them is pointed at, has the
// focus or is being moved.
import ../rules/plan { Plan }
import ../rules/substitutions { Edge, Substitution, has_both_edges, substitution_at, swaps_at }
import ../session
import ../words
import ./drags
import ./placed { percent }

var latest: Substitution? = none

// The substitution that has the line, unless a change to the plan has done away with it.
pub live shown = if @latest is some(it) and is_drawn(session.plan, it) { some(it) } else { none }

fn is_drawn(plan: Plan, substitution: Substitution) -> Bool {
  has_both_edges(plan, substitution) or swaps_at(plan, substitution.time).has(substitution.swap)
}

// An edge keeps its partner while it's moved past other substitutions in the same minute.
pub fn substitution_for(edge: Edge) -> Substitution? {
  if @shown is some(linked) and linked.has(edge) { return linked }
  substitution_at(session.plan, edge)
}

pub fn show(substitution: Substitution?) { @latest = substitution }

// The pointer or the focus has come to an edge. A drag keeps its own line, whatever it passes over.
pub fn enter_edge(edge: Edge) {
  if not drags.is_dragging { show(substitution_for(edge)) }
}

pub fn leave_edge() {
  if not drags.is_dragging { show(none) }
}

pub view Link() {
  substitution = @shown else return
  rows = [substitution.swap.leaving, substitution.swap.entering].filter_map(player => player)
  top = rows.min() else return
  bottom = rows.max() else return
  row_height = 100.0 / F64(session.plan.rows.size)

  <div
    class="link-line"
    style.left="{percent(substitution.time)}%"
    style.top="{F64(top) * row_height}%"
    style.height="{F64(bottom - top + 1) * row_height}%"
  >
    // The label slides along its line, so that it stays inside the chart at either end.
    <span class="link-label" style.translate="{-percent(substitution.time)}%">
      "{words.swap_text(session.plan, substitution.swap)} · {session.periods.start_text(substitution.time)}"
    </span>
  </div>
}
