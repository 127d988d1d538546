// The strip under the chart, which says of each shift whether its lineup will do.
import icons { Icon }
import ../rules/lineups { Hole, Shift }
import ../session
import ../words
import ./chooser
import ./ids { hole_id }
import ./placed { Placed }

pub view FloorStrip() {
  <div class="strip" tabindex="-1">
    for shift in session.shifts key shift.span.start {
      if shift.lineup.open_places() == 0 { <ShiftMark shift={shift}/> }
    }
    for hole in session.holes key hole.span.start { <HoleMark hole={hole}/> }
  </div>
}

view ShiftMark(shift: Shift) {
  live missing = shift.lineup.missing()
  live label = "{session.periods.span_text(shift.span)}: {words.roles_verdict(@missing)}"

  <Placed span={shift.span} class="cell">
    <button
      class="plain mark"
      class.lacking={not @missing.is_empty()}
      aria-label={@label}
      data-tip={@label}
      tabindex="-1"
      on.click={session.look_at(shift.span.start)}
    >
      match @missing {
        [] => <Icon name={icons.check}/>
        [role] => "{role.short}"
        else => "!"
      }
    </button>
  </Placed>
}

view HoleMark(hole: Hole) {
  live label = "{session.periods.span_text(hole.span)}: {words.players_short(hole.open_places)}"

  <Placed span={hole.span} class="cell">
    <button
      class="plain mark hole"
      id={hole_id(hole)}
      aria-label={@label}
      data-tip={@label}
      on.click={chooser.ask(:fill, hole.span, event)}
    >
      "−{hole.open_places}"
    </button>
  </Placed>
}
