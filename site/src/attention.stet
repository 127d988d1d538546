// The list of what's wrong with the plan.
import icons { Icon }
import ./rules/alerts { Alert, alerts }
import ./session
import ./words

pub view Attention() {
  live found = alerts(session.plan, session.game.needs, session.played_until)

  <section class="panel attention">
    <h2>
      "Needs attention "
      if not @found.is_empty() { <span class="badge warning">"{@found.size}"</span> }
    </h2>
    if @found.is_empty() {
      <p class="all-clear">
        <Icon name={icons.circle_check}/>
        "Five on the floor throughout, every role filled, and everyone rested and within their limit."
      </p>
    }
    <ul>
      for i, alert in @found key i {
        (title, detail) = describe(alert)
        <li>
          <button
            class="plain"
            class.serious={alert is :hole(_) | :over_limit(_) | :broken_lock(_, _, _)}
            on.click={session.jump_to(alert.minute(session.plan))}
          >
            <b>{title}</b>" " <small>{detail}</small>
          </button>
        </li>
      }
    </ul>
  </section>
}

fn describe(alert: Alert) -> (Text, Text) {
  match alert {
    :hole(hole) => (words.players_short(hole.open_places), session.periods.span_text(hole.span))
    :over_limit(player) => {
      row = session.plan.rows[player]
      (
        "{words.short_name(session.plan, player)} is {row.minutes_over()} min over the limit",
        "{row.minutes()} planned, {row.player.limit} allowed",
      )
    }
    :broken_lock(player, lock, span) =>
      ("{words.lock_text(session.plan, player, lock)} is broken", session.periods.span_text(span))
    :shortage(span, shortage) => {
      why = words.tied_up_text(session.plan, shortage)
      when = session.periods.span_text(span)
      (words.roles_verdict(shortage.missing), if why.is_empty() { when } else { "{when} · {why}" })
    }
    :tired(index, run) => {
      player = session.plan.rows[index].player
      (
        "{words.short_name(session.plan, index)} goes {run.minutes()} min without rest",
        "{session.periods.span_text(run)} · should sit after {player.longest_run}",
      )
    }
  }
}
