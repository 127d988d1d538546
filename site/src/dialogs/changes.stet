import ../badges { PlayerName }
import ../rules/alerts { alerts }
import ../rules/clock { Minute }
import ../rules/plan { Plan }
import ../session

// What a replan has done to each player's minutes, and whether it left anything wrong after `from`.
pub view Changes(before: Plan, from: Minute) {
  live troubles = alerts(session.plan, session.game.needs, session.game.played_until)
    .count(alert => alert.lasts_past(session.plan, from))

  <div class="changes">
    for index, row in session.plan.rows key index {
      gained = Int(row.minutes()) - (before.rows.get(index) else continue).minutes()
      if gained == 0 { continue }
      <span class="change">
        <PlayerName player={row.player}/>" "
        <b>
          if gained > 0 { "+{gained}" } else { "−{-gained}" }
        </b>
      </span>
    }
  </div>
  if @troubles > 0 {
    <p class="trouble">
      "The rest of the game still has {@troubles.with_noun("problem", "problems")}. See “Needs attention”."
    </p>
  }
}
