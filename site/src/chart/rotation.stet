// The panel that holds the chart, and says how to use it.
import icons { Icon }
import ../dialogs/screens
import ../replanning
import ../rules/plan { max_players }
import ../rules/player { Lock }
import ../session
import ./chart { Chart }
import ./locks { LockBar }

pub view Rotation() {
  <section class="panel rotation" aria-label="Rotation">
    if session.plan.rows.is_empty() {
      <div class="empty">
        <h2>"Start with your team"</h2>
        <p>"Add your players, then draw their stints, or let Replan make a first draft."</p>
        <AddPlayer/>
      </div>
    } else {
      <p class="hint">
        <b>"Drag the edge of a stint,"</b>
        " and the substitute's edge moves with it. Click a stint to hand it over, or a gap to add one."
      </p>
      <button class="skip" on.click={Window.focus("beside-chart")}>"Skip the chart"</button>
      <Chart/>
      <footer><AddPlayer/><Legend/></footer>
    }
  </section>
}

view AddPlayer() {
  live is_full = session.plan.rows.size == max_players

  <button class="small" disabled={@is_full} on.click={screens.open(:player(none))}>
    <Icon name={icons.plus}/>
    if @is_full { "{max_players} players is the most" } else { "Add player" }
  </button>
}

view Legend() {
  <ul class="legend" aria-label="Key to the chart">
    <li><i class="key-tired"></i>"Overdue for rest"</li>
    <li><i class="key-lacking"></i>"Role missing"</li>
    <li><i class="key-hole"></i>"Fewer than five"</li>
    if session.has_locks {
      for lock in Lock.all key lock { <li><LockBar lock={lock}/>"Must {lock.name}"</li> }
      <li><LockBar lock={:sit} is_broken={true}/>"Lock broken"</li>
    }
    if session.game.played_until > 0 { <li><i class="key-played"></i>"Played"</li> }
    if replanning.earlier_plan is not none {
      <li><i class="key-gained"></i>"Added by the replan"</li>
    }
  </ul>
}
