// The five who are on the floor at the playhead, each standing in the role that they fill.
import ./badges { JerseyBadge }
import ./rules/lineups { Lineup, lineup_at }
import ./rules/plan { PlayerIndex }
import ./rules/roles { Role, floor_size }
import ./session

// Where each spot is, as percentages of the court. They're in the order of the roles that stand
// there.
const spots = [(50, 70), (17, 53), (83, 53), (23, 15), (77, 15)]

data Spot { role: Role? = none, player: PlayerIndex? = none, is_filled: Bool = false }

// Each job stands in its role's spot if that's free. Those with no job then take what's left.
fn arrange(lineup: Lineup) -> List<Spot> {
  var arranged = List.filled(floor_size, Spot {}), waiting = List<Spot>()
  for job in lineup.jobs {
    spot = Spot { role: job.role, player: job.holder, is_filled: job.holder is not none }
    if arranged[Int(job.role)].role is none {
      arranged[Int(job.role)] = spot
    } else {
      waiting.push(spot)
    }
  }

  var spare = lineup.players.filter(player => lineup.role_of(player) is none)
  for edit spot in arranged {
    if spot.role is none { spot = waiting.pop() else Spot {} }
    if spot.player is none { spot.player = spare.pop() }
  }

  arranged
}

pub view Court() {
  live lineup = lineup_at(session.plan, session.playhead, session.game.needs)

  <section class="panel on-floor">
    <h2>
      "On the floor " <span class="clock">{session.periods.start_text(session.playhead)}</span>
    </h2>
    <div class="court">
      <Markings/>
      <ul>
        for i, spot in arrange(@lineup) key i {
          <li style.left="{spots[i].0}%" style.top="{spots[i].1}%"><Token spot={spot}/></li>
        }
      </ul>
    </div>
    <p class="muted">"Click the chart's clock to see another minute."</p>
  </section>
}

view Token(spot: Spot) {
  if spot.player is some(index) {
    player = session.plan.rows[index].player
    <JerseyBadge player={player}/>
    <b>{player.surname()}</b>
  } else {
    <span class="vacant" aria-hidden="true">"?"</span>
    <b>"Open"</b>
  }

  if spot.role is some(role) {
    <small class.lacking={not spot.is_filled}>
      if spot.is_filled { "{role.label}" } else { "Needs {role.noun}" }
    </small>
  }
}

// Half a college court, in feet.
view Markings() {
  <svg viewBox="0 0 50 43" aria-hidden="true">
    <path class="paint" d="M19 0V19H31V0"/>
    <path d="M19 19a6 6 0 0 0 12 0M3.3 0V9.9a22.15 22.15 0 0 0 43.4 0V0M22 4h6M21 5.25a4 4 0 0 0 8 0"/>
    <circle cx="25" cy="5.25" r="0.9"/>
  </svg>
}
