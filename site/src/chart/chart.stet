// The chart: the clock along the top, a row for each player, and the lineups' state underneath.
import browser
import ../badges { JerseyBadge, RoleTags }
import ../dialogs/screens
import ../rules/clock { Span }
import ../rules/player { Row }
import ../session
import ./chooser { Chooser }
import ./drags
import ./floor { FloorStrip }
import ./link { Link }
import ./placed { Placed }
import ./played { PlayedLane }
import ./ruler { Ruler }
import ./track { Track }

pub view Chart() {
  <div
    class="scroller"
    on.mount={drags.attach(element)}
    on.touchmove={if drags.is_dragging { event.prevent_default() }}
  >
    <div class="chart" class.with-locks={session.has_locks}>
      <div class="line">
        <div class="who heading">"Played until"</div>
        <PlayedLane/>
      </div>
      <div class="line">
        <div class="who heading">"Player"</div>
        <Ruler/>
        <div class="total heading">"Min / limit"</div>
      </div>
      <div class="players" tabindex="-1">
        <Backdrop/>
        for index, row in session.plan.rows key index {
          <div class="line" role="group" aria-label={row.player.name}>
            <div class="who">
              <button
                class="plain edit"
                aria-label="Edit {row.player.name}"
                on.click={screens.open(:player(index))}
              >
                <JerseyBadge player={row.player}/>
                <span class="name">{row.player.name}</span>
              </button>
              <RoleTags roles={row.player.roles}/>
            </div>
            <Track player={index} row={row}/>
            <Total row={row}/>
          </div>
        }
      </div>
      <div class="line">
        <div class="who heading">"Lineup check"</div>
        <FloorStrip/>
      </div>
    </div>
  </div>
  <Chooser/>
}

// What runs down behind every row.
view Backdrop() {
  <div class="backdrop" aria-hidden="true">
    if session.played_until > 0 {
      <Placed span={Span { start: 0, end: session.played_until }} class="played"/>
    }
    for period in session.periods.spans() key period.start {
      <Placed span={period} class="period"/>
    }
    for shift in session.shifts key shift.span.start {
      if shift.lineup.open_places() == 0 and not shift.lineup.missing().is_empty() {
        <Placed span={shift.span} class="lacking"/>
      }
    }
    for hole in session.holes key hole.span.start { <Placed span={hole.span} class="gap"/> }
    <Placed
      span={Span { start: session.playhead, end: session.playhead + 1 }}
      id="playhead"
      class="playhead"
    />
    <div class="halftime"></div>
    <Link/>
  </div>
}

view Total(row: Row) {
  live minutes = row.minutes()

  <div class="total" class.over={@minutes > row.player.limit}>
    <span><b>"{@minutes}"</b>" / {row.player.limit}"</span>
    <span class="gauge">
      <i style.width="{min(100, @minutes * 100 / max(1, row.player.limit))}%"></i>
    </span>
  </div>
}
