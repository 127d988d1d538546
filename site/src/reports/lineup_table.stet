import fields
import extra/data_table
import ../badges { PlayerName }
import ../rules/clock { game_minutes }
import ../rules/lineups { Unit, units }
import ../session
import ../words

// `order` is the lineup's place among the units, which is the order that they first play in.
data Entry { order: Size, minutes: Int, roles: Text }
Entry is fields.Fields

pub view LineupTable() {
  // There can't be more lineups than minutes, so one page has them all.
  var query = data_table.Query { page_size: game_minutes }
  live found = units(session.shifts)
  live columns = [
    data_table.column("players", "Lineup", cell_class: "wrap", has_data: false),
    data_table.column("roles", "Roles", cell_class: "wrap"),
    data_table.column("when", "When", cell_class: "wrap", has_data: false),
    data_table.column("minutes", "Minutes"),
  ]
  live table = data_table.table(
    entries(@found),
    entry => "{entry.order}",
    @columns,
    @query,
    on.query: @query = value,
  )

  <data_table.Table table={@table} label="Lineups">
    view cell(entry, field) {
      unit = @found.get(entry.order) else return
      match field {
        "players" => <Five unit={unit}/>
        "roles" => <Verdict unit={unit}/>
        "when" => <Times unit={unit}/>
        else => "{entry.minutes}"
      }
    }
  </data_table.Table>
}

fn entries(found: [Unit]) -> List<Entry> {
  List.filled_by(found.size, order => {
    lineup = found[order].lineup
    Entry { order, minutes: found[order].minutes(), roles: words.roles_verdict(lineup.missing()) }
  })
}

view Five(unit: Unit) {
  <span class="five">
    for player in unit.lineup.players key player {
      row = session.plan.rows.get(player) else continue
      <PlayerName player={row.player}/>
    }
    if unit.lineup.players.is_empty() { "Nobody" }
  </span>
}

view Verdict(unit: Unit) {
  (open_places, missing) = (unit.lineup.open_places(), unit.lineup.missing())

  <span class="verdict">
    if open_places > 0 { <b class="short">{words.players_short(open_places)}</b>" " }
    <span class.lacking={not missing.is_empty()}>{words.roles_verdict(missing)}</span>
  </span>
}

view Times(unit: Unit) {
  <span class="times">
    for span in unit.spans key span.start {
      <button class="link" on.click={session.jump_to(span.start)}>
        {session.periods.span_text(span)}
      </button>" "
    }
  </span>
}
