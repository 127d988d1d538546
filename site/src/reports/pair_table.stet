// The minutes that each two players share, shaded so that the busiest pairs stand out.
import fields
import extra/data_table
import ../badges { PlayerName }
import ../rules/clock { game_minutes }
import ../rules/plan { max_players }
import ../session
import ../words

data Entry { index: Size }
Entry is fields.Fields

pub view PairTable() {
  live rows = session.plan.rows
  live columns = [data_table.column("player", "Minutes together", has_data: false)]
    + List.filled_by(@rows.size, index => {
      name = words.short_name(session.plan, index)
      data_table.column("{index}", name, numeric: true, has_data: false)
    })

  live table = data_table.table(
    List.filled_by(@rows.size, index => Entry { index }),
    entry => "{entry.index}",
    @columns,
    data_table.Query { page_size: max_players },
  )

  <data_table.Table
    table={@table}
    label="Pairs"
    empty="There are no players yet."
    cards={false}
    class="pin-first"
  >
    view cell(entry, field) {
      row = @rows.get(entry.index) else return
      match field.to_int() {
        none => <PlayerName player={row.player}/>
        some(other) if other == entry.index => <span class="shared muted">"–"</span>
        some(other) => {
          partner = @rows.get(other) else return
          <Shared minutes={row.minutes_with(partner)}/>
        }
      }
    }
  </data_table.Table>
}

view Shared(minutes: Int) {
  <span
    class="shared"
    class.muted={minutes == 0}
    style.background-color="rgb(240 131 48 / {minutes * 90 / game_minutes}%)"
  >
    "{minutes}"
  </span>
}
