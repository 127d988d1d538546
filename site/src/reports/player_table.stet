import fields
import extra/data_table
import ../rules/clock { halftime }
import ../rules/plan { max_players }
import ../rules/player { Row }
import ../session

data Entry {
  index: Size,
  name: Text,
  minutes: Int,
  limit: Int,
  first_half: Int,
  second_half: Int,
  stints: Int,
  longest_run: Int,
  notes: Text,
}

Entry is fields.Fields

pub view PlayerTable() {
  var query = data_table.Query { page_size: max_players }
  live entries =
    List.filled_by(session.plan.rows.size, index => entry_for(index, session.plan.rows[index]))
  live columns = [
    data_table.column("name", "Player"),
    data_table.column("minutes", "Minutes"),
    data_table.column("limit", "Limit"),
    data_table.column("first_half", "First half"),
    data_table.column("second_half", "Second half"),
    data_table.column("stints", "Stints"),
    data_table.column("longest_run", "Longest run"),
    data_table.column("notes", "Notes", cell_class: "wrap"),
  ]
  live table = data_table.table(
    @entries,
    entry => "{entry.index}",
    @columns,
    @query,
    default_sort: "-minutes",
    on.query: @query = value,
  )

  <data_table.Table table={@table} label="Players" empty="There are no players yet."/>
}

fn entry_for(index: Size, row: Row) -> Entry {
  Entry {
    index,
    name: row.player.name,
    minutes: row.minutes(),
    limit: row.player.limit,
    first_half: row.minutes_before(halftime),
    second_half: row.minutes() - row.minutes_before(halftime),
    stints: row.stints().size,
    longest_run: row.longest_run(),
    notes: notes_on(row),
  }
}

fn notes_on(row: Row) -> Text {
  var notes = List<Text>()
  if row.out_from is some(minute) { notes.push("Out from {session.periods.start_text(minute)}") }
  if row.minutes_over() > 0 { notes.push("{row.minutes_over()} min over the limit") }
  if row.tired_minutes() > 0 { notes.push("{row.tired_minutes()} min overdue for rest") }
  notes.join(" · ")
}
