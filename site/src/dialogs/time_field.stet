// The field in which a form's minute is picked from a list.
import ../rules/clock { Minute, Time, game_minutes }
import ../session

pub data Pick { key time: Int, label: Text }

// Each minute from `first` on, as the scoreboard shows it when that begins.
pub fn starts_from(first: Time) -> List<Pick> {
  List.filled_by(game_minutes - first, i => Pick {
    time: first + i,
    label: session.periods.start_text(first + i),
  })
}

// Each time at which a span that begins at `start` could end.
pub fn ends_after(start: Minute) -> List<Pick> {
  List.filled_by(game_minutes - start, i => Pick {
    time: start + i + 1,
    label: session.periods.end_text(start + i + 1),
  })
}

// `children` is any hint that goes under it.
pub view TimeField(label: Str, picks: [Pick], time: Int, on.pick: Int, children: view()) {
  <label>
    {label}
    <select aria-label={label} value={time} on.change={on.pick(value)}>
      for pick in picks { <option value={pick.time}>{pick.label}</option> }
    </select>
    children()
  </label>
}
