// A player's locks, which have a lane under her stints so that they hide nothing.
import icons { Icon }
import ../rules/clock { Span, game_minutes }
import ../rules/player { Lock, Row }
import ../rules/runs { runs }
import ../session
import ./placed { Placed }

pub view Locks(row: Row) {
  for lock in Lock.all key lock {
    broken = row.broken_spans(lock, session.played_until)
    for span in row.locked_spans(lock) key span.start {
      label = "{row.player.name} must {lock.name} {session.periods.span_text(span)}"
      parts = parts_of(span, broken)

      // A screen reader doesn't look inside an image, so it would miss a broken part.
      role: Literal = if parts.any(part => part.is_broken) { "group" } else { "img" }
      <Placed span={span} class="lock" role={role} aria-label={label} data-tip={label}>
        for part in parts key part.span.start {
          <PartOfLock name={row.player.name} lock={lock} part={part}/>
        }
      </Placed>
    }
  }
}

data Part { span: Span, is_broken: Bool }

// Cuts a lock's span wherever it goes from kept to broken, or back.
fn parts_of(span: Span, broken: [Span]) -> List<Part> {
  states = List.filled_by(game_minutes, minute => {
    if span.has(minute) { some(broken.any(other => other.has(minute))) } else { none }
  })

  runs(states).filter_map(run => Part { span: run.span, is_broken: try run.value })
}

view PartOfLock(name: Str, lock: Lock, part: Part) {
  live warning: Text? = if part.is_broken {
    "{name}'s {lock.label} lock is broken {session.periods.span_text(part.span)}"
  } else {
    none
  }

  <div
    class="part"
    style.flex-grow={part.span.minutes()}
    role="img"
    aria-hidden={not part.is_broken}
    aria-label={@warning}
    data-tip={@warning}
  >
    <LockBar lock={lock} is_broken={part.is_broken}><span>{lock.label}</span></LockBar>
  </div>
}

// A Play lock is solid, and a Sit lock is hollow and dashed. Either is striped where it's broken.
pub view LockBar(lock: Lock, is_broken: Bool = false, children: view()) {
  <span class="lock-bar" class.broken={is_broken} data-lock={lock.name}>
    <Icon name={if is_broken { icons.x } else { icons.lock }}/>children()
  </span>
}
