// A player's locks, which have a lane under her stints so that they hide nothing.
import icons { Icon }
import ../rules/player { Lock, Row }
import ../session
import ./placed { Placed }

pub view Locks(row: Row) {
  for lock in Lock.all key lock {
    for span in row.locked_spans(lock) key span.start {
      label = "{row.player.name} must {lock.name} {session.periods.span_text(span)}"
      <Placed span={span} class="lock" role="img" aria-label={label} data-tip={label}>
        <LockBar lock={lock}><span>{lock.label}</span></LockBar>
      </Placed>
    }
  }
}

// A Play lock is solid, and a Sit lock is hollow and dashed.
pub view LockBar(lock: Lock, children: view()) {
  <span class="lock-bar" data-lock={lock.name}><Icon name={icons.lock}/>children()</span>
}
