// Which dialog is open.
import ../rules/clock { Minute, Span }
import ../rules/plan { PlayerIndex }
import ../rules/player { Lock }

// What the form for locks says. With no lock, it clears the span.
pub data LockRequest { players: List<PlayerIndex>, span: Span, lock: Lock? }

pub type Screen =
  | card(start: Minute, note: Text?)
  | mark_out
  | replan
  | setup
  | order
  | files
  | player(PlayerIndex?)
  | locks(LockRequest)

pub var current: Screen? = none

pub fn open(screen: Screen) { @current = screen }

pub fn close() { @current = none }
