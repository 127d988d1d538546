// Which dialog is open.
import ../rules/plan { PlayerIndex }
import ../session

pub type Screen = card | mark_out | replan | setup | order | files | player(PlayerIndex?)

pub var current: Screen? = none

pub fn open(screen: Screen) { @current = screen }

pub fn close() { @current = none }

// A form may be about a player whom another tab has since moved or removed.
task close_when_outdated {
  restart on session.outside_changes

  close()
}
