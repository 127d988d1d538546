// The game that's open, and what the page derives from it.
import ./rules/clock { Minute }
import ./rules/game { Game, example_game }
import ./rules/lineups
import ./rules/plan { Plan }

pub var game = example_game()

// The minute that the coach is looking at.
pub var playhead: Minute = 0

// While a drag is under way, the whole page shows what letting go would do.
var preview: Plan? = none

pub live plan = @preview else @game.plan
pub live periods = @game.periods
pub live shifts = lineups.shifts(@plan, @game.needs)
pub live holes = lineups.holes(@plan)

pub fn look_at(minute: Minute) { @playhead = minute }

pub fn show_preview(take plan: Plan?) { @preview = plan }

pub fn change(make_change: fn(edit Game)) { make_change(edit @game) }
