// The game that's open, and what the page derives from it.
import ./rules/clock { Minute }
import ./rules/game { example_game }
import ./rules/lineups

pub var game = example_game()

// The minute that the coach is looking at.
pub var playhead: Minute = 0

pub live plan = @game.plan
pub live periods = @game.periods
pub live shifts = lineups.shifts(@plan, @game.needs)
pub live holes = lineups.holes(@plan)

pub fn look_at(minute: Minute) { @playhead = minute }
