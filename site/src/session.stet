// The game that's open, which is saved in the browser, and what the page derives from it.
import storage
import extra/undo
import ./rules/clock { Minute }
import ./rules/game { Game, example_game }
import ./rules/lineups

// The game is kept in the area that outlasts a crash. Until it's first saved there, the page shows
// the one that an earlier version left in ordinary storage, if there is one.
live inherited = storage.slot("game", example_game(), on.outside_change: hear_other_tab())

live saved =
  storage.slot("game", @inherited.value, area: :unsent, on.outside_change: hear_other_tab())

var history = undo.History<Game>.new(max_steps: 200)

// How many times another tab has changed the game. other_tabs.stet says what follows from that.
pub var outside_changes = 0

// The minute that the coach is looking at.
pub var playhead: Minute = 0

// While a drag is under way, the game as letting go would leave it.
var preview: Game? = none

pub live game = @saved.value
pub live is_unreadable = @saved.is_unreadable or (@saved.found is none and @inherited.is_unreadable)
pub live has_older_game = @inherited.found is not none
pub live can_undo = @history.can_undo()
pub live can_redo = @history.can_redo()
pub live has_locks = @game.plan.rows.any(row => row.has_locks())
pub live periods = @game.periods

// The forms open at this minute, and the card's heading counts from it.
pub live now = @game.now(@playhead)

// The page draws these, which follow a drag. An edit starts from `game`, which doesn't.
pub live plan = if @preview is some(dragged) { dragged.plan } else { @game.plan }
pub live played_until = @preview?.played_until else @game.played_until
pub live shifts = lineups.shifts(@plan, @game.needs)
pub live holes = lineups.holes(@plan)

pub fn look_at(minute: Minute) { @playhead = minute }

// Moves the playhead from some other part of the page, from which the chart may not be in view.
pub fn jump_to(minute: Minute) {
  @playhead = minute
  Window.scroll_into_view("playhead")
}

pub fn show_preview(take dragged: Game?) { @preview = dragged }

// Makes a change as one step that can be undone, and saves it.
pub fn change(make_change: fn(edit Game)) {
  var next = copy @game
  @history.change(edit next, make_change)
  if next != @game { @saved.set(next) }
}

// Moves the "played until" mark, and changes nothing else.
pub fn move_mark(minute: Minute) { change(game => game.played_until = minute) }

// Opens another game in place of this one.
pub fn start(next: Game) {
  change(game => game = next)
  @playhead = 0
}

pub fn go_back() {
  var next = copy @game
  if @history.undo(edit next) { @saved.set(next) }
}

pub fn go_forward() {
  var next = copy @game
  if @history.redo(edit next) { @saved.set(next) }
}

// Takes in any change that another tab has saved, and that this one hasn't heard of yet.
pub fn catch_up() { @saved.read_again() }

// Undo would otherwise erase the other tab's work.
fn hear_other_tab() {
  @history.clear()
  @outside_changes += 1
}
