// The buttons on the chart that open the menu, worked out from a game.
import test_tabs
import ../rules/clock { Span }
import ../rules/game { Game }
import ../rules/lineups { holes }
import ../words

pub type ControlKind = stint | rest | hole

// Each one's label and minutes.
pub fn controls(game: Game, kind: ControlKind) -> List<(Text, Span)> {
  match kind {
    :stint => game.plan.rows.flat_map(row => {
      row.stints().map(span => ("{row.player.name} plays {game.periods.span_text(span)}", span))
    })
    :rest => game.plan.rows.flat_map(row => {
      row.rests().map(span => ("{row.player.name} rests {game.periods.span_text(span)}", span))
    })
    :hole => holes(game.plan).map(hole => {
      ("{game.periods.span_text(hole.span)}: {words.players_short(hole.open_places)}", hole.span)
    })
  }
}
