// The ids of the chart's controls, by which the focus is moved to them.
import ../rules/clock { Span }
import ../rules/lineups { Hole }
import ../rules/plan { PlayerIndex }
import ../rules/substitutions { Edge }

pub const flag_id: HtmlName = "played-until"

pub fn track_id(player: PlayerIndex) -> HtmlName { "track-{player}" }

pub fn edge_id(edge: Edge) -> HtmlName { "edge-{edge.player}-{edge.side.name}-{edge.time}" }

pub fn stint_id(player: PlayerIndex, stint: Span) -> HtmlName { "stint-{player}-{stint.start}" }

pub fn hole_id(hole: Hole) -> HtmlName { "hole-{hole.span.start}" }
