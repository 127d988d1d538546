// Tells the coach why a stint has stayed put.
import widgets/toasts
import ../rules/clock { Span }
import ../rules/plan { PlayerIndex }
import ../rules/substitutions { Obstacle, obstacle_to }
import ../session
import ../words

const shown_for = 5s

var showing: Text? = none

pub fn explain(player: PlayerIndex, stint: Span, minutes: Int) {
  plan = session.game.plan
  obstacle = obstacle_to(plan, player, stint, minutes) else return
  text = "{words.short_name(plan, player)}'s stint can't slide {if minutes > 0 { "later" } else { "earlier" }}: {reason(obstacle)}"

  // A key that's held down says it once.
  if @showing != text { show(text) }
}

action show(text: Text) {
  restart if running

  @showing = text
  toasts.show(text, duration: shown_for)
  await sleep(shown_for)
  @showing = none
}

fn reason(obstacle: Obstacle) -> Text {
  match obstacle {
    :tip => "it starts at the tip."
    :horn => "it ends at the final horn."
    :out(player) => "{words.short_name(session.game.plan, player)} is out by then."
    :hole(minute) => "that would leave four on the floor at {session.periods.start_text(minute)}. Move one of its edges instead."
  }
}
