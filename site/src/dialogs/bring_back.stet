// The part of Mark out that lists who is out already, each with a button to bring her back.
import widgets/toasts
import ../rules/plan { PlayerIndex }
import ../session
import ./screens

pub view AlreadyOut() {
  for index, row in session.plan.rows key index {
    minute = row.out_from else continue
    <p class="absence">
      <span>"{row.player.name} is out from {session.periods.start_text(minute)}."</span>
      <button
        type="button"
        class="small"
        aria-label="Bring back {row.player.name}"
        on.click={bring_back(index)}
      >
        "Bring back"
      </button>
    </p>
  }
}

fn bring_back(player: PlayerIndex) {
  session.change(game => game.plan.bring_back(player))
  screens.close()
  toasts.show("{session.plan.rows[player].player.name} can be given minutes again.")
}
