import extra/sortable { Sortable }
import widgets/dialog
import ../badges { JerseyBadge }
import ../session
import ./screens

// Puts the chart's rows in order. Each move is made at once.
pub view OrderDialog() {
  <dialog.Dialog aria-label="Reorder players" on.close={screens.close()}>
    <h2>"Reorder players"</h2>
    <Sortable
      items={session.plan.rows.map(row => row.player)}
      id={player => Text(player.jersey)}
      name={player => player.name}
      label="Players"
      on.move={move(value.from.index, value.to.index)}
    >
      view row(player) {
        <span class="row"><JerseyBadge player={player}/>{player.name}</span>
      }
    </Sortable>
    <footer><button class="primary" on.click={screens.close()}>"Done"</button></footer>
  </dialog.Dialog>
}

fn move(from: Size, to: Size) { session.change(game => game.plan.move_row(from, to)) }
