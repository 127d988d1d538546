// The form that replans with nobody out.
import widgets/dialog
import ../session
import ./redrawing { FromField, MarkNote }
import ./repeat_form { RepeatForm }
import ./screens

pub view ReplanDialog() {
  var from = session.now

  <dialog.Dialog class="replan" aria-label="Replan the game" on.close={screens.close()}>
    <form on.submit={redrawing.submit(@from, none)}>
      <h2>"Replan the game"</h2>
      <p>
        "This keeps to your locks, and tries to close holes, fill roles and rest tired players, with as few changes as it can find."
      </p>
      <FromField label="Replan from" from={edit @from}/>
      <MarkNote/>
      <footer>
        <button type="button" on.click={screens.close()}>"Cancel"</button>
        <button class="primary">"Redraw the plan"</button>
      </footer>
    </form>
    <RepeatForm/>
  </dialog.Dialog>
}
