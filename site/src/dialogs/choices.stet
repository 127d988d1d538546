// The tiles from which a form's players are picked.
import ../badges { PlayerName }
import ../rules/player { Player }

pub view Choices(legend: Str, children: view()) {
  <fieldset>
    <legend>{legend}</legend>
    <div class="choices">children()</div>
  </fieldset>
}

// `children` is its radio button or its checkbox.
pub view Choice(player: Player, children: view()) {
  <label class="choice">children()<PlayerName player={player}/></label>
}
