// The substitution card, to print or to copy.
import icons { Icon }
import widgets/dialog
import widgets/toasts
import ../replanning
import ../rules/card { Call, calls, sitting_at }
import ../rules/clock { Minute }
import ../rules/plan { PlayerIndex, Swap }
import ../rules/player { Row }
import ../rules/roles { floor_size }
import ../rules/substitutions { swaps_at }
import ../session
import ./changes { Changes }
import ./screens

pub view CardDialog(start: Minute, note: Text?) {
  var is_whole_game = false
  live from: Minute = if @is_whole_game { 0 } else { start }
  live found = calls(session.plan, @from)

  <dialog.Dialog class="sub-card" aria-label="Substitution card" on.close={screens.close()}>
    <header>
      <hgroup>
        <h2>"Substitution card"</h2>
        <p>{subtitle()}</p>
      </hgroup>
      if start > 0 {
        <div class="segmented" role="group" aria-label="Part of the game">
          <button aria-pressed={not @is_whole_game} on.click={@is_whole_game = false}>
            "From {session.periods.start_text(start)}"
          </button>
          <button aria-pressed={@is_whole_game} on.click={@is_whole_game = true}>
            "Whole game"
          </button>
        </div>
      }
    </header>
    if note is some(text) { <p class="note">{text}</p> }
    if replanning.earlier_plan is some(before) { <Changes before={before} from={start}/> }
    <div class="legend" aria-hidden="true">
      <span>"Clock"</span><span>"In"</span><span>"Off"</span><span>"On the floor"</span>
    </div>
    <ol>
      for call in @found key call.minute { <CallLine call={call}/> }
    </ol>
    <footer>
      <button on.click={copy_card(card_text(@found))}>
        <Icon name={icons.clipboard_copy}/>"Copy"
      </button>
      <button on.click={Window.print()}><Icon name={icons.printer}/>"Print"</button>
      <button class="primary" autofocus on.click={screens.close()}>"Done"</button>
    </footer>
  </dialog.Dialog>
}

view CallLine(call: Call) {
  <li>
    <time>{session.periods.start_text(call.minute)}</time>
    <div class="swaps">
      for swap in call.swaps key swap {
        <SwapLine swap={swap} is_new={is_new(swap, call.minute)}/>
      }
      if call.swaps.is_empty() { <span class="muted">{no_swaps_text(call)}</span> }
    </div>
    <span class="floor">{floor_text(call)}</span>
  </li>
}

// Whether the latest replan brought this swap in.
fn is_new(swap: Swap, minute: Minute) -> Bool {
  before = replanning.earlier_plan else return false
  not swaps_at(before, minute).has(swap)
}

view SwapLine(swap: Swap, is_new: Bool) {
  <div class="swap" class.new={is_new}>
    if is_new { <mark>"New substitution"</mark>" " }
    <b class.nobody={swap.entering is none}>{name_of(swap.entering)}</b>
    <span>
      <span class="sr-only">" for "</span>
      {name_of(swap.leaving)}
    </span>
  </div>
}

fn name_of(player: PlayerIndex?) -> Text {
  index = player else return "nobody"
  found = session.plan.rows[index].player
  "#{found.jersey} {found.surname()}"
}

fn no_swaps_text(call: Call) -> Text {
  if call.minute == 0 { "Starters" } else { "No change" }
}

// The jerseys are in order of number, and an open place is shown as a question mark.
fn floor_text(call: Call) -> Text {
  jerseys = call.floor
    .map(player => Text(session.plan.rows[player].player.jersey))
    .sorted_by(jersey => (jersey.to_int() else panic("a jersey is digits"), jersey.size))
  (jerseys + List.filled(floor_size - jerseys.size, Text("?"))).join(" ")
}

fn subtitle() -> Text {
  absences = session.plan.rows.filter_map(row => {
    "{row.player.name} is out from {session.periods.start_text(try row.out_from)}"
  })

  sittings = session.plan.rows.filter_map(row => sitting_text(row))
  ([session.game.title] + absences + sittings).join(" · ")
}

// For a player who has a Sit lock at this point of the game.
fn sitting_text(row: Row) -> Text? {
  name = row.player.name
  match try sitting_at(row, session.now) {
    :until(minute) => "{name} may return at {session.periods.start_text(minute)}"
    :to_the_horn => "{name} sits for the rest of the game"
    :broken(minute) => "{name}'s Sit lock is broken at {session.periods.start_text(minute)}"
  }
}

fn card_text(found: [Call]) -> Text {
  lines = found.map(call => {
    swaps = call.swaps.map(swap => "{name_of(swap.entering)} for {name_of(swap.leaving)}")
    what = if swaps.is_empty() { no_swaps_text(call) } else { swaps.join(", ") }
    "{session.periods.start_text(call.minute)}: {what} ({floor_text(call)})"
  })

  "{subtitle()}\n{lines.join("\n")}"
}

action copy_card(text: Text) {
  skip if running

  if await Clipboard.write(text) {
    toasts.show("The card is copied.", kind: :success)
  } else {
    toasts.show("This browser wouldn't copy the card.", kind: :error)
  }
}
