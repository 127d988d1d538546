import widgets/dialog
import widgets/shortcuts
import widgets/toasts
import widgets/tooltips
import ./attention { Attention }
import ./badges
import ./chart/rotation { Rotation }
import ./court { Court }
import ./dialogs/card
import ./dialogs/dialogs { Dialogs }
import ./other_tabs
import ./replanning
import ./reports/reports { Reports }
import ./rules/player { Player }
import ./rules/repeat
import ./rules/replan
import ./session
import ./toolbar { Toolbar }
import ./words

// However a replan is asked for, it goes through a function that's proved to keep its rules.
claim never uses replan.replan except [replanning.redraw]
claim never uses repeat.repeat_first_half except [replanning.apply_repeat]

// Every tab loses the game when another takes its place, so the coach always has to agree.
claim before session.start(_) { dialog.confirm returned true }

// The edits that look for another tab's change all do it in the ways that other_tabs.stet explains.
claim never uses session.catch_up except [
  other_tabs.refuse_if_changed,
  other_tabs.move_mark_in_latest_game,
]

// Players can share a surname, so it's only shown by code that can put a jersey beside it.
claim never uses Player.surname except [
  badges.PlayerName,
  card.name_of,
  court.Token,
  words.short_name,
]

type Command = undo | redo

const commands: List<shortcuts.Command<Command>> = [
  shortcuts.Command { id: :undo, label: "Undo", keys: "mod+z" },
  shortcuts.Command { id: :redo, label: "Redo", keys: "mod+shift+z" },
]

fn run(command: Command) {
  match command {
    :undo => session.go_back()
    :redo => session.go_forward()
  }
}

view Page() {
  var listener = shortcuts.Listener()

  <div
    class="app"
    on.keydown={if @listener.press(event, commands) is some(command) { run(command) }}
  >
    <header class="dark">
      <img src="/ball.svg" alt=""/>
      <hgroup>
        <p>"Minutes planner"</p>
        <h1>{session.game.title}</h1>
      </hgroup>
      <Toolbar/>
    </header>
    <main>
      if session.is_unreadable {
        shown = if session.has_older_game { "an older one" } else { "the example" }
        <p class="alert warning across" role="alert">
          "The game that this browser had saved couldn't be read, so this is {shown}."
        </p>
      }
      <Rotation/>
      <aside id="beside-chart" tabindex="-1"><Court/><Attention/></aside>
      <div class="across"><Reports/></div>
    </main>
    <Dialogs/>
    <dialog.ConfirmDialog/>
    <toasts.ToastList/>
    <tooltips.Tooltips/>
  </div>
}
