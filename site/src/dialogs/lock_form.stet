// The form that sets or clears the locks of several players for a span.
import widgets/dialog
import ../other_tabs
import ../rules/clock { Minute, Span, Time }
import ../rules/plan { Refusal }
import ../rules/player { Lock }
import ../session
import ./choices { Choice, Choices }
import ./screens { LockRequest }
import ./time_field { TimeField, ends_after, starts_from }

// Opens the form with nobody chosen, from now to the end of this period.
pub fn open_blank() {
  start = session.now
  span = Span { start, end: start + session.periods.left_at(start) }
  screens.open(:locks(LockRequest { players: [], span, lock: :play }))
}

pub view LockDialog(suggested: LockRequest) {
  var request = suggested
  var refused: (LockRequest, Refusal)? = none

  <dialog.Dialog class="lock-form" aria-label="Lock players" on.close={screens.close()}>
    <form on.submit={_ = save(@request) catch refusal { @refused = (@request, refusal) }}>
      <h2>"Lock players"</h2>
      <Choices legend="Who?">
        for index, row in session.plan.rows key index {
          <Choice player={row.player}>
            <input
              type="checkbox"
              aria-label={row.player.name}
              checked={@request.players.has(Size(index))}
              on.change={
                if checked {
                  @request.players.push(index)
                } else {
                  @request.players.retain(other => other != index)
                }
              }
            />
          </Choice>
        }
      </Choices>
      <fieldset>
        <legend>"Lock"</legend>
        <div class="row">
          for lock in Lock.all key lock {
            <KindChoice kind={lock} label={lock.label} chosen={edit @request.lock}/>
          }
          <KindChoice kind={none} label="No lock" chosen={edit @request.lock}/>
        </div>
      </fieldset>
      <SpanFields span={edit @request.span}/>
      <p class="muted">
        "This replaces any locks that they have in those minutes. Nobody's minutes change until you replan."
      </p>
      // A refusal is only true of what the form said then.
      if @refused is some((asked, refusal)) and asked == @request {
        <p class="alert danger" role="alert">"{refusal_text(refusal)} Nothing was changed."</p>
      }
      <footer>
        <button type="button" on.click={screens.close()}>"Cancel"</button>
        <button class="primary" disabled={@request.players.is_empty()}>
          if @request.lock is some(lock) { "Lock to {lock.name}" } else { "Clear locks" }
        </button>
      </footer>
    </form>
  </dialog.Dialog>
}

fn save(request: LockRequest) {
  if other_tabs.refuse_if_changed(:locks) { return }
  plan = session.game.plan.with_locks(request.players, request.span, request.lock)
  session.change(game => game.plan = plan)
  screens.close()
}

fn refusal_text(refusal: Refusal) -> Text {
  match refusal {
    :sixth_to_play(minute) =>
      "That would lock more than five players to play at {session.periods.start_text(minute)}."
    :already_out(player, minute) => "{session.plan.rows[player].player.name} is out at {session.periods.start_text(minute)}, and can't be locked then."
  }
}

view KindChoice(kind: Lock?, label: Str, edit chosen: Lock?) {
  <label>
    <input
      type="radio"
      name="lock"
      aria-label={label}
      checked={@chosen == kind}
      on.change={@chosen = kind}
    />
    <span>{label}</span>
  </label>
}

view SpanFields(edit span: Span) {
  // The span always has a minute in it, so its start pushes its end along.
  fn start_at(start: Minute) { @span = Span { start, end: max(@span.end, start + 1) } }

  <div class="pair">
    <TimeField
      label="From"
      picks={starts_from(0)}
      time={@span.start}
      on.pick={if Minute.of(value) is some(minute) { start_at(minute) }}
    />
    <TimeField
      label="Until"
      picks={ends_after(@span.start)}
      time={@span.end}
      on.pick={if Time.of(value) is some(end) { @span = Span { start: @span.start, end } }}
    />
  </div>
}
