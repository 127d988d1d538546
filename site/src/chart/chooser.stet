// The menu that asks who should play a span.
import icons { Icon }
import page
import widgets/floating
import widgets/menus
import ../badges { JerseyBadge }
import ../dialogs/screens { LockRequest }
import ../other_tabs
import ../rules/clock { Minute, Span }
import ../rules/options { Option, Wish, corrects_the_record, options, span_to_offer }
import ../rules/plan { PlayerIndex }
import ../session
import ../words
import ./ids { hole_id, stint_id }

pub data Question { wish: Wish, span: Span, anchor: floating.Anchor }

pub var question: Question? = none

// The players and minutes that a question names may not be there once the game has changed.
task drop_stale_question {
  restart on session.game

  @question = none
}

// The menu opens at the pointer, or for a key, beside the control that has the focus.
pub fn ask(wish: Wish, span: Span, event: PointerEvent) {
  if event.click_count == 0 and page.rect(":focus") is some(control) {
    ask_at(wish, span, control.x, control.y + control.height)
  } else {
    ask_at(wish, span, event.client_x, event.client_y)
  }
}

pub fn ask_at(wish: Wish, span: Span, x: F64, y: F64) {
  offered = span_to_offer(wish, span, session.game.played_until)
  @question = Question { wish, span: offered, anchor: :point(x, y) }
}

const record_warning = "This corrects the record of minutes that have been played."

pub view Chooser() {
  asked = @question else return
  title = title_of(asked.wish) else return
  found = options(session.plan, session.game.needs, asked.wish, asked.span)
  is_correction = corrects_the_record(asked.span, session.game.played_until)

  // A screen reader goes from the menu's label to its items, and would miss the warning.
  label = if is_correction { "{title} {record_warning}" } else { title }

  <menus.ContextMenu anchor={asked.anchor} popup_label={label} on.close={@question = none}>
    <p class="question">
      <b>{title}</b>" "
      <span>{session.periods.span_text(asked.span)}</span>
      if is_correction { " "<strong>{record_warning}</strong> }
    </p>
    for option in found key option.swap {
      <Answer option={option} wish={asked.wish} span={asked.span}/>
    }
    if found.is_empty() { <p class="question">"Nobody is left on the bench."</p> }
    if lock_for(asked) is some(request) {
      <hr/>
      <menus.MenuItem on.click={screens.open(:locks(request))}>
        <Icon name={icons.lock}/>"Lock or unlock these minutes…"
      </menus.MenuItem>
    }
  </menus.ContextMenu>
}

// The lock that would keep a stint or a rest as it is.
fn lock_for(asked: Question) -> LockRequest? {
  match asked.wish {
    :off(player) => LockRequest { players: [player], span: asked.span, lock: :play }
    :on(player) => LockRequest { players: [player], span: asked.span, lock: :sit }
    :fill => none
  }
}

fn title_of(wish: Wish) -> Text? {
  match wish {
    :off(player) => "Who takes over from {try name_of(player)}?"
    :on(player) => "Who comes off for {try name_of(player)}?"
    :fill => "Who fills the hole?"
  }
}

// The game may have just lost the player that a question names.
fn name_of(player: PlayerIndex) -> Text? {
  if player < session.plan.rows.size { words.short_name(session.plan, player) } else { none }
}

view Answer(option: Option, wish: Wish, span: Span) {
  live other = if wish is :on(_) { option.swap.leaving } else { option.swap.entering }

  <menus.MenuItem on.click={accept(option, span)}>
    <span class="answer">
      if @other is some(player) {
        <JerseyBadge player={session.plan.rows[player].player}/>
        <b>{session.plan.rows[player].player.name}</b>
      } else {
        <b>
          if wish is :on(_) { "Nobody: fill the hole" } else { "Nobody: leave a hole" }
        </b>
      }
      <small class.caution={option.drawbacks() > 0}>{remarks(option, span)}</small>
    </span>
  </menus.MenuItem>
}

// The stint, rest or hole that opened the menu may not outlast the answer, so the focus goes to
// what has taken its first minute.
fn accept(option: Option, span: Span) {
  if other_tabs.refuse_if_changed(:answer) { return }
  session.change(game => game.plan.swap_during(option.swap, span))
  Window.focus(id_at(option.swap.entering, option.first) else panic("the swap was made then"))
}

// A player's stint that covers a minute, or with no player, the hole that does.
fn id_at(player: PlayerIndex?, minute: Minute) -> HtmlName? {
  index = player else return hole_id(try session.holes.first_where(it => it.span.has(minute)))
  stint_id(index, try session.plan.rows[index].stints().first_where(it => it.has(minute)))
}

fn remarks(option: Option, span: Span) -> Text {
  var parts = List<Text>()
  if option.minutes < span.minutes() { parts.push("{option.minutes} of {span.minutes()} min") }
  for (player, lock) in option.broken_locks {
    parts.push("breaks {words.lock_text(session.plan, player, lock)}")
  }

  if not option.missing.is_empty() { parts.push("needs {words.counted_roles(option.missing)}") }
  if option.is_over_limit { parts.push("over the limit") }
  if option.is_tiring { parts.push("too long without rest") }
  if option.drawbacks() == 0 { parts.push("fits") }
  parts.join(" · ")
}
