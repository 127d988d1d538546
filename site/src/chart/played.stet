// The "played until" mark, which has a lane of its own above the clock.
import browser
import icons { Icon }
import ../other_tabs
import ../rules/clock { Minute, game_minutes }
import ../session
import ./drags
import ./ids { flag_id }
import ./placed { percent }
import ./ruler { clock_at, nearest_minute }

pub view PlayedLane() {
  live minute = session.played_until
  live time = session.periods.start_text(@minute)

  <div class="lane">
    <div class="trail" style.width="{percent(@minute)}%"></div>
    <div class="rail" role="presentation" on.click={click_lane(event)}></div>
    // The flag slides along its pole, so that it stays inside the chart at either end.
    <div
      class="flag"
      id={flag_id}
      style.left="{percent(@minute)}%"
      style.translate="{-percent(@minute)}%"
      role="slider"
      tabindex="0"
      aria-label="Played until"
      aria-valuemin="0"
      aria-valuemax={game_minutes - 1}
      aria-valuenow={@minute}
      aria-valuetext={@time}
      on.pointerdown={drags.grab(:flag, event, on_handle: true)}
      on.keydown={press_key(event)}
    >
      <Icon name={icons.grip_vertical}/>{@time}
    </div>
  </div>
}

fn click_lane(event: PointerEvent) { put_flag_at(nearest_minute(clock_at(event.client_x))) }

// The keys are those of any slider. Page Up and Page Down go by a period.
fn press_key(event: KeyEvent) {
  if event.alt or event.ctrl or event.meta { return }
  (minute, last) = (session.game.played_until, game_minutes - 1)
  wanted = match event.key {
    "ArrowLeft" | "ArrowDown" => minute - 1
    "ArrowRight" | "ArrowUp" => minute + 1
    "PageDown" => minute - session.periods.minutes
    "PageUp" => minute + session.periods.minutes
    "Home" => 0
    "End" => last
    else => return
  }

  event.prevent_default()
  if not drags.is_dragging { put_flag_at(wanted.clamp(0, last)) }
}

pub fn put_flag_at(minute: Minute) {
  other_tabs.move_mark_in_latest_game(minute)
  Window.focus(flag_id)
  Window.scroll_into_view(flag_id)
}
