import icons { Icon }
import ../desk
import ../words

pub view ShiftClock() {
  <time class="clock">{words.clock_time(desk.shift.now)}</time>
  <div class="segmented" role="group" aria-label="Speed">
    <button aria-label="Pause" aria-pressed={desk.is_paused} on.click={desk.toggle_pause()}>
      <Icon name={icons.pause}/>
    </button>
    for speed in [1, 2, 4] {
      <button
        aria-pressed={not desk.is_paused and desk.speed == speed}
        on.click={desk.set_speed(speed)}
      >
        "{speed}×"
      </button>
    }
  </div>
}
