// The railroad as it was at any minute of the shift.
import ../desk
import ../shift { Shift }
import ../train { ticks_per_minute }
import ../words { clock_time }
import ./map { LineMap }

pub view Replay(
  shift: Shift,
  edit minute: Int,
  may_turn: Bool = false,
  children: view() = view() {},
) {
  <div class="stack">
    <div class="row">
      <label>
        <span>"The line at {clock_time(@minute * ticks_per_minute)}"</span>
        <input
          type="range"
          aria-label="Replay"
          min="0"
          max={shift.film.size - 1}
          value={edit @minute}
        />
      </label>
      if desk.may_go_back {
        <button
          disabled={not desk.attempt.can_work_from(@minute)}
          on.click={desk.work_from(@minute)}
        >
          "Work from here"
        </button>
      }
      children()
    </div>
    <LineMap railroad={shift.film[@minute]} may_turn={may_turn}/>
  </div>
}
