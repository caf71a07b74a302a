// The railroad as it was at any minute of the shift.
import ../shift { Shift }
import ../train { ticks_per_minute }
import ../words { clock_time }
import ./map { LineMap }

pub view Replay(shift: Shift, edit minute: Int) {
  <div class="stack">
    <label>
      <span>"The line at {clock_time(@minute * ticks_per_minute)}"</span>
      <input
        type="range"
        aria-label="Replay"
        min="0"
        max={shift.film.size - 1}
        value={edit @minute}
      />
    </label>
    <LineMap railroad={shift.film[@minute]}/>
  </div>
}
