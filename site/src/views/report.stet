// The end of a shift.
import ../livery { color_of }
import ../run { full_points }
import ../shift { Shift }
import ../train { Train, ticks_per_minute }
import ./diagram { Diagram, Legend, Period }
import ./ledger { Ledger }

pub view Report(shift: Shift) {
  var picked: Train? = none

  period = Period { from: 0, to: max(shift.now, 60 * ticks_per_minute) }

  <Totals shift={shift}/>
  <div class="chart"><Diagram shift={shift} period={period} picked={@picked}/></div>
  <div class="row keys">
    <Legend/>
    <div class="row picker" role="group" aria-label="Pick out a train">
      for run in shift.runs key run.train.number {
        <button
          class="small"
          aria-label="Pick out {run.train.title()}"
          aria-pressed={@picked == run.train}
          style.background-color={color_of(run.train)}
          on.click={@picked = if @picked == run.train { none } else { run.train }}
        >
          {run.train.number}
        </button>
      }
    </div>
  </div>
  <Ledger shift={shift}/>
}

view Totals(shift: Shift) {
  <dl class="stats">
    <div><dt>"Score"</dt><dd>"{shift.score()} of {full_points * shift.runs.size}"</dd></div>
    <div><dt>"Delivered"</dt><dd>"{shift.delivered()} of {shift.runs.size}"</dd></div>
    <div><dt>"Time lost"</dt><dd>"{shift.runs.sum(run => run.minutes_late())} min"</dd></div>
    <div><dt>"Meetings"</dt><dd>{shift.meetings.all.size}</dd></div>
  </dl>
}
