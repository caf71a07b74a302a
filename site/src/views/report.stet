// The end of a shift.
import extra/zoomable { Zoomable }
import ../livery { color_of }
import ../run { full_points }
import ../shift { Shift }
import ../train { Train, ticks_per_minute }
import ./diagram { Diagram, Legend, Period }
import ./ledger { Ledger }
import ./replay { Replay }

pub view Report(shift: Shift) {
  var picked: Train? = none
  var minute = highlight(shift) / ticks_per_minute

  period = Period { from: 0, to: max(shift.now, 60 * ticks_per_minute) }

  <Totals shift={shift}/>
  <Zoomable label="The shift's diagram">
    <div class="chart">
      <Diagram
        shift={shift}
        period={period}
        cursor={@minute * ticks_per_minute}
        picked={@picked}
        has_tab_stops={false}
      />
    </div>
  </Zoomable>
  <div class="row keys">
    <Legend/>
    <div class="row picker" role="group" aria-label="Pick out a train">
      for run in shift.runs key run.train.number {
        <button
          class="small"
          aria-label="Pick out {run.train.title()}"
          aria-pressed={@picked == run.train}
          style.background-color={color_of(run.train)}
          on.click={@picked = if @picked == run.train { none } else { run.train }}
        >
          {run.train.number}
        </button>
      }
    </div>
  </div>
  <div class="details">
    <Replay shift={shift} minute={edit @minute}/>
    <Ledger shift={shift}/>
  </div>
}

// The replay opens on the first saw-by, if there was one.
fn highlight(shift: Shift) -> Int {
  shift.meetings.all.first_where(meeting => meeting.kind() == :saw_by)?.at.tick else shift.now
}

view Totals(shift: Shift) {
  <dl class="stats">
    <div><dt>"Score"</dt><dd>"{shift.score()} of {full_points * shift.runs.size}"</dd></div>
    <div><dt>"Delivered"</dt><dd>"{shift.delivered()} of {shift.runs.size}"</dd></div>
    <div><dt>"Time lost"</dt><dd>"{shift.runs.sum(run => run.minutes_late())} min"</dd></div>
    <div><dt>"Meetings"</dt><dd>{shift.meetings.all.size}</dd></div>
  </dl>
}
