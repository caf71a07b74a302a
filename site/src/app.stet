import widgets/dialog
import widgets/tooltips
import ./desk
import ./train { ticks_per_minute }
import ./views/clock { ShiftClock }
import ./views/diagram { Diagram, Period }
import ./views/map { LineMap }
import ./views/roster { Roster }

view Page() {
  <div class="page">
    <header class="row">
      <h1>"Too Long for the Loop"</h1>
      <p class="tally">
        "{desk.shift.delivered()} of {desk.shift.runs.size} delivered · {desk.shift.score()} points"
      </p>
      <ShiftClock/>
    </header>
    <main>
      <LineMap/>
      <p class="answer" role="status" class.refusal={desk.answer.is_refusal}>{desk.answer.text}</p>
      <aside><Roster/></aside>
      <Diagram shift={desk.shift} period={period_around(desk.shift.now)}/>
    </main>
    <dialog.ConfirmDialog/>
    <tooltips.Tooltips delay={600ms}/>
  </div>
}

// The diagram looks ahead as well as back, so that meetings can be planned.
fn period_around(now: Int) -> Period {
  from = max(0, now - 90 * ticks_per_minute)
  Period { from, to: from + 180 * ticks_per_minute }
}
