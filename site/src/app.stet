import widgets/dialog
import widgets/tooltips
import ./desk
import ./views/clock { ShiftClock }
import ./views/map { LineMap }
import ./views/roster { Roster }

view Page() {
  <div class="page">
    <header class="row">
      <h1>"Too Long for the Loop"</h1>
      <p class="tally">
        "{desk.shift.delivered()} of {desk.shift.runs.size} delivered · {desk.shift.score()} points"
      </p>
      <ShiftClock/>
    </header>
    <main>
      <LineMap/>
      <p class="answer" role="status" class.refusal={desk.answer.is_refusal}>{desk.answer.text}</p>
      <aside><Roster/></aside>
    </main>
    <dialog.ConfirmDialog/>
    <tooltips.Tooltips delay={600ms}/>
  </div>
}
