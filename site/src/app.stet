import widgets/dialog
import widgets/tooltips
import ./desk
import ./views/clock { ShiftClock }
import ./views/office { Office }
import ./views/report { Report }

view Page() {
  <div class="page">
    <header class="row">
      <h1>"Too Long for the Loop"</h1>
      if desk.is_over { <AfterShift/> } else { <DuringShift/> }
    </header>
    if desk.is_over {
      <main class="stack report" aria-label="Shift report"><Report shift={desk.shift}/></main>
    } else {
      <Office/>
    }
    <dialog.ConfirmDialog/>
    <tooltips.Tooltips delay={500ms}/>
  </div>
}

view DuringShift() {
  <p class="tally">
    "{desk.shift.delivered()} of {desk.shift.runs.size} delivered · {desk.shift.score()} points"
  </p>
  <ShiftClock/>
  <button on.click={await desk.end_early()}>"End shift"</button>
}

view AfterShift() {
  <button on.click={desk.begin()}>"Work it again"</button>
}
