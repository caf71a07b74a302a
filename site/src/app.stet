import widgets/tooltips
import ./desk
import ./views/clock { ShiftClock }
import ./views/map { LineMap }

view Page() {
  <div class="page">
    <header class="row">
      <h1>"Too Long for the Loop"</h1>
      <ShiftClock/>
    </header>
    <main>
      <LineMap/>
      <p class="answer" role="status" class.refusal={desk.answer.is_refusal}>{desk.answer.text}</p>
    </main>
    <tooltips.Tooltips delay={600ms}/>
  </div>
}
