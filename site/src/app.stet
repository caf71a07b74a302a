import widgets/dialog
import widgets/toasts
import widgets/tooltips
import ./desk
import ./scores
import ./views/clock { ShiftClock }
import ./views/help { Help, press }
import ./views/going_back { GoingBack, Rewind }
import ./views/office { Office }
import ./views/report { Report }
import ./views/welcome { Welcome }

view Page() {
  task start_each_screen_at_the_top {
    restart on desk.mode, desk.is_over

    Window.scroll_to("top")
  }

  <div id="top" class="page" on.keydown={press(event)}>
    <header class="row" class.at-work={desk.mode != :welcome and not desk.is_over}>
      <h1>"Too Long for the Loop"</h1>
      if desk.mode != :welcome {
        if desk.is_over { <AfterShift/> } else { <DuringShift/> }
      }
    </header>
    if desk.mode == :welcome {
      <Welcome/>
    } else if desk.is_over {
      <main class="stack report" aria-label="Shift report"><Report shift={desk.shift}/></main>
    } else {
      <Office/>
    }
    if desk.shows_help { <Help/> }
    if desk.shows_rewind { <Rewind/> }
    <dialog.ConfirmDialog/>
    <toasts.ToastList/>
    <tooltips.Tooltips delay={500ms}/>
  </div>
}

view DuringShift() {
  <Tally>
    "{desk.shift.delivered()} of {desk.shift.runs.size} delivered · "
    <span class="points">"{desk.shift.score()} points"</span>
  </Tally>
  <ShiftClock/>
  if desk.may_go_back { <GoingBack/> }
  <button on.click={desk.show_help(true)}>"Help"</button>
  if desk.mode == :lesson {
    <button on.click={desk.begin(:welcome)}>"Leave lesson"</button>
  } else {
    <button on.click={await desk.end_early()}>"End shift"</button>
  }
}

view AfterShift() {
  if desk.mode is :shift(duty) {
    <Tally>"{duty.title()} · your best is {scores.best(duty)}"</Tally>
  }
  <button on.click={desk.begin(desk.mode)}>"Work it again"</button>
  <button class="primary" on.click={desk.begin(:welcome)}>"Choose a shift"</button>
}

view Tally(children: view()) {
  <p class="standing" class.beside-clock={not desk.is_over}>
    <span class="tally">children()</span>
    if desk.attempt.is_practice { " " <strong class="badge warning">"Practice"</strong> }
  </p>
}
