// Everything that the dispatcher looks at during a shift.
import ../desk
import ../train { ticks_per_minute }
import ./coach { Coach }
import ./diagram { Diagram, Period }
import ./map { LineMap }
import ./roster { Roster }

pub view Office() {
  <main class="office" class.lesson={desk.mode == :lesson}>
    <LineMap railroad={desk.shift.railroad} phase={desk.phase} is_playable={true}/>
    <p class="answer" role="status" class.refusal={desk.answer is :refusal(_)}>
      {desk.answer_text}
    </p>
    <aside>
      if desk.mode == :lesson { <Coach/> }
      <Roster/>
    </aside>
    <Diagram shift={desk.shift} period={period_around(desk.shift.now)} cursor={desk.shift.now}/>
  </main>
}

// The diagram looks ahead as well as back, so that meetings can be planned.
fn period_around(now: Int) -> Period {
  from = max(0, now - 90 * ticks_per_minute)
  Period { from, to: from + 180 * ticks_per_minute }
}
