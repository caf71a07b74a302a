// The list of the shift's trains, with the controls of those that are on the line.
import ../crew
import ../cut { Cut }
import ../desk
import ../line { siding_length }
import ../livery { color_of }
import ../orders { Order }
import ../run { Run }
import ../status { consist_problem, status_of }
import ../train { Train }

pub view Roster() {
  <ul class="roster" aria-label="Trains" tabindex="-1">
    for run in desk.shift.runs.sorted_by(it => it.is_over()) key run.train.number {
      <Entry run={run}/>
    }
  </ul>
}

view Entry(run: Run) {
  cut = if run.progress == :on_line { desk.shift.railroad.cut_of(run.train) } else { none }

  <li
    class="entry"
    class.active={cut is not none}
    class.over={run.is_over()}
    data-train={run.train.number}
  >
    <div class="line">
      <strong>{run.train.title()}</strong>
      <span class="muted">{run.train.direction.bound}</span>
      if run.minutes_late() > 0 { <span class="late">"+{run.minutes_late()} min"</span> }
    </div>
    <Consist train={run.train}/>
    <div class="line">
      <span class="doing">{status_of(run, desk.shift.railroad)}</span>
      if cut is some(cars) and consist_problem(run.train, cars) is some(problem) {
        <span class="problem">{problem}</span>
      }
    </div>
    if cut is some(cars) { <Throttle train={run.train} cut={cars}/> }
  </li>
}

// The cars that won't fit in a siding are drawn hollow.
view Consist(train: Train) {
  <div class="consist" style.color={color_of(train)}>
    for place in 0..train.length { <i class.beyond={place >= siding_length}></i> }
    <small>"{train.length} cars{if train.is_overlong() { ", too long" } else { "" }}"</small>
  </div>
}

view Throttle(train: Train, cut: Cut) {
  back = train.direction.opposite()

  <div class="row">
    <div class="segmented" role="group" aria-label="Orders for {train.title()}">
      <Choice
        word="Back"
        train={train}
        order={:drive(train, back)}
        is_chosen={cut.heading == back}
      />
      <Choice word="Stop" train={train} order={:halt(train)} is_chosen={cut.heading is none}/>
      <Choice
        word="Ahead"
        train={train}
        order={:drive(train, train.direction)}
        is_chosen={cut.heading == train.direction}
      />
    </div>
    if crew.waiting_for(desk.shift.railroad, cut) == :tunnel {
      <button class="small danger" on.click={await desk.write_off(train)}>"Write off"</button>
    }
  </div>
}

view Choice(word: Str, train: Train, order: Order, is_chosen: Bool) {
  <button
    class="small"
    aria-label="{word} {train.number}"
    aria-pressed={is_chosen}
    on.click={desk.give(order)}
  >
    {word}
  </button>
}
