// The shift that's on the screen, and the clock that drives it. answers.stet words what it says.
import router
import widgets/dialog
import widgets/toasts
import ./answers { Answer }
import ./attempt { Attempt }
import ./interlocking { Locked }
import ./leftovers
import ./lesson
import ./orders { Order }
import ./railroad { Refusal }
import ./saves
import ./scores
import ./timetable { Duty, timetable }
import ./train { Train, ticks_per_minute }

const milliseconds_per_tick = 150.0
const lesson_speed = 4

// Behind the welcome screen, the lesson plays by itself.
pub type Mode = welcome | lesson | shift(Duty)

pub var mode = Mode.welcome
pub var attempt = lesson.opening()
pub var steps_done = 0
pub var answer = answers.greeting
pub var speed = lesson_speed
pub var is_paused = false

// How much of the next tick has passed, so that cars can glide between ticks.
pub var phase = 0.0
pub var shows_help = false
pub var shows_rewind = false
var is_asking = false
var has_warned = false

pub live shift = @attempt.history.shift
pub live answer_text = @answer.text(@shift.railroad)
pub live is_over = @attempt.is_over()

// The lesson has no going back.
pub live may_go_back = @mode is :shift(_)
pub live can_take_back = @may_go_back and not @is_over and not @attempt.history.moves.is_empty()

pub live next_step = if @mode is :shift(_) { none } else { lesson.steps.get(@steps_done) }

// The order that the lesson is waiting for.
pub live wanted = if @next_step is some(step) and @shift.railroad.is_still() {
  step.order
} else {
  none
}

task demonstrate {
  run while @mode == :welcome

  loop {
    await sleep(700ms)
    if @wanted is some(order) { give(order) }
    if @next_step is none and @shift.railroad.is_still() { begin(:welcome) }
  }
}

task keep_time {
  run while not (@is_paused or @shows_help or @shows_rewind or @is_asking or @is_over)
    and @wanted is none

  var last_frame = await Window.next_frame()
  loop {
    frame = await Window.next_frame()

    // A hidden tab gets no frames, and the trains shouldn't leap when it comes back.
    @phase += min(frame - last_frame, 300.0) * F64(@speed) / milliseconds_per_tick
    last_frame = frame
    while @phase >= 1.0 {
      @phase -= 1.0
      if not @is_over { tick() }
    }
  }
}

fn tick() {
  @attempt.tick()
  if @shift.now % ticks_per_minute == 0 or @is_over { save() }
  for run in @shift.runs {
    if run.progress == :delivered and run.marks.last()?.tick == @shift.now {
      toasts.show("{run.train.title()} is delivered, for {run.points()} points.", kind: :success)
    }
  }
}

task keep_score {
  run while @is_over

  if @mode is :shift(duty) { scores.record(duty, @attempt) }
}

task warn_of_a_failed_save {
  run while (saves.has_failed or scores.has_failed) and not @has_warned

  toasts.show(
    "This browser won't save. You can play on, but your shift and score may be lost when you leave.",
    kind: :warning,
    duration: 10s,
  )
  @has_warned = true
}

task guard_the_shift {
  run while saves.has_failed and @mode is :shift(_) and not @is_over

  await router.ask_before_leaving("Leave this shift? It won't be saved.")
}

fn save() {
  if @mode is :shift(duty) { saves.save(duty, @attempt) }
}

pub action begin(next: Mode) {
  skip if running

  :shift(duty) = next else return sit_down(next, lesson.opening())
  detail = "The browser keeps only one shift, and the one that's saved isn't finished."
  if saves.has_unfinished_shift()
      and not await ask("Replace the saved shift?", detail, "Replace it") {
    return
  }

  sit_down(next, Attempt(timetable(duty.traffic, duty.seed)))
  save()
}

pub fn go_on() {
  // A tab that was asleep may not have heard of the latest save.
  saves.look()
  :shift(duty, saved) = saves.found else return
  sit_down(:shift(duty), saved)
  pause_with(answers.resumed(@shift.now))
}

fn sit_down(next: Mode, take work: Attempt) {
  if next is :shift(duty) {
    // The address can then be sent to someone who wants to try the same trains.
    router.replace("?traffic={duty.traffic.name}&timetable={duty.seed}")
  }

  @attempt = work
  @mode = next
  @answer = if next == :lesson { answers.lesson_greeting } else { answers.greeting }
  @steps_done = 0
  set_speed(if next is :shift(_) { 1 } else { lesson_speed })
}

pub fn show_help(is_shown: Bool) { @shows_help = is_shown }

pub fn show_rewind(is_shown: Bool) { @shows_rewind = is_shown }

pub fn toggle_pause() {
  if @is_paused { return start_clock() }
  @is_paused = true
  if not @is_over { save() }
}

pub fn set_speed(times: Int) {
  @speed = times
  start_clock()
}

fn start_clock() {
  @is_paused = false
  @answer = @answer.once_unpaused()
}

pub fn give(order: Order) {
  if @next_step is not none and @wanted != order {
    @answer = answers.outside_the_ring
    return
  }

  @attempt.give(order) catch error {
    @answer = match error {
      Refusal(refusal) => answers.refused(refusal)
      Locked(locked) => answers.locked_out(locked)
    }

    return
  }

  if @next_step is not none { @steps_done += 1 }
  @answer = answers.carried_out(@shift.railroad, order)
  save()
}

pub fn write_off(train: Train) {
  var detail = "It leaves with the cars that it has now, and doesn't count as delivered. "
    + "Nor will any other train whose cars it takes."
  if leftovers.warning(@shift.railroad, train) is some(warning) { detail += " {warning}" }
  if await ask("Write off {train.title()}?", detail, "Send it away") { give(:send_away(train)) }
}

pub fn end_early() {
  detail = "Trains that haven't been delivered will score nothing."
  if await ask("End the shift now?", detail, "End it") {
    @attempt.end_early()
    save()
  }
}

pub action take_back() {
  skip if running

  if not @can_take_back or not await agrees_to_practice() { return }
  move = @attempt.take_back()
  pause_with(answers.taken_back(@shift.railroad, move))
  save()
}

pub action work_from(minute: Int) {
  skip if running

  if not await agrees_to_practice() { return }
  @attempt.work_from(minute)
  @shows_rewind = false
  pause_with(answers.rewound(@shift.now))
  save()
}

fn agrees_to_practice() -> Bool {
  detail = "A shift that has gone back is practice from then on. Its score is shown, but never "
    + "becomes a best score. A best that you've already earned stands."
  @attempt.is_practice or await ask("Go back, and make this practice?", detail, "Make it practice")
}

fn pause_with(take said: Answer) {
  @answer = said
  @is_paused = true
  @phase = 0.0
}

// The trains wait while the dispatcher makes up their mind.
fn ask(question: Str, detail: Str, accept: Str) -> Bool {
  @is_asking = true
  is_sure = await dialog.confirm(question, detail: detail, accept: accept, is_destructive: true)
  @is_asking = false
  is_sure
}
