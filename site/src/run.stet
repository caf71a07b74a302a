// The record of one train's trip: where its engine was at each moment, and where it lost time.
import ./cut { Cut }
import ./delay { Delay, cause_of }
import ./line { Cell, line_length, tunnel_post }
import ./lost_time { LostTime, keeps_past_delays, ticks_lost }
import ./railroad { Railroad }
import ./safety { is_leaving_by, is_on_line }
import ./train { Car, Train, delivered_train, is_whole, ticks_per_minute }

pub const full_points = 100
const least_points = 25

pub data Mark { tick: Int, post: Int }

pub type Progress = expected | held_outside | on_line | delivered | written_off

pub type Run {
  pub readonly train: Train,
  pub readonly progress: Progress = :expected,
  pub readonly lost_time: LostTime = LostTime(),
  // Where the engine's speed changed, and lastly where it is now.
  pub readonly marks: List<Mark> = [],
  // The engine's pace since the last change. It's negative going north, and 0 at a stand.
  motion: Int? = none,
}

pub fn Run.new(train: Train) -> Run { Run { train } }

pub fn Run.is_over(self) -> Bool { @progress is :delivered | :written_off }

pub fn Run.delays(self) -> [Delay] { @lost_time.delays }

pub fn Run.lateness(self) -> Int {
  claim result == ticks_lost(@delays())

  @lost_time.total()
}

pub fn Run.minutes_late(self) -> Int { @lateness() / ticks_per_minute }

// Passengers mind being late three times as much as freight does.
pub fn Run.points(self) -> Int {
  claim (result > 0) == (@progress == :delivered)

  if @progress != :delivered { return 0 }
  penalty = if @train.kind == :passenger { @minutes_late() } else { @minutes_late() / 3 }
  max(full_points - penalty, least_points)
}

// Where and when the train starts and finishes if nothing holds it up.
pub fn Run.plan(self) -> (Mark, Mark) {
  start = Mark { tick: @train.due, post: tunnel_post(@train.direction.opposite()) }
  (
    start,
    Mark {
      tick: start.tick + line_length * @train.kind.pace,
      post: start.post + line_length * @train.direction.step,
    },
  )
}

// A run doesn't change before it's due or after it's over, and in between it's kept up to date.
pub spec fn keeps_up(was: Run, run: Run, cuts: [Cut], now: Int) -> Bool {
  if was.progress is :delivered | :written_off or now < was.train.due { return identical(run, was) }
  run.train == was.train and is_up_to_date(run, cuts)
}

// The run's progress is true to where its engine is. So a train only ever becomes delivered by
// leaving whole, at its own end of the line.
spec fn is_up_to_date(run: Run, cuts: [Cut]) -> Bool {
  engine = Car { train: run.train, place: 0 }
  match run.progress {
    :expected => false
    :held_outside => not is_on_line(cuts, engine)
    :on_line => any cut in cuts { cut.cars.has(engine) and not cut.is_leaving }
    :delivered => any cut in cuts { delivers(cut, run.train) }
    :written_off => any cut in cuts {
      cut.cars.has(engine) and cut.is_leaving and not delivers(cut, run.train)
    }
  }
}

spec fn delivers(cut: Cut, train: Train) -> Bool {
  is_leaving_by(cut, train.direction) and is_whole(train, cut.cars)
}

// A delay never changes once another has followed it. From the first one on, they add up to how
// far the train is behind its plan, whenever it's in its tunnel or right at a post.
pub spec fn counts_time_once(was: Run, run: Run, cuts: [Cut], now: Int) -> Bool {
  if was.progress is :delivered | :written_off or now < was.train.due { return true }
  if not keeps_past_delays(was.delays(), run.delays()) { return false }
  (train, lost) = (run.train, ticks_lost(run.delays()))
  if was.delays().is_empty() { return lost == 0 }
  if run.progress == :held_outside { return lost == now - train.due }
  any cut in cuts {
    cut.cars.has(train.engine()) and is_late_by(lost, train, cut, now)
  }
}

spec fn is_late_by(ticks: Int, train: Train, cut: Cut, now: Int) -> Bool {
  post = cut.engine_cell(train).post
  posts_run = if train.direction == :south { post + 1 } else { line_length - post }
  (cut.stride?.ticks_done else 0) != 0 or ticks == now - train.due - posts_run * train.kind.pace
}

// Call this after every tick.
pub fn Run.observe(edit self, railroad: Railroad, now: Int) {
  claim keeps_up(old self, self, railroad.cuts, now)
  claim counts_time_once(old self, self, railroad.cuts, now)

  if @is_over() or now < @train.due { return }
  cut = railroad.cut_of(@train) else {
    @progress = :held_outside
    @lost_time.catch_up(now - @train.due, now)
    @lost_time.note(@train, :outside, railroad, Cell { post: @plan().0.post }, now)
    return
  }

  cell = cut.engine_cell(@train)
  here = Mark { tick: now, post: cell.post }
  @mark(here, cut)
  @lost_time.catch_up(now - @train.due - @ticks_earned(here, cut), now)
  if cut.is_leaving and cut.heading is some(end) {
    @progress = if delivered_train(cut.cars, end) == @train { :delivered } else { :written_off }
    return
  }

  @progress = :on_line
  if cause_of(railroad, cut, @train) is some(cause) {
    @lost_time.note(@train, cause, railroad, cell, now)
  } else {
    @lost_time.note_running()
  }
}

fn Run.mark(edit self, here: Mark, cut: Cut) {
  motion = cut.stride.map(stride => stride.pace * stride.direction.step) else 0
  _ = @marks.pop()
  if @motion != motion and not cut.is_leaving { @marks.push(here) }
  @marks.push(here)
  @motion = motion
}

// How long the train would have taken to come this far at full speed.
fn Run.ticks_earned(self, here: Mark, cut: Cut) -> Int {
  pace = @train.kind.pace
  part = cut.stride.map(it => it.direction.step * it.ticks_done * pace / it.pace) else 0
  ((here.post - @plan().0.post) * pace + part) * @train.direction.step
}
