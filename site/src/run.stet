// The record of one train's trip: where its engine was at each moment, and where it lost time.
import ./cut { Cut }
import ./delay { Cause, Delay, blocker_of, cause_of, ticks_in_the_way }
import ./line { Cell, line_length, tunnel_post }
import ./railroad { Railroad }
import ./safety { is_leaving_by, is_on_line }
import ./train { Car, Train, delivered_train, is_whole, ticks_per_minute }

pub const full_points = 100
const least_points = 25

// Part of a delay that has a reason of its own is reported apart once it has lasted this long.
const long_wait = 10 * ticks_per_minute

pub data Mark { tick: Int, post: Int }

pub type Progress = expected | held_outside | on_line | delivered | written_off

pub type Run {
  pub readonly train: Train,
  pub readonly progress: Progress = :expected,
  pub readonly delays: List<Delay> = [],
  // While the train stands whole after shunting, the delays that the stand would be by itself.
  // Their time is still counted as the shunting's.
  pub readonly stand: List<Delay> = [],
  // Where the engine's speed changed, and lastly where it is now.
  pub readonly marks: List<Mark> = [],
  // The engine's pace since the last change. It's negative going north, and 0 at a stand.
  motion: Int? = none,
  is_delayed: Bool = false,
  // Since when the train has waited at a signal, or in its tunnel, with no other in the way.
  free_since: Mark? = none,
}

pub fn Run.new(train: Train) -> Run { Run { train } }

pub fn Run.is_over(self) -> Bool { @progress is :delivered | :written_off }

pub fn Run.lateness(self) -> Int {
  claim result == ticks_lost(@delays)

  @delays.sum(delay => delay.lost)
}

pub fn Run.minutes_late(self) -> Int { @lateness() / ticks_per_minute }

// Passengers mind being late three times as much as freight does.
pub fn Run.points(self) -> Int {
  claim (result > 0) == (@progress == :delivered)

  if @progress != :delivered { return 0 }
  penalty = if @train.kind == :passenger { @minutes_late() } else { @minutes_late() / 3 }
  max(full_points - penalty, least_points)
}

// Where and when the train starts and finishes if nothing holds it up.
pub fn Run.plan(self) -> (Mark, Mark) {
  start = Mark { tick: @train.due, post: tunnel_post(@train.direction.opposite()) }
  (
    start,
    Mark {
      tick: start.tick + line_length * @train.kind.pace,
      post: start.post + line_length * @train.direction.step,
    },
  )
}

// A run doesn't change before it's due or after it's over, and in between it's kept up to date.
pub spec fn keeps_up(was: Run, run: Run, cuts: [Cut], now: Int) -> Bool {
  if was.progress is :delivered | :written_off or now < was.train.due { return identical(run, was) }
  run.train == was.train and is_up_to_date(run, cuts)
}

// The run's progress is true to where its engine is.
spec fn is_up_to_date(run: Run, cuts: [Cut]) -> Bool {
  engine = Car { train: run.train, place: 0 }
  match run.progress {
    :expected => false
    :held_outside => not is_on_line(cuts, engine)
    :on_line => any cut in cuts { cut.cars.has(engine) and not cut.is_leaving }
    :delivered => any cut in cuts { delivers(cut, run.train) }
    :written_off => any cut in cuts {
      cut.cars.has(engine) and cut.is_leaving and not delivers(cut, run.train)
    }
  }
}

spec fn delivers(cut: Cut, train: Train) -> Bool {
  is_leaving_by(cut, train.direction) and is_whole(train, cut.cars)
}

spec fn ticks_lost(delays: [Delay]) -> Int { delays.sum(delay => delay.lost) }

spec fn keeps_past_delays(before: [Delay], after: [Delay]) -> Bool {
  after.size >= before.size and every i in 0..before.size - 1 { identical(after[i], before[i]) }
}

// A delay never changes once another has followed it. From the first one on, they add up to how
// far the train is behind its plan, whenever it's in its tunnel or right at a post.
pub spec fn counts_time_once(was: Run, run: Run, cuts: [Cut], now: Int) -> Bool {
  if was.progress is :delivered | :written_off or now < was.train.due { return true }
  if not keeps_past_delays(was.delays, run.delays) { return false }
  (train, lost) = (run.train, ticks_lost(run.delays))
  if was.delays.is_empty() { return lost == 0 }
  if run.progress == :held_outside { return lost == now - train.due }
  any cut in cuts {
    cut.cars.has(train.engine()) and is_late_by(lost, train, cut, now)
  }
}

spec fn is_late_by(ticks: Int, train: Train, cut: Cut, now: Int) -> Bool {
  post = cut.engine_cell(train).post
  posts_run = if train.direction == :south { post + 1 } else { line_length - post }
  (cut.stride?.ticks_done else 0) != 0 or ticks == now - train.due - posts_run * train.kind.pace
}

// Call this after every tick.
pub fn Run.observe(edit self, railroad: Railroad, now: Int) {
  // A train only ever becomes delivered by leaving whole, at its own end of the line.
  claim if @progress == :delivered and old @progress != :delivered {
    any cut in railroad.cuts { delivers(cut, @train) }
  }

  claim keeps_up(old self, self, railroad.cuts, now)
  claim counts_time_once(old self, self, railroad.cuts, now)

  if @is_over() or now < @train.due { return }
  cut = railroad.cut_of(@train) else {
    @progress = :held_outside
    @charge(now - @train.due)
    @divide(now)
    @note(:outside, railroad, Cell { post: @plan().0.post }, now)
    return
  }

  cell = cut.engine_cell(@train)
  here = Mark { tick: now, post: cell.post }
  @mark(here, cut)
  @charge(now - @train.due - @ticks_earned(here, cut))
  @divide(now)
  if cut.is_leaving and cut.heading is some(end) {
    @progress = if delivered_train(cut.cars, end) == @train { :delivered } else { :written_off }
    return
  }

  @progress = :on_line
  if cause_of(railroad, cut, @train) is some(cause) {
    @note(cause, railroad, cell, now)
  } else {
    @is_delayed = false
    @free_since = none
    @stand.clear()
  }
}

fn Run.mark(edit self, here: Mark, cut: Cut) {
  motion = cut.stride.map(stride => stride.pace * stride.direction.step) else 0
  _ = @marks.pop()
  if @motion != motion and not cut.is_leaving { @marks.push(here) }
  @marks.push(here)
  @motion = motion
}

// How long the train would have taken to come this far at full speed.
fn Run.ticks_earned(self, here: Mark, cut: Cut) -> Int {
  pace = @train.kind.pace
  part = cut.stride.map(it => it.direction.step * it.ticks_done * pace / it.pace) else 0
  ((here.post - @plan().0.post) * pace + part) * @train.direction.step
}

// Whatever was lost since the last tick goes to the delay that was then under way.
fn Run.charge(edit self, lateness: Int) {
  lost = lateness - @lateness()
  if edit @delays.last() is some(delay) { delay.lost += lost }
  if edit @stand.last() is some(delay) { delay.lost += lost }
}

// A long stand is taken out of the shunting before it, and a long free stretch out of its wait.
fn Run.divide(edit self, now: Int) {
  claim ticks_lost(@delays) == ticks_lost(old @delays) and keeps_past_delays(old @delays, @delays)

  if @stand.first()?.began.tick == now - long_wait {
    stand = replace(edit @stand, [])
    @split_off(stand)
  }

  if @free_since is some(began) and began.tick == now - long_wait {
    wait = @delays[@delays.size - 1]
    if wait.began != began {
      @split_off([Delay { train: @train, cause: wait.cause, began, lost: long_wait }])
    }
  }
}

// Moves the end of the latest delay into these new ones.
fn Run.split_off(edit self, take parts: List<Delay>) {
  @delays[@delays.size - 1].lost -= parts.sum(delay => delay.lost)
  @delays.append(parts)
}

spec fn ticks_blamed(delays: [Delay], blocker: Train) -> Int {
  delays.sum(delay => ticks_in_the_way(delay, blocker))
}

// Once a train is shunting, its stops and starts are all one delay until it's under way again, or
// `divide` finds that it has stood for long.
fn Run.note(edit self, cause: Cause, railroad: Railroad, cell: Cell, now: Int) {
  claim ticks_lost(@delays) == ticks_lost(old @delays) and keeps_past_delays(old @delays, @delays)

  // Every tick of a delay counts toward its blame, however long it has lasted.
  claim every other: Train {
    ticks_blamed(@delays, other) + ticks_blamed(@stand, other)
      == ticks_blamed(old @delays, other)
        + (if cause == :shunting { 0 } else { ticks_blamed(old @stand, other) })
        + (if blocker_of(railroad, @train, cell) == other { 1 } else { 0 })
  }

  here = Mark { tick: now, post: cell.post }
  blocker = blocker_of(railroad, @train, cell)
  current = if @is_delayed { @delays.last()?.cause } else { none }
  was_long_free = @free_since is some(since) and now - since.tick >= long_wait
  if current != :shunting and (current != cause or (was_long_free and blocker is not none)) {
    @delays.push(Delay { train: @train, cause, began: here })
  }

  @is_delayed = true
  is_free = cause is :outside | :signal and blocker is none
  @free_since = if is_free { @free_since else here } else { none }
  if cause == :shunting {
    @stand.clear()
  } else if current == :shunting and @stand.last()?.cause != cause {
    @stand.push(Delay { train: @train, cause, began: here })
  }

  edit latest = if @stand.is_empty() { @delays } else { @stand }
  if blocker is some(other) { latest[latest.size - 1].blame(other) }
}
