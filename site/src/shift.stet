// One shift at the desk: the railroad, its clock, and the record of what has happened.
import ./cut { Cut }
import ./delay { Delay }
import ./line { line_length }
import ./meetings { Meetings, forgets_none }
import ./orders {
  Order, carry_out, clears_an_open_exit, locks_safely, moves_no_other_switch,
  starts_the_right_train, throws_safely, turns_no_train,
}
import ./railroad { Railroad }
import ./run { Run, counts_time_once, keeps_up }
import ./safety {
  counts_each_car, counts_each_cut, couples_gently, is_about_to_vanish, is_on_line, keeps_locks,
  moves_no_car, passes_no_stop, times_on_line,
}
import ./train { Car, Train, ticks_per_minute }

pub const shift_length = 8 * 60 * ticks_per_minute

pub type Shift {
  pub readonly railroad: Railroad = Railroad(),
  pub readonly runs: List<Run>,
  pub readonly meetings: Meetings = Meetings(),
  pub readonly now: Int = 0,
  // The railroad as it was at each whole minute.
  pub readonly film: List<Railroad> = [Railroad()],
}
  // The meetings and the page tell trains apart by their numbers.
  claim every later in 0..@runs.size {
    every earlier in 0..later { @runs[earlier].train.number != @runs[later].train.number }
  }
  // A train that's still awaited has no car on the line, so none is ever let in twice.
  claim every run in @runs {
    if is_awaited(run) { is_absent(@railroad.cuts, run.train) }
  }
  // One that's on the line has its engine there, and can't be gone before it's seen to leave.
  claim every run in @runs {
    if run.progress == :on_line {
      is_at_work(@railroad.cuts, run.train) and run.train.due <= @now
    }
  }

spec fn is_awaited(run: Run) -> Bool { run.progress is :expected | :held_outside }

spec fn is_absent(cuts: [Cut], train: Train) -> Bool {
  every car: Car {
    if car.train == train { times_on_line(cuts, car) == 0 }
  }
}

spec fn is_at_work(cuts: [Cut], train: Train) -> Bool {
  engine = Car { train, place: 0 }
  times_on_line(cuts, engine) > 0 and not is_about_to_vanish(cuts, engine)
}

pub fn Shift.new(trains: [Train]) -> Shift {
  require every later in 0..trains.size {
    every earlier in 0..later { trains[earlier].number != trains[later].number }
  }

  Shift { runs: trains.map(train => Run(train)) }
}

// The shift waits for the last train to be out of sight.
pub fn Shift.is_over(self) -> Bool {
  @now >= shift_length
    or (@runs.all(run => run.is_over()) and not @railroad.cuts.any(cut => cut.is_leaving))
}

pub fn Shift.delivered(self) -> Int { @runs.count(run => run.progress == :delivered) }

pub fn Shift.score(self) -> Int { @runs.sum(run => run.points()) }

// Every delay of a minute or more, in the order that they began.
pub fn Shift.delays(self) -> List<Delay> {
  claim is_permutation(
    result,
    @runs.flat_map(run => run.delays()).filter(delay => delay.lost >= ticks_per_minute),
  )
  claim every i in 1..result.size { result[i - 1].began.tick <= result[i].began.tick }

  @runs.flat_map(run => run.delays()).filter(it => it.minutes() > 0).sorted_by(it => it.began.tick)
}

pub fn Shift.give(edit self, order: Order) {
  claim throws_safely(old @railroad, order, @railroad)
  claim moves_no_other_switch(old @railroad, order, @railroad)
  claim clears_an_open_exit(old @railroad, order, @railroad)
  claim locks_safely(old @railroad, order, @railroad)
  claim turns_no_train(old @railroad, order, @railroad)
  claim starts_the_right_train(old @railroad, order, @railroad)
  claim moves_no_car(old @railroad.cuts, @railroad.cuts)

  // No order changes the record, and one that's refused changes nothing.
  claim @now == old @now and identical(@runs, old @runs) and identical(@meetings, old @meetings)
  claim if fails { identical(self, old self) }

  carry_out(edit @railroad, order)
}

pub fn Shift.tick(edit self) {
  spec before = old @railroad
  claim @now == old @now + 1
  claim passes_no_stop(before.interlocking.routes, before.cuts, @railroad.cuts)
  claim couples_gently(before.cuts, @railroad.cuts)

  // Time alone moves no switch, clears no signal, and unlocks no route ahead of its train.
  claim @railroad.interlocking.lies == before.interlocking.lies
  claim every route in @railroad.interlocking.routes { before.interlocking.routes.has(route) }
  claim keeps_locks(before.interlocking.routes, @railroad.interlocking.routes, @railroad.cuts)

  // Cars only come with a train that's due, and only go by leaving through a tunnel.
  claim only_due_cars_appear(before.cuts, @railroad.cuts, old @runs, @now)
  claim every car: Car {
    if is_on_line(before.cuts, car) {
      is_on_line(@railroad.cuts, car) or is_about_to_vanish(before.cuts, car)
    }
  }

  claim @runs.size == (old @runs).size
  claim every i, run in @runs { keeps_up((old @runs)[i], run, @railroad.cuts, @now) }
  claim every i, run in @runs { counts_time_once((old @runs)[i], run, @railroad.cuts, @now) }
  claim forgets_none(old @meetings.all, @meetings.all)

  proof counts_each_car(@railroad.cuts)
  @now += 1
  admit_due(edit @railroad, @runs, @now)
  prove every car: Car {
    if is_about_to_vanish(@railroad.cuts, car) { is_about_to_vanish(old @railroad.cuts, car) }
  }

  @railroad.tick()
  proof counts_each_car(@railroad.cuts)

  // If a train has any car out, and isn't over, then its run is about to find its engine.
  prove every run in @runs {
    (is_on_line(@railroad.cuts, Car { train: run.train, place: 0 }) and run.train.due <= @now)
      or (run.progress != :on_line
        and (if is_awaited(run) { is_absent(@railroad.cuts, run.train) }))
  }

  // A car is in only one cut, so one that's staying can't also be about to vanish.
  prove every car: Car {
    if any cut in @railroad.cuts { cut.cars.has(car) and not cut.is_leaving } {
      not is_about_to_vanish(@railroad.cuts, car)
    }
  } by {
    counts_each_cut(@railroad.cuts, car)
  }

  for edit run in @runs { run.observe(@railroad, @now) }
  @meetings.observe(@runs.map(run => run.train), @railroad, @now)
  if @now % ticks_per_minute == 0 { @film.push(@railroad) }
}

fn admit_due(edit railroad: Railroad, runs: [Run], now: Int) {
  proved require every later in 0..runs.size {
    every earlier in 0..later { runs[earlier].train.number != runs[later].train.number }
  }

  proved require every run in runs {
    if is_awaited(run) { is_absent(railroad.cuts, run.train) }
  }

  claim only_adds_arrivals(old railroad, railroad)
  claim only_due_cars_appear(old railroad.cuts, railroad.cuts, runs, now)
  claim every car: Car {
    times_on_line(railroad.cuts, car) >= times_on_line(old railroad.cuts, car)
  }

  for run in runs {
    if run.progress is :expected | :held_outside and run.train.due <= now {
      _ = railroad.admit(run.train)
    }
  }
}

// Nothing has changed, but that there may be new cuts standing in the tunnels.
spec fn only_adds_arrivals(before: Railroad, after: Railroad) -> Bool {
  after.interlocking == before.interlocking and every cut in after.cuts {
    before.cuts.has(cut)
      or (not cut.is_leaving and every cell in cut.cells { not (0 <= cell.post < line_length) })
  }
}

// Any car that's new came with its engine, in a train that was awaited and due.
spec fn only_due_cars_appear(before: [Cut], after: [Cut], runs: [Run], now: Int) -> Bool {
  every car: Car {
    if times_on_line(after, car) > times_on_line(before, car) {
      times_on_line(after, Car { ..car, place: 0 }) > 0
        and car.train.due <= now
        and any run in runs { run.train == car.train and is_awaited(run) }
    }
  }
}
