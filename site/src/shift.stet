// One shift at the desk: the railroad, its clock, and the record of what has happened.
import ./delay { Delay }
import ./meetings { Meetings }
import ./orders { Order, carry_out, locks_safely, throws_safely }
import ./railroad { Railroad }
import ./run { Run }
import ./safety { moves_no_car }
import ./train { Train, ticks_per_minute }

pub const shift_length = 8 * 60 * ticks_per_minute

pub type Shift {
  pub readonly railroad: Railroad = Railroad(),
  pub readonly runs: List<Run>,
  pub readonly meetings: Meetings = Meetings(),
  pub readonly now: Int = 0,
  // The railroad as it was at each whole minute.
  pub readonly film: List<Railroad> = [Railroad()],
}

pub fn Shift.new(trains: [Train]) -> Shift { Shift { runs: trains.map(train => Run(train)) } }

// The shift waits for the last train to be out of sight.
pub fn Shift.is_over(self) -> Bool {
  @now >= shift_length
    or (@runs.all(run => run.is_over()) and not @railroad.cuts.any(cut => cut.is_leaving))
}

pub fn Shift.delivered(self) -> Int { @runs.count(run => run.progress == :delivered) }

pub fn Shift.score(self) -> Int { @runs.sum(run => run.points()) }

// Every delay of a minute or more, in the order that they began.
pub fn Shift.delays(self) -> List<Delay> {
  claim is_permutation(
    result,
    @runs.flat_map(run => run.delays).filter(delay => delay.lost >= ticks_per_minute),
  )
  claim every i in 1..result.size { result[i - 1].began.tick <= result[i].began.tick }

  @runs.flat_map(run => run.delays).filter(it => it.minutes() > 0).sorted_by(it => it.began.tick)
}

pub fn Shift.give(edit self, order: Order) {
  claim throws_safely(old @railroad, order, @railroad)
  claim locks_safely(old @railroad, order, @railroad)
  claim moves_no_car(old @railroad.cuts, @railroad.cuts)

  // No order changes the record.
  claim @now == old @now and identical(@runs, old @runs) and identical(@meetings, old @meetings)

  carry_out(edit @railroad, order)
}

pub fn Shift.tick(edit self) {
  @now += 1
  for run in @runs {
    if run.progress is :expected | :held_outside and run.train.due <= @now {
      _ = @railroad.admit(run.train)
    }
  }

  @railroad.tick()
  for edit run in @runs { run.observe(@railroad, @now) }
  @meetings.observe(@runs)
  if @now % ticks_per_minute == 0 { @film.push(@railroad) }
}

// Runs until every train has stopped or gone.
pub fn Shift.settle(edit self) {
  @tick()
  while not @railroad.is_still() { @tick() }
}
