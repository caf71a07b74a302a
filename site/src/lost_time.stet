// How one train's lost time is divided into delays. README.md has the rules, under "Delays".
import ./delay { Cause, Delay, blocker_of, ticks_in_the_way }
import ./line { Cell }
import ./railroad { Railroad }
import ./run { Mark }
import ./train { Train, ticks_per_minute }

// A stand after shunting, or a free stretch of a wait, is reported apart once it's this long.
const long_wait = 10 * ticks_per_minute

// What the train was doing at the latest tick.
type State =
  // It's whole and at full speed, or hasn't come yet, so no delay is under way.
  | running
  // The latest delay is a wait: in the tunnel, at a signal or for orders.
  | waiting(Stretch)
  // The latest delay is shunting, and the train is still at it.
  | shunting
  // The latest delay is shunting, but the train has since stood whole, and not yet for long. These
  // are the delays that the stand would be by itself. Their time still counts as the shunting's.
  | standing(List<Delay>, Stretch)

// The latest part of a wait. It's free at a signal or in a tunnel, while no train is in the way.
type Stretch = not_free | free(since: Mark) | long_free

pub type LostTime { pub readonly delays: List<Delay> = [], state: State = :running }

pub fn LostTime.new() -> LostTime { LostTime {} }

// The delays of a stand that may yet be taken out of the shunting.
pub fn LostTime.stand(self) -> [Delay] {
  if @state is :standing(stand, _) { stand } else { [] }
}

pub spec fn ticks_lost(delays: [Delay]) -> Int { delays.sum(delay => delay.lost) }

pub spec fn keeps_past_delays(before: [Delay], after: [Delay]) -> Bool {
  after.size >= before.size and every i in 0..before.size - 1 { identical(after[i], before[i]) }
}

pub fn LostTime.total(self) -> Int { @delays.sum(delay => delay.lost) }

// Each tick begins with this. Unless the train is leaving, `note` or `note_running` then says what
// it's doing now.
pub fn LostTime.catch_up(edit self, lateness: Int, now: Int) {
  @charge(lateness - @total())
  @divide(now)
}

// Whatever was lost since the last tick goes to the delay that was then under way.
fn LostTime.charge(edit self, lost: Int) {
  if edit @delays.last() is some(delay) { delay.lost += lost }
  if edit @state is :standing(stand, _) { stand[stand.size - 1].lost += lost }
}

// Nothing else decides that ten minutes are up.
fn LostTime.divide(edit self, now: Int) {
  claim ticks_lost(@delays) == ticks_lost(old @delays) and keeps_past_delays(old @delays, @delays)

  // A long stand ends the shunting, and is reported from its start.
  if @state is :standing(stand, stretch) and now - stand[0].began.tick == long_wait {
    split_off(edit @delays, stand)
    @state = :waiting(stretch)
  }

  // A long free stretch is a delay of its own, which it already is if the wait began with it.
  if @state is :waiting(:free(began)) and now - began.tick == long_wait {
    wait = @delays[@delays.size - 1]
    if wait.began != began {
      free = Delay { train: wait.train, cause: wait.cause, began, lost: long_wait }
      split_off(edit @delays, [free])
    }

    @state = :waiting(:long_free)
  }
}

// Moves the end of the latest delay into these new ones.
fn split_off(edit delays: List<Delay>, parts: [Delay]) {
  delays[delays.size - 1].lost -= parts.sum(delay => delay.lost)
  delays.extend(parts)
}

// Running ends any delay. A short stand stays part of the shunting before it.
pub fn LostTime.note_running(edit self) { @state = :running }

// One tick at which the train isn't running.
data Holdup { train: Train, cause: Cause, at: Mark, blocker: Train? }

spec fn ticks_blamed(delays: [Delay], blocker: Train) -> Int {
  delays.sum(delay => ticks_in_the_way(delay, blocker))
}

// The train is losing time, and its engine is at this cell.
pub fn LostTime.note(
  edit self,
  train: Train,
  cause: Cause,
  railroad: Railroad,
  cell: Cell,
  now: Int,
) {
  claim ticks_lost(@delays) == ticks_lost(old @delays) and keeps_past_delays(old @delays, @delays)

  // Every tick of a delay counts toward its blame, however long it has lasted.
  claim every other: Train {
    ticks_blamed(@delays, other) + ticks_blamed(@stand(), other)
      == ticks_blamed(old @delays, other)
        + (if cause == :shunting { 0 } else { ticks_blamed(old @stand(), other) })
        + (if blocker_of(railroad, train, cell) == other { 1 } else { 0 })
  }

  at = Mark { tick: now, post: cell.post }
  holdup = Holdup { train, cause, at, blocker: blocker_of(railroad, train, cell) }
  if cause == :shunting { @shunt(holdup) } else { @wait(holdup) }
}

// Shunting is one delay, with all of its short stands.
fn LostTime.shunt(edit self, holdup: Holdup) {
  match @state {
    :running | :waiting(_) => @delays.push(holdup.new_delay())
    :shunting | :standing(_, _) => holdup.add_to(edit @delays[@delays.size - 1])
  }

  @state = :shunting
}

// A stand after shunting is divided just as any other wait is, but is kept aside until it's long.
fn LostTime.wait(edit self, holdup: Holdup) {
  match edit @state {
    :running => {
      @delays.push(holdup.new_delay())
      @state = :waiting(holdup.stretch_after(:not_free))
    }
    :shunting => @state = :standing([holdup.new_delay()], holdup.stretch_after(:not_free))
    :waiting(stretch) => go_on_waiting(edit @delays, edit stretch, holdup)
    :standing(stand, stretch) => go_on_waiting(edit stand, edit stretch, holdup)
  }
}

// A wait is one delay until its cause changes, or a train in the way ends a long free stretch.
fn go_on_waiting(edit delays: List<Delay>, edit stretch: Stretch, holdup: Holdup) {
  ends_free_stretch = stretch == :long_free and holdup.blocker is not none
  if ends_free_stretch or delays[delays.size - 1].cause != holdup.cause {
    delays.push(holdup.new_delay())
  } else {
    holdup.add_to(edit delays[delays.size - 1])
  }

  stretch = holdup.stretch_after(stretch)
}

fn Holdup.stretch_after(self, stretch: Stretch) -> Stretch {
  is_free = @cause is :outside | :signal and @blocker is none
  if not is_free { :not_free } else if stretch == :not_free { :free(@at) } else { stretch }
}

fn Holdup.new_delay(self) -> Delay {
  var delay = Delay { train: @train, cause: @cause, began: @at }
  @add_to(edit delay)
  delay
}

fn Holdup.add_to(self, edit delay: Delay) {
  if @blocker is some(other) { delay.blame(other) }
}
