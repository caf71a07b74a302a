// Why a train is losing time, and which other train is in its way.
import ./crew
import ./cut { Cut }
import ./line { Cell, Track, is_in_tunnel, last_station, switches_between }
import ./railroad { Railroad }
import ./run { Mark }
import ./train { Train, ticks_per_minute }

// A train coming the other way is a reason to wait once it has reached the next station.
const posts_to_next_meet = 27

const minutes_of_warning = 5

pub type Cause = outside | signal | halted | shunting

pub data Delay {
  train: Train,
  cause: Cause,
  began: Mark,
  lost: Int = 0,
  // For how many ticks each train was in the way.
  blockers: Map<Train, Int> = Map(),
}

pub fn Delay.minutes(self) -> Int { @lost / ticks_per_minute }

// The minute to go back to, for time to do something about this delay.
pub fn Delay.minute_to_retry(self) -> Int {
  max(@began.tick / ticks_per_minute - minutes_of_warning, 0)
}

pub spec fn ticks_in_the_way(delay: Delay, blocker: Train) -> Int {
  delay.blockers.get(blocker) else 0
}

pub fn Delay.blame(edit self, blocker: Train) {
  claim every other: Train {
    ticks_in_the_way(self, other)
      == ticks_in_the_way(old self, other) + (if other == blocker { 1 } else { 0 })
  }

  @blockers.get_or_insert(blocker, 0) += 1
}

// The train that was in the way for longest. A tie goes to the first.
pub fn Delay.blocker(self) -> Train? {
  claim (result is none) == @blockers.is_empty()
  claim if result is some(worst) {
    every _, ticks in @blockers { ticks <= ticks_in_the_way(self, worst) }
  }

  @blockers.keys().max_by(blocker => @blockers.get(blocker) else 0)
}

pub fn cause_of(railroad: Railroad, cut: Cut, train: Train) -> Cause? {
  if cut.cars != train.cars() { return :shunting }
  if cut.stride is some(stride) {
    return if stride.pace == train.kind.pace { none } else { :shunting }
  }

  if cut.heading is none { return :halted }
  if cut.heading != train.direction { return :shunting }
  if crew.waiting_for(railroad, cut) is some(:signal(_)) { :signal } else { :shunting }
}

// A car that a train sees ahead of it. It's in line if the rails lead to it, as the switches lie.
data Sighting { train: Train, post: Int, is_in_line: Bool, cut: read Cut }

// The nearest train that's in the way of this one, whose engine is at `from`. Each of the next
// three functions is one reason for being in the way.
pub fn blocker_of(railroad: Railroad, train: Train, from: Cell) -> Train? {
  var ahead = from
  for _ in 0..posts_to_next_meet {
    ahead = railroad.interlocking.cell_after(ahead, train.direction)
    for track in Track.all {
      cut = railroad.cut_at(Cell { ..ahead, track }) else continue
      if keeper_of(train, from, cut, ahead.post) is some(keeper) { return keeper }
      car = cut.cars.get(ahead.post - cut.cell_of(0).post) else continue
      seen = Sighting { train: car.train, post: ahead.post, is_in_line: track == ahead.track, cut }
      if seen.takes_the_route_of(train, from) or seen.is_coming_toward(train, from) {
        return seen.train
      }
    }
  }

  none
}

// A train that keeps this one in its tunnel by standing in the nearest station is in its way on
// either track. It's only found at a post of that station, so any car that's nearer comes first.
fn keeper_of(train: Train, from: Cell, cut: Cut, post: Int) -> Train? {
  end = train.direction.opposite()
  if not is_in_tunnel(from.post) or cut.is_rolling() { return none }
  if last_station(end).spans(post) { cut.train_nearing(end) } else { none }
}

// Any other train is in the way on the route ahead, or on the switch at that route's far end. A
// switch that's right in front of the engine is where the route starts, so it isn't counted.
fn Sighting.takes_the_route_of(self, train: Train, from: Cell) -> Bool {
  start = from.post + train.direction.step
  @is_in_line and @train != train and switches_between(start, @post) == 0
}

// One that's bound the other way is in the way on either track, unless it's parked. Then it only is
// if the next switch leads to it, and not if it's in a station that's beyond another switch.
fn Sighting.is_coming_toward(self, train: Train, from: Cell) -> Bool {
  if @train.direction == train.direction { return false }
  not is_parked(@cut) or (@is_in_line and switches_between(from.post, @post) <= 1)
}

// Whether the cut stands wholly between a station's switches.
fn is_parked(cut: Cut) -> Bool {
  not cut.is_rolling() and cut.cells.all(cell => cell.block() is :station(_, _))
}
