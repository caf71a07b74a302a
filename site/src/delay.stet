// Why a train is losing time, and which other train is in its way.
import ./crew
import ./cut { Cut }
import ./line { Cell, Track, is_in_tunnel, last_station }
import ./railroad { Railroad }
import ./run { Mark }
import ./train { Train, ticks_per_minute }

// A train coming the other way is a reason to wait once it has reached the next station.
const posts_to_next_meet = 27

const minutes_of_warning = 5

pub type Cause = outside | signal | halted | shunting

pub data Delay {
  train: Train,
  cause: Cause,
  began: Mark,
  lost: Int = 0,
  // For how many ticks each train was in the way.
  blockers: Map<Train, Int> = Map(),
}

pub fn Delay.minutes(self) -> Int { @lost / ticks_per_minute }

// The minute to go back to, for time to do something about this delay.
pub fn Delay.minute_to_retry(self) -> Int {
  max(@began.tick / ticks_per_minute - minutes_of_warning, 0)
}

pub spec fn ticks_in_the_way(delay: Delay, blocker: Train) -> Int {
  delay.blockers.get(blocker) else 0
}

pub fn Delay.blame(edit self, blocker: Train) {
  claim every other: Train {
    ticks_in_the_way(self, other)
      == ticks_in_the_way(old self, other) + (if other == blocker { 1 } else { 0 })
  }

  @blockers.get_or_insert(blocker, 0) += 1
}

// The train that was in the way for longest. A tie goes to the first.
pub fn Delay.blocker(self) -> Train? {
  claim (result is none) == @blockers.is_empty()
  claim if result is some(worst) {
    every _, ticks in @blockers { ticks <= ticks_in_the_way(self, worst) }
  }

  @blockers.keys().max_by(blocker => @blockers.get(blocker) else 0)
}

pub fn cause_of(railroad: Railroad, cut: Cut, train: Train) -> Cause? {
  if cut.cars != train.cars() { return :shunting }
  if cut.stride is some(stride) {
    return if stride.pace == train.kind.pace { none } else { :shunting }
  }

  if cut.heading is none { return :halted }
  if cut.heading != train.direction { return :shunting }
  if crew.waiting_for(railroad, cut) is some(:signal(_)) { :signal } else { :shunting }
}

// The nearest train that's on the rails ahead of this cell, as the switches lie, or is coming
// toward it on either track. One that's parked only counts if the next switch leads to it, or
// if it keeps this train in its tunnel.
pub fn blocker_of(railroad: Railroad, train: Train, from: Cell) -> Train? {
  var cell = from, is_on_route = true, switches_passed = 0
  for distance in 1..=posts_to_next_meet {
    cell = railroad.interlocking.cell_after(cell, train.direction)
    for track in Track.all {
      cut = railroad.cut_at(Cell { ..cell, track }) else continue
      if is_in_tunnel(from.post) and keeper_of(train, cut, cell) is some(keeper) { return keeper }
      other = cut.cars.get(cell.post - cut.cell_of(0).post)?.train else continue
      if is_parked(cut) and (track != cell.track or switches_passed > 1) { continue }
      if other.direction != train.direction { return other }
      if is_on_route and track == cell.track and other != train { return other }
    }

    if cell.block() is :switch(_) {
      switches_passed += 1
      if distance > 1 { is_on_route = false }
    }
  }

  none
}

// If the cut stands at this cell of the station by the train's tunnel, the train that's bound for
// that tunnel and has its engine in the cut.
fn keeper_of(train: Train, cut: Cut, cell: Cell) -> Train? {
  end = train.direction.opposite()
  if cut.is_rolling() or not last_station(end).spans(cell.post) { return none }
  cut.cars.first_where(car => car.is_engine() and car.train.direction == end)?.train
}

// Whether the cut stands wholly between a station's switches.
fn is_parked(cut: Cut) -> Bool {
  not cut.is_rolling() and cut.cells.all(cell => cell.block() is :station(_, _))
}
