import random
import ./crew
import ./delay { Cause }
import ./interlocking { Route, signals_at }
import ./line { Direction, Station, Switch, Track }
import ./orders { Order }
import ./railroad { Railroad }
import ./run { Run }
import ./shift { Shift }
import ./train { Car, Train }

pub const down_local = Train { number: 11, kind: :passenger, direction: :south, length: 3, due: 10 }
pub const up_local = Train { number: 12, kind: :passenger, direction: :north, length: 4, due: 10 }
pub const down_freight = Train { number: 41, kind: :freight, direction: :south, length: 9, due: 10 }
pub const up_freight = Train { number: 42, kind: :freight, direction: :north, length: 8, due: 10 }

// Sets the switch for the route, and clears its signal.
fn set_route(edit railroad: Railroad, route: Route) {
  if railroad.interlocking.lies[route.switch] != route.track { railroad.throw(route.switch) }
  railroad.clear(route.signal())
}

pub fn let_in(
  edit railroad: Railroad,
  station: Station,
  direction: Direction,
  track: Track = :main,
) {
  set_route(edit railroad, Route { switch: station.exit(direction.opposite()), direction, track })
}

pub fn let_out(
  edit railroad: Railroad,
  station: Station,
  direction: Direction,
  track: Track = :main,
) {
  set_route(edit railroad, Route { switch: station.exit(direction), direction, track })
}

// Clears the way into and out of each of these stations, on the main.
pub fn let_through(edit railroad: Railroad, stations: [Station], direction: Direction) {
  for station in stations {
    let_in(edit railroad, station, direction)
    let_out(edit railroad, station, direction)
  }
}

pub fn run(edit railroad: Railroad, ticks: Int) {
  for _ in 0..ticks { railroad.tick() }
}

// Runs until every train has stopped or gone.
pub fn settle(edit railroad: Railroad) {
  railroad.tick()
  while not railroad.is_still() { railroad.tick() }
}

// A railroad on which these trains have come up to their first signals.
pub fn railroad_with(trains: [Train]) -> Railroad {
  var railroad = Railroad()
  for train in trains { expect railroad.admit(train) }
  settle(edit railroad)
  railroad
}

// The first and last posts of each cut, from north to south.
pub fn spans(railroad: Railroad) -> List<(Int, Int)> {
  railroad.cuts.map(cut => (cut.front(:north).post, cut.front(:south).post)).sorted()
}

// Sets the switch for this track, and clears the signal that leads over it.
pub fn give_route(edit shift: Shift, switch: Switch, direction: Direction, track: Track = :main) {
  if shift.railroad.interlocking.lies[switch] != track { shift.give(:throw(switch)) }
  shift.give(:signal(Route { switch, direction, track }.signal()))
}

pub fn run_until(edit shift: Shift, tick: Int) {
  while shift.now < tick { shift.tick() }
}

pub fn run_until_still(edit shift: Shift) {
  shift.tick()
  while not shift.railroad.is_still() { shift.tick() }
}

// Each delay's cause, first tick, post, ticks lost and the number of the train to blame.
pub fn losses(run: Run) -> List<(Cause, Int, Int, Int, Int?)> {
  run.delays().map(it => (it.cause, it.began.tick, it.began.post, it.lost, it.blocker()?.number))
}

pub fn random_order(edit rng: random.Rng, trains: [Train]) -> Order {
  train = trains[rng.below(trains.size)]
  match rng.below(12) {
    0..=1 => :throw(rng.below(6))
    2..=7 => :signal(signals_at(rng.below(6))[rng.below(3)])
    8..=9 =>
      :drive(train, if rng.below(3) == 0 { train.direction.opposite() } else { train.direction })
    10 => :halt(train)
    else => :uncouple(Car { train, place: rng.below(train.length) })
  }
}

// Random clicks alone soon jam the line, so most of these go to a signal that a train is waiting
// at.
pub fn careless_order(edit rng: random.Rng, shift: Shift, trains: [Train]) -> Order? {
  if rng.chance(0.1) { return random_order(edit rng, trains) }
  cut = try rng.choice(shift.railroad.cuts)
  :signal(signal) = try crew.waiting_for(shift.railroad, cut) else return none
  if rng.chance(0.9) { return none }
  route = shift.railroad.interlocking.route_from(signal) catch _ { return :throw(signal.switch) }
  if shift.railroad.is_occupied(route.destination()) {
    :throw(signal.switch)
  } else {
    :signal(signal)
  }
}
