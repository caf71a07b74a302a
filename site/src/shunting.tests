// Shunts at random around one station, and checks each tick for the harms that must never happen.
import random
import ./answers
import ./helpers {
  down_freight, down_local, give_route, run_until, run_until_still, up_freight, up_local,
}
import ./interlocking { Route, signals_at }
import ./line { Direction, Station, Switch, switch_post }
import ./orders { Order }
import ./railroad { Railroad }
import ./run { Run }
import ./shift { Shift }
import ./train { Car, Train }

const seeds = 600

data Tick { before: Railroad, after: Railroad, runs_before: List<Run>, runs: List<Run> }

// Most of the odd cases begin with a train that stopped on a switch, so that's made common.
fn shunting_order(edit rng: random.Rng, shift: Shift, station: Station) -> Order? {
  train = shift.runs[rng.below(shift.runs.size)].train
  cut = try shift.railroad.cut_of(train)
  if cut.stride is some(stride) and cut.front(stride.direction).block() is :switch(_) {
    if rng.chance(0.3) { return :halt(train) }
  }

  switch = station.north_switch + rng.below(2)
  match rng.below(40) {
    0..=1 => :throw(switch)
    2..=11 => :signal(signals_at(switch)[rng.below(3)])
    12..=14 => :drive(train, train.direction)
    15 => :drive(train, train.direction.opposite())
    16 if rng.chance(0.2) => :uncouple(Car { train, place: rng.below(train.length) })
    else => none
  }
}

// Two trains come from each end, of any length up to eight.
fn shunt(seed: Int) -> List<Tick> {
  var rng = random.new(seed), ticks = List<Tick>()
  station = Station.all[seed % 3]
  trains = [down_local, up_freight, down_freight, up_local]
  var shift = Shift(trains.map(train => Train { ..train, length: 1 + rng.below(8) }))
  for switch in 0..station.north_switch { give_route(edit shift, switch, :south) }
  for switch in station.south_switch + 1..6 { give_route(edit shift, switch, :north) }
  run_until(edit shift, 10)
  run_until_still(edit shift)
  for _ in 0..150 {
    // During a pause, any number of orders can be given between two ticks.
    while rng.chance(0.6) {
      shift.give(shunting_order(edit rng, shift, station) else continue) catch _ {}
    }

    (before, runs_before) = (shift.railroad, shift.runs)
    shift.tick()
    ticks.push(Tick { before, after: shift.railroad, runs_before, runs: shift.runs })
  }

  ticks
}

test "a train that has passed a green signal has the route to itself until it stops or turns back" {
  var passed = 0
  for seed in 0..seeds {
    var holders = List<(Car, Route)>()
    for tick in shunt(seed) {
      for route in tick.before.interlocking.routes {
        if route.is_slow or tick.after.interlocking.routes.has(route) { continue }
        cut = tick.after.cuts.first_where(it => it.is_in(:switch(route.switch)))
          else panic("A green signal went back to stop with no train there.")
        holders.push((cut.cars[0], route))
        passed += 1
      }

      holders.retain(((car, route)) => tick.after.cuts.any(cut => {
        cut.cars.has(car)
          and cut.stride?.direction == route.direction
          and cut.cells.any(cell => route.covers(cell.block()))
      }))

      // The switch is free for others once the last car has left it.
      for (car, route) in holders {
        expect tick.after.cuts.all(cut => cut.cars.has(car) or not cut.is_in(route.destination()))
      }
    }
  }

  expect passed > 200
}

// The trains that have a car on the route from the signal in front of this one, or on its far
// switch, and those that are bound the other way within 27 posts, and aren't parked in a station.
fn in_the_way_of(train: Train, railroad: Railroad) -> List<Train> {
  waiting = railroad.cut_of(train) else panic("It's waiting at a signal, but isn't on the line.")
  direction = waiting.heading else panic("It's waiting at a signal, but has no order to go.")
  front = waiting.front(direction).post
  switch = Switch.of(List.filled_by(6, i => switch_post(i)).find(front + direction.step) else -1)
    else panic("There's no signal there.")
  route = Route { switch, direction, track: railroad.interlocking.lies[switch] }
  far_post = Switch.of(switch + direction.step).map(far => switch_post(far))
  var found = List<Train>()
  for cut in railroad.cuts {
    is_parked = cut.stride is none and Station.all.any(station => {
      switch_post(station.north_switch) < cut.front(:north).post
        and cut.front(:south).post < switch_post(station.south_switch)
    })

    for index, car in cut.cars {
      cell = cut.cell_of(index)
      distance = (cell.post - front) * direction.step
      is_oncoming = car.train.direction != direction and 1 <= distance <= 27 and not is_parked
      if is_oncoming or route.covers(cell.block()) or cell.post == far_post {
        found.push(car.train)
      }
    }
  }

  found
}

fn ticks_against(run: Run, blocker: Train) -> Int {
  (run.delays() + run.lost_time.stand()).sum(delay => delay.blockers.get(blocker) else 0)
}

test "each tick at a signal is blamed on a train that's in the way, or on nobody if there's none" {
  var blocked = 0, free = 0
  for seed in 0..seeds {
    for tick in shunt(seed) {
      for index, run in tick.runs {
        is_standing = tick.after.cut_of(run.train)?.is_rolling() == false
        if not is_standing or run.delays().last()?.cause != :signal { continue }
        others = in_the_way_of(run.train, tick.after)
        was = tick.runs_before[index]
        if others.is_empty() {
          expect tick.runs.all(it => ticks_against(run, it.train) == ticks_against(was, it.train))
          free += 1
        } else {
          expect others.any(other => ticks_against(run, other) == ticks_against(was, other) + 1)
          blocked += 1
        }
      }
    }
  }

  expect blocked > 1000 and free > 1000
}

// The engine of a train that's bound for this one's tunnel is in a cut that stands in the nearest
// station, or on one of its switches.
fn is_kept_by_a_stand(train: Train, railroad: Railroad) -> Bool {
  (from, to) = if train.direction == :south { (18, 25) } else { (70, 77) }
  railroad.cuts.any(cut => {
    cut.stride is none
      and cut.cells.any(cell => from <= cell.post <= to)
      and cut.cars.any(car => car.place == 0 and car.train.direction != train.direction)
  })
}

test "no tick in a tunnel is blamed on nobody while a train in the nearest station keeps it there" {
  var kept = 0
  for seed in 0..seeds {
    for tick in shunt(seed) {
      for index, run in tick.runs {
        if run.progress != :held_outside or not is_kept_by_a_stand(run.train, tick.after) {
          continue
        }

        was = tick.runs_before[index]
        expect tick.runs.any(it => ticks_against(run, it.train) == ticks_against(was, it.train) + 1)
        kept += 1
      }
    }
  }

  expect kept > 1000
}

// Runs until the train's last car has come off a switch, if it gets that far without coupling, and
// says whether it has stopped there.
fn stops_at_a_switch(take railroad: Railroad, train: Train, direction: Direction) -> Bool? {
  for _ in 0..120 {
    was = copy try railroad.cut_of(train)
    railroad.tick()
    cut = try railroad.cut_of(train)
    if cut.cars != was.cars { return none }
    tail = was.front(direction.opposite())
    if was.stride?.direction == direction
        and tail.block() is :switch(_)
        and not cut.cells.has(tail) {
      return cut.heading is none
    }
  }

  none
}

test "the answer to Back or Ahead promises a stop at a switch exactly when the move makes one" {
  set_time_limit(120s)
  var seen = Set<(Bool, Bool)>()
  for seed in 0..seeds {
    last = shunt(seed).last() else panic("Every spell has its ticks.")
    for run in last.runs {
      for direction in Direction.all {
        var railroad = copy last.after
        railroad.drive(run.train, direction) catch _ { continue }
        answer = answers.carried_out(railroad, :drive(run.train, direction)).text(railroad)
        stops = stops_at_a_switch(railroad, run.train, direction) else continue
        expect answer.contains("stop when it's clear of a switch") == stops
        _ = seen.add((direction == run.train.direction, stops))
      }
    }
  }

  // Both ways, there were moves that stopped and moves that didn't.
  expect seen.size == 4
}
