// A slow but sure dispatcher, which shows that whole shifts can be worked.
import ./helpers { give_route, run_until_still }
import ./interlocking { Signal }
import ./line { Direction, Station }
import ./saw_by { saw_by }
import ./shift { Shift }
import ./timetable { Seed, Traffic, timetable }
import ./train { Train }

fn waiting_at(shift: Shift, station: Station, direction: Direction) -> Train? {
  home = Signal { switch: station.exit(direction.opposite()), direction }
  shift.railroad.cut_at(home.berth())?.leading_car(direction).train
}

// Gets the trains that are outside these stations through them.
fn pass(edit shift: Shift, stations: [Station]) {
  var pairs = List<(Station, Train, Train)>()
  for station in stations {
    trains = Direction.all.filter_map(direction => waiting_at(shift, station, direction))
    match trains.sorted_by(train => train.length) {
      [only] => run_through(edit shift, station, only)
      [shorter, _] if shorter.is_overlong() => saw(edit shift, station, trains[1], trains[0])
      [shorter, longer] => {
        give_route(edit shift, station.exit(longer.direction), shorter.direction, track: :siding)
        give_route(edit shift, station.exit(shorter.direction), longer.direction)
        pairs.push((station, shorter, longer))
      }
      else => {}
    }
  }

  if not pairs.is_empty() { run_until_still(edit shift) }
  for (station, _, longer) in pairs {
    give_route(edit shift, station.exit(longer.direction), longer.direction)
  }

  for (station, shorter, _) in pairs {
    switch = station.exit(shorter.direction)
    while shift.railroad.is_occupied(:switch(switch)) { shift.tick() }
    give_route(edit shift, switch, shorter.direction, track: :siding)
  }

  run_until_still(edit shift)
}

fn run_through(edit shift: Shift, station: Station, train: Train) {
  give_route(edit shift, station.north_switch, train.direction)
  give_route(edit shift, station.south_switch, train.direction)
}

fn saw(edit shift: Shift, station: Station, southbound: Train, northbound: Train) {
  for switch in [station.north_switch, station.south_switch] {
    if shift.railroad.interlocking.lies[switch] != :main { shift.give(:throw(switch)) }
  }

  for step in saw_by(station, southbound, northbound) {
    shift.give(step.order)
    run_until_still(edit shift)
  }
}

fn worked(traffic: Traffic, seed: Seed) -> Shift {
  var shift = Shift(timetable(traffic, seed))
  while not shift.is_over() {
    pass(edit shift, [:alder, :cedar])
    pass(edit shift, [:birch])
  }

  shift
}

test "every train of a shift can be delivered before it ends" {
  traffic = each(Traffic.all)
  shift = worked(traffic, each(1..=4))
  expect shift.delivered() == 2 * traffic.rounds
  for run in shift.runs {
    // The delays account for all of the time by which the train missed its plan.
    expect run.marks.last()?.tick == run.plan().1.tick + run.lateness()
    expect run.delays().all(delay => delay.lost >= 0)
  }
}

test "trains that were on the line together, going opposite ways, met once, and no others did" {
  shift = worked(each(Traffic.all), each(1..=4))
  var pairs = List<(Int, Int)>()
  for index, a in shift.runs {
    for b in shift.runs[index + 1..] {
      both_came = max(a.marks[0].tick, b.marks[0].tick)
      one_left = min(a.marks[a.marks.size - 1].tick, b.marks[b.marks.size - 1].tick)
      if a.train.direction != b.train.direction and both_came < one_left {
        pairs.push((a.train.number, b.train.number))
      }
    }
  }

  expect shift.meetings.all.map(it => (it.first.number, it.second.number)).sorted()
    == pairs.sorted()
}

// A saved best score is only worth beating while the same play earns the same points.
test "the robot scores what it always has" {
  expect Traffic.all.map(traffic => worked(traffic, 1).score()) == [495, 716, 760]
}
