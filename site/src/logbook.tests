// Checks a shift's record against a plain log of where each engine was at every tick.
import random
import ./helpers { careless_order }
import ./line { Station }
import ./meetings { Meeting }
import ./run { Mark, Run }
import ./shift { Shift }
import ./timetable { timetable }
import ./train { Train }

// The pace is negative going north, and 0 at a stand.
data Sighting { post: Int, pace: Int, is_whole: Bool, is_leaving: Bool }

// There's an entry for each tick, and it's none while the engine isn't on the line.
type Trail = List<Sighting?>

fn sighting(shift: Shift, train: Train) -> Sighting? {
  for cut in shift.railroad.cuts {
    index = cut.cars.find(train.engine()) else continue
    pace = cut.stride.map(it => if it.direction == :north { -it.pace } else { it.pace }) else 0
    post = cut.cells[0].post + index + (if pace < 0 { 1 } else { 0 })
    return Sighting { post, pace, is_whole: cut.cars == train.cars(), is_leaving: cut.is_leaving }
  }

  none
}

fn play(seed: Int) -> (Shift, List<Trail>) {
  // With a limit of six, every train fits in a siding, and many more get by.
  limit = if seed % 2 == 0 { 6 } else { 12 }
  trains = timetable(:rush, seed).map(train => Train { ..train, length: min(train.length, limit) })
  var rng = random.new(seed), shift = Shift(trains)
  var trails: List<Trail> = trains.map(_ => [none])
  while not shift.is_over() {
    if careless_order(edit rng, shift, trains) is some(order) {
      shift.give(order) catch _ {}
    }

    if rng.chance(0.2) {
      shift.give(:send_away(trains[rng.below(trains.size)])) catch _ {}
    }

    shift.tick()
    for index, train in trains { trails[index].push(sighting(shift, train)) }
    if shift.now % 10 == 0 { expect shift.film.get(shift.now / 10) == shift.railroad }
  }

  (shift, trails)
}

// Two trains meet at each station where their engines change places, as of the last time they do.
fn meetings_of(first: Train, trail: Trail, second: Train, other_trail: Trail) -> List<Meeting> {
  var latest = Map<Station, Meeting>(), last_gap = 0
  for tick in 0..trail.size {
    (some(one), some(other)) = (trail[tick], other_trail[tick]) else continue
    gap = one.post - other.post
    if gap * last_gap < 0 {
      station = Station.all.first_where(it => it.spans(one.post))
        else panic("They went through each other.")
      latest[station] = Meeting { first, second, station, at: Mark { tick, post: one.post } }
    }

    if gap != 0 { last_gap = gap }
  }

  latest.values()
}

test "however a shift is worked, its meetings are those in the log" {
  set_time_limit(8m)
  var total = 0, on_the_way_out = 0

  // Few shifts have a meeting with a train that's on its way out, so two that do are added.
  for seed in List.filled_by(200, i => i + 1) + [248, 1261] {
    (shift, trails) = play(seed)
    var expected = List<Meeting>()
    for later, run in shift.runs {
      for earlier in 0..later {
        expected.append(
          meetings_of(shift.runs[earlier].train, trails[earlier], run.train, trails[later])
        )
      }
    }

    expect Set.of(shift.meetings.all) == Set.of(expected)
    expect shift.meetings.all == shift.meetings.all.sorted_by(meeting => meeting.at.tick)
    total += expected.size
    for index, run in shift.runs {
      on_the_way_out += expected.count(meeting => {
        meeting.first == run.train and trails[index][meeting.at.tick]?.is_leaving == true
      })
    }
  }

  // The play has to get trains past each other, or there would be nothing to compare.
  expect total > 400 and on_the_way_out > 0
}

fn expect_true_delays(run: Run, trail: Trail) {
  (train, start) = (run.train, if run.train.direction == :south { -1 } else { 96 })
  full_speed = if train.direction == :south { train.kind.pace } else { -train.kind.pace }
  var was_running = true
  for tick in train.due..trail.size {
    seen = trail[tick] else Sighting { post: start, pace: 0, is_whole: true, is_leaving: false }
    late = tick - train.due - (seen.post - start) * full_speed
    begun = run.delays().first_where(delay => delay.began.tick == tick)

    // The delays before this one account for just the time that had been lost by then.
    if seen.is_leaving or begun is not none or (tick == trail.size - 1 and seen.pace == 0) {
      expect run.delays().filter(delay => delay.began.tick < tick).sum(delay => delay.lost) == late
    }

    if seen.is_leaving { return }
    if begun is not none or (was_running and seen.pace != full_speed) {
      expect begun?.began.post == seen.post
    }

    was_running = seen.pace == full_speed and seen.is_whole
  }
}

test "however a shift is worked, each delay begins where the train slowed, and costs what it lost" {
  (shift, trails) = play(each(1..=24))
  for index, run in shift.runs {
    expect_true_delays(run, trails[index])
    expect run.delays().all(delay => delay.train == run.train and delay.lost >= 0)
  }
}

test "however a shift is worked, each path on the diagram stays within a post of its engine" {
  (shift, trails) = play(each(1..=24))
  for index, run in shift.runs {
    expect run.marks.first()?.tick == trails[index].find_where(seen => seen is not none)
    for i in 1..run.marks.size {
      (from, to) = (run.marks[i - 1], run.marks[i])
      ticks = to.tick - from.tick
      for tick in from.tick..=to.tick {
        post = trails[index][tick]?.post else panic("It has a path, but isn't on the line.")
        expect ((post - from.post) * ticks - (to.post - from.post) * (tick - from.tick)).abs()
          <= ticks
      }
    }
  }
}
