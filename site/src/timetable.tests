import codec
import sha256

test "a seed always gives the same trains, and the next seed gives others" {
  expect timetable(:busy, 7) == timetable(:busy, 7)
  expect timetable(:busy, 7) != timetable(:busy, 8)
}

test "trains are listed as they're due, each with its own number" (traffic: Traffic, seed: Seed) {
  trains = timetable(traffic, seed)
  expect Set.of(trains.map(train => train.number)).size == 2 * traffic.rounds
  expect trains == trains.sorted_by(train => train.due) and trains[0].due > 0
}

test "two overlong freights always meet, with passengers behind" (traffic: Traffic, seed: Seed) {
  trains = timetable(traffic, seed)
  expect trains[2].is_overlong() and trains[3].is_overlong()
  expect trains[2].direction != trains[3].direction and trains[3].due - trains[2].due <= 60
  expect trains[4].kind == :passenger and trains[5].kind == :passenger
}

// People have shared addresses and saved best scores for the timetables below. So if one of these
// tests fails, put the timetable back, or else give the new one its own address and its own scores.

// Each train's minute, title, direction and length.
fn listing(traffic: Traffic, seed: Seed) -> List<Text> {
  timetable(traffic, seed).map(train => {
    "{train.due / ticks_per_minute} {train.title()} {train.direction.name} {train.length}"
  })
}

test "Rush 77 has the trains that it always had" {
  expect listing(:rush, 77) == [
    "1 Passenger 11 south 5", "14 Freight 42 north 6",
    "45 Freight 43 south 11", "50 Freight 44 north 10",
    "91 Passenger 15 south 3", "105 Passenger 16 north 3",
    "129 Passenger 17 south 3", "143 Passenger 18 north 4",
    "175 Freight 50 north 8", "176 Freight 49 south 9",
    "214 Passenger 21 south 5", "225 Passenger 22 north 5",
    "258 Passenger 24 north 5", "259 Freight 53 south 5",
  ]
}

// This stands for the thousand lowest seeds and the thousand highest.
fn fingerprint(traffic: Traffic) -> Text {
  var hash = sha256.Sha256()
  for low in 1..=1000 {
    for train in timetable(traffic, low) + timetable(traffic, 1_000_000 - low) {
      hash.add(
        "{train.due} {train.number} {train.kind.name} {train.direction.name} {train.length};"
      )
    }
  }

  codec.hex(hash.digest()[..8])
}

test "no timetable has changed, under the name that it has in an address" {
  expect Traffic.all.map(traffic => "{traffic.name} {fingerprint(traffic)}")
    == ["quiet 33caf8f48295c85f", "busy 27b699588d246684", "rush 9d1d34b6fbfb89c8"]
}
