test "a seed always gives the same trains, and the next seed gives others" {
  expect timetable(:busy, 7) == timetable(:busy, 7)
  expect timetable(:busy, 7) != timetable(:busy, 8)
}

test "trains are listed as they're due, each with its own number" (traffic: Traffic, seed: Seed) {
  trains = timetable(traffic, seed)
  expect Set.of(trains.map(train => train.number)).size == 2 * traffic.rounds
  expect trains == trains.sorted_by(train => train.due) and trains[0].due > 0
}

test "two overlong freights always meet, with passengers behind" (traffic: Traffic, seed: Seed) {
  trains = timetable(traffic, seed)
  expect trains[2].is_overlong() and trains[3].is_overlong()
  expect trains[2].direction != trains[3].direction and trains[3].due - trains[2].due <= 60
  expect trains[4].kind == :passenger and trains[5].kind == :passenger
}
