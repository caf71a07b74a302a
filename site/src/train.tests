const local = Train { number: 11, kind: :passenger, direction: :south, length: 3 }
const stranger = Train { ..local, number: 13 }

fn cars_of(places: [Int]) -> List<Car> { places.map(place => Car { train: local, place }) }

test "the engine leads, whichever way the train runs" {
  expect local.cars().map(car => car.place) == [2, 1, 0]
  expect Train { ..local, direction: :north }.cars().map(car => car.place) == [0, 1, 2]
}

test "a whole train is delivered at the far end, and not at the one that it came from" {
  expect delivered_train(cars_of([2, 1, 0]), :south) == local
  expect delivered_train(cars_of([2, 1, 0]), :north) is none
}

test "cars that are missing, swapped, extra or borrowed deliver nothing" {
  borrowed = Car { train: stranger, place: 2 }
  expect delivered_train([], :south) is none
  expect delivered_train(cars_of([1, 0]), :south) is none
  expect delivered_train(cars_of([1, 2, 0]), :south) is none
  expect delivered_train(cars_of([2, 1, 0]) + [borrowed], :south) is none
  expect delivered_train([borrowed] + cars_of([1, 0]), :south) is none
}

test "a train is overlong from seven cars up" {
  expect not Train { ..local, length: 6 }.is_overlong()
  expect Train { ..local, length: 7 }.is_overlong()
}
