// Trains as the timetable lists them, their cars, and what counts as delivering one.
import json { Json }
import ./line { Direction, siding_length }

// All times are in ticks, from the start of the shift.
pub const ticks_per_minute = 10

// A pace is the number of ticks that it takes to roll one post.
pub const slow_pace = 8
pub type Pace = Int where 1 <= it <= slow_pace

pub table Kind | title: Str  | pace: Pace {
  passenger    | "Passenger" | 3
  freight      | "Freight"   | 5
}

Kind is Json

// The length counts the engine as a car.
pub type Length = Int where 1 <= it <= 2 * siding_length

pub data Train { number: Int, kind: Kind, direction: Direction, length: Length, due: Int = 0 }
Train is Json

pub fn Train.is_overlong(self) -> Bool { @length > siding_length }

pub fn Train.title(self) -> Text { "{@kind.title} {@number}" }

// `place` is where the car belongs in its train. The engine's is 0.
pub data Car { train: Train, place: Int }
Car is Json

pub fn Car.id(self) -> (Int, Int) { (@train.number, @place) }

pub fn Car.is_engine(self) -> Bool { @place == 0 }

pub fn Train.engine(self) -> Car { Car { train: self, place: 0 } }

// The train's cars as it arrives. Like every list of cars, it runs from north to south.
pub fn Train.cars(self) -> List<Car> {
  claim result.size == @length
  claim is_whole(self, result)

  List.filled_by(@length, i => Car {
    train: self,
    place: if @direction == :north { i } else { @length - 1 - i },
  })
}

// The cars are all the train's own, none is missing, and they count up from the engine in front.
pub spec fn is_whole(train: Train, cars: [Car]) -> Bool {
  cars.size == train.length and every i in 0..cars.size {
    cars[i] == Car { train, place: if train.direction == :north { i } else { cars.size - 1 - i } }
  }
}

pub spec fn belongs_to(car: Car, train: Train) -> Bool {
  car.train == train and 0 <= car.place < train.length
}

pub proof fn has_each_car_once(train: Train, cars: [Car], car: Car) {
  require is_whole(train, cars)
  claim cars.count(other => other == car) == (if belongs_to(car, train) { 1 } else { 0 })

  index = if train.direction == :north { car.place } else { cars.size - 1 - car.place }
  prove every n in 0..=cars.size {
    cars[..n].count(other => other == car)
      == (if car.train == train and 0 <= index < n { 1 } else { 0 })
  }
}

// The train that these cars deliver by leaving the line at this end, if any.
pub fn delivered_train(cars: [Car], end: Direction) -> Train? {
  claim every train: Train {
    (result == train) == (is_whole(train, cars) and train.direction == end)
  }

  train = (try cars.first()).train
  if train.direction == end and cars == train.cars() { train } else { none }
}
