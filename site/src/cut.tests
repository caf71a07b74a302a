const local = Train { number: 11, kind: :passenger, direction: :south, length: 3 }

fn Cut.posts(self) -> List<Int> { @cells.map(cell => cell.post) }

fn Cut.move(edit self, direction: Direction, posts: Int) {
  for _ in 0..posts {
    @begin_stride(direction, Cell { post: @front(direction).post + direction.step }, 1)
    @roll()
  }
}

test "a rolling cut holds both the cell ahead and the one behind" {
  var cut = Cut(local)
  cut.begin_stride(:south, Cell { post: 0 }, 2)
  cut.roll()
  expect cut.posts() == [-3, -2, -1, 0] and cut.cell_of(2).post == -1
  cut.roll()
  expect cut.posts() == [-2, -1, 0] and cut.cell_of(2).post == 0
  cut.begin_stride(:north, Cell { post: -3 }, 2)
  expect cut.posts() == [-3, -2, -1, 0] and cut.cell_of(2).post == 0
}

test "only a backing move stops when it's clear of a switch" {
  var cut = Cut(local)
  cut.move(:south, 22)
  expect cut.posts() == [19, 20, 21] and cut.heading == :south
  cut.heading = :north
  cut.move(:north, 3)
  expect cut.heading == :north
  cut.move(:north, 1)
  expect cut.posts() == [15, 16, 17] and cut.heading is none
}

test "after a split only the engine's piece goes on, and a join stops it" {
  (rear, front) = Cut(local).split(1)
  expect rear.posts() == [-3] and rear.heading is none
  expect front.cars.map(car => car.place) == [1, 0] and front.heading == :south
  whole = join(rear, front)
  expect whole.cars == local.cars() and whole.heading is none
}

test "a cut that's backing off the line doesn't stop at a switch, since nobody could restart it" {
  var cut = Cut(local)
  cut.move(:south, 22)
  cut.heading = :north
  cut.is_leaving = true
  cut.move(:north, 4)
  expect cut.heading == :north
}

test "after a split, a piece only goes on if it's in front and has an engine" {
  (direction, heading) = (each(Direction.all), each(Direction.all))
  var cut = Cut(Train { ..local, direction })
  cut.heading = heading
  (north, south) = cut.split(1)
  (front, rear) = if heading == :north { (north, south) } else { (south, north) }
  expect front.heading == (if heading == direction { heading } else { none })
  expect rear.heading is none
}

test "loose cars have no driver, and an engine by itself is backing if it goes tail first" {
  (cars, engine) = Cut(local).split(2)
  expect cars.driver() is none and engine.driver() == local
  expect engine.is_backing(:north) and not engine.is_backing(:south)
}
