// A cut is any string of coupled cars: a whole train, a piece of one, or pieces of several.
import ./line { Block, Cell, Direction, is_in_tunnel, last_station, tunnel_post }
import ./safety { is_clearing_a_switch, is_led_by_a_nose }
import ./train { Car, Pace, Train, delivered_train, slow_pace }

// A move of one post that's under way.
pub data Stride { direction: Direction, pace: Pace, ticks_done: Int = 0 }

// Cars and cells both run from north to south. During a stride, the cut holds the cell that it's
// entering as well as the one that it's leaving, so that every rule treats both as occupied.
pub type Cut {
  pub readonly cars: List<Car>,
  pub readonly cells: List<Cell>,
  pub readonly stride: Stride? = none,
  // The way that the crew will go as soon as nothing holds them.
  pub heading: Direction? = none,
  // The cut has started into a tunnel, and is out of the dispatcher's hands.
  pub is_leaving: Bool = false,
}
  claim @cars.size > 0
  claim @cells.size == @cars.size + (if @stride is none { 0 } else { 1 })
  claim every i in 0..@cells.size { @cells[i].post == @cells[0].post + i }

// The train as it arrives, with its engine just inside the tunnel.
pub fn Cut.new(train: Train) -> Cut {
  mouth = tunnel_post(train.direction.opposite())
  first_post = if train.direction == :north { mouth } else { mouth - train.length + 1 }
  Cut {
    cars: train.cars(),
    cells: List.filled_by(train.length, i => Cell { post: first_post + i }),
    heading: train.direction,
  }
}

pub fn Cut.is_rolling(self) -> Bool { @stride is not none }

pub fn Cut.is_at_speed(self) -> Bool { @stride is some(stride) and stride.pace != slow_pace }

pub fn Cut.is_in(self, block: Block) -> Bool { @cells.any(cell => cell.block() == block) }

pub fn Cut.front(self, direction: Direction) -> Cell {
  if direction == :north { @cells[0] } else { @cells[@cells.size - 1] }
}

pub fn Cut.leading_car(self, direction: Direction) -> Car {
  if direction == :north { @cars[0] } else { @cars[@cars.size - 1] }
}

// Whether a move this way would be led by anything but the nose of an engine.
pub fn Cut.is_backing(self, direction: Direction) -> Bool {
  car = @leading_car(direction)
  not (car.is_engine() and car.train.direction == direction)
}

pub fn Cut.has_engine(self) -> Bool { @cars.any(car => car.is_engine()) }

// The train whose crew takes this cut's orders.
pub fn Cut.driver(self) -> Train? { @cars.first_where(car => car.is_engine())?.train }

// Once the cut has reached the last station before this end of the line, the train that has an
// engine in it and is bound for that end.
pub fn Cut.train_nearing(self, end: Direction) -> Train? {
  engine = try @cars.first_where(car => car.is_engine() and car.train.direction == end)
  if @cells.any(cell => last_station(end).spans(cell.post)) { engine.train } else { none }
}

pub fn Cut.may_leave(self, end: Direction) -> Bool {
  @is_leaving or delivered_train(@cars, end) is not none
}

pub fn Cut.is_gone(self) -> Bool { @is_leaving and @cells.all(cell => is_in_tunnel(cell.post)) }

// Where the car at this index stands, or the cell that it's rolling out of.
pub fn Cut.cell_of(self, index: Int) -> Cell {
  @cells[if @stride?.direction == :north { index + 1 } else { index }]
}

pub fn Cut.engine_cell(self, train: Train) -> Cell {
  @cell_of(@cars.find(train.engine()) else panic("That train's engine isn't in this cut."))
}

pub fn Cut.begin_stride(edit self, direction: Direction, cell: Cell, pace: Pace) {
  proved require not @is_rolling() and cell.post == @front(direction).post + direction.step
  claim every held in @cells { held == cell or (old @cells).has(held) }
  claim @cars == old @cars

  if direction == :north { @cells.insert(0, cell) } else { @cells.push(cell) }
  @stride = Stride { direction, pace }
}

// Rolls on for one tick. A backing move stops as soon as it's clear of a switch, since that's
// nearly always what it was for.
pub fn Cut.roll(edit self) {
  claim every held in @cells { (old @cells).has(held) }
  claim @cars == old @cars
  claim if old @heading is some(direction) and not @is_leaving {
    stops = is_clearing_a_switch(old self) and not is_led_by_a_nose(old self, direction)
    @heading == (if stops { none } else { some(direction) })
  }

  stride = @stride else return
  if stride.ticks_done + 1 < stride.pace {
    @stride = Stride { ..stride, ticks_done: stride.ticks_done + 1 }
    return
  }

  vacated = @cells.remove(if stride.direction == :north { @cells.size - 1 } else { 0 })
  @stride = none
  if @is_leaving or @heading != stride.direction { return }
  if vacated.block() is :switch(_) and @is_backing(stride.direction) { @heading = none }
}

// The two cuts that are left by uncoupling north of the car at this index. If an engine was
// waiting to go on at the front, it still is.
pub fn Cut.split(self, index: Int) -> (Cut, Cut) {
  proved require not @is_rolling() and 0 < index < @cars.size
  claim result.0.cars + result.1.cars == @cars
  claim result.0.cells == @cells[..index] and result.1.cells == @cells[index..]

  var north = Cut { cars: @cars[..index], cells: @cells[..index] }
  var south = Cut { cars: @cars[index..], cells: @cells[index..] }
  if @heading == :north and north.has_engine() { north.heading = :north }
  if @heading == :south and south.has_engine() { south.heading = :south }
  (north, south)
}

pub fn join(north: Cut, south: Cut) -> Cut {
  proved require not north.is_rolling() and not south.is_rolling()
  proved require north.front(:south).post + 1 == south.front(:north).post
  claim result.cars == north.cars + south.cars and result.cells == north.cells + south.cells

  Cut { cars: north.cars + south.cars, cells: north.cells + south.cells }
}
