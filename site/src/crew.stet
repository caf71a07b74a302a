// What a train's crew sees ahead: whether they may move, and how fast.
import ./cut { Cut }
import ./interlocking { Route, Signal, signal_ahead }
import ./line { Block, Cell, Direction, Switch, switch_post }
import ./railroad { Railroad }
import ./safety { is_coming_onto, runs_over }
import ./train { Pace, slow_pace }

// No route is longer than this many posts.
const sight = 20

pub type Obstacle =
  | signal(Signal)
  | cars(Cell)
  // The cut is on a switch, and the track beyond it has been given to another train.
  | traffic(Block)
  // Only a whole train goes into a tunnel without being told to.
  | tunnel

// Some of the track past the route's switch is locked, or a cut is rolling along it or onto it from
// the other end.
spec fn is_opposed(railroad: Railroad, onward: Route) -> Bool {
  lies = railroad.interlocking.lies
  if any other in railroad.cuts { is_coming_onto(lies, other, onward) } { return true }
  any cell: Cell {
    runs_over(onward, cell)
      and cell.post != switch_post(onward.switch)
      and ((any route in railroad.interlocking.routes { runs_over(route, cell) })
        or any other in railroad.cuts {
          other.cells.has(cell)
            and other.stride is some(stride)
            and stride.direction != onward.direction
        })
  }
}

pub fn obstacle(railroad: Railroad, cut: Cut, direction: Direction) -> Obstacle? {
  // Nothing passes a signal at stop.
  claim if signal_ahead(cut.front(direction), direction) is some(signal) {
    (railroad.interlocking.aspect(signal) == :stop) == (result == :signal(signal))
  }

  // A cut that's on a switch has no signal left to protect it, so it gives way by itself.
  claim every switch: Switch {
    if cut.front(direction).post == switch_post(switch) {
      (result is some(:traffic(_))) == is_opposed(railroad, Route {
        switch,
        direction,
        track: railroad.interlocking.lies[switch],
      })
    }
  }

  front = cut.front(direction)
  next = railroad.interlocking.cell_after(front, direction)
  if signal_ahead(front, direction) is some(signal) {
    if railroad.interlocking.aspect(signal) == :stop { return :signal(signal) }
  } else if next.block() != front.block() and is_given_away(railroad, next.block(), direction) {
    return :traffic(next.block())
  }

  if railroad.cut_at(next) is not none { return :cars(next) }
  if next.is_past_end(direction) and not cut.may_leave(direction) { return :tunnel }
  none
}

// What's holding a cut that would otherwise be moving.
pub fn waiting_for(railroad: Railroad, cut: Cut) -> Obstacle? {
  if cut.is_rolling() { none } else { obstacle(railroad, cut, try cut.heading) }
}

fn is_given_away(railroad: Railroad, block: Block, direction: Direction) -> Bool {
  railroad.interlocking.is_locked(block) or railroad.cuts.any(cut => {
    cut.stride?.direction == direction.opposite() and is_moving_in(railroad, cut, block)
  })
}

pub fn is_moving_on(railroad: Railroad, cut: Cut, route: Route) -> Bool {
  is_moving_in(railroad, cut, :switch(route.switch))
    or is_moving_in(railroad, cut, route.destination())
}

// Whether the cut is rolling in the block, or is about to come off a switch and into it.
fn is_moving_in(railroad: Railroad, cut: Cut, block: Block) -> Bool {
  stride = cut.stride else return false
  front = cut.front(stride.direction)
  next = railroad.interlocking.cell_after(front, stride.direction)
  cut.is_in(block) or (front.block() is :switch(_) and next.block() == block)
}

pub fn pace(railroad: Railroad, cut: Cut, direction: Direction) -> Pace {
  if cut.is_backing(direction) or sees_cars(railroad, cut.front(direction), direction) {
    return slow_pace
  }

  cut.cars.map(car => car.train.kind.pace).max() else panic("Every cut has a car.")
}

// Whether there are cars on the rails ahead, with nothing but slow signals before them.
fn sees_cars(railroad: Railroad, from: Cell, direction: Direction) -> Bool {
  var cell = from
  for _ in 0..sight {
    if signal_ahead(cell, direction) is some(signal)
        and railroad.interlocking.aspect(signal) != :slow {
      return false
    }

    cell = railroad.interlocking.cell_after(cell, direction)
    if railroad.cut_at(cell) is not none { return true }
  }

  false
}
