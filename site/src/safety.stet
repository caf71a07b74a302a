// The words in which the rules are claimed. They speak of posts, while the code decides by blocks,
// so that one slip can't change both. Keep it that way: nothing here may call the code's helpers.
import ./cut { Cut }
import ./interlocking { Route, Signal }
import ./line { Cell, Direction, Switch, Track, line_length, switch_post }
import ./train { Car, slow_pace }

// Whether the post is between a station's switches, where there are two tracks.
spec fn is_double_track(post: Int) -> Bool {
  switch_post(0) < post < switch_post(1)
    or switch_post(2) < post < switch_post(3)
    or switch_post(4) < post < switch_post(5)
}

spec fn has_rails(cell: Cell) -> Bool { cell.track == :main or is_double_track(cell.post) }

// A car that goes from the cell to this neighboring post doesn't run through a switch that's set
// for the other track.
spec fn is_set_for(lies: [Track], cell: Cell, post: Int) -> Bool {
  every switch: Switch {
    if post == switch_post(switch) and is_double_track(cell.post) { lies.get(switch) == cell.track }
  }
}

// Whether the rails run straight from one cell to the other, as the switches lie.
pub spec fn are_joined(lies: [Track], north: Cell, south: Cell) -> Bool {
  south.post == north.post + 1
    and is_set_for(lies, north, south.post)
    and is_set_for(lies, south, north.post)
    and (if is_double_track(north.post) and is_double_track(south.post) {
      north.track == south.track
    })
}

pub spec fn is_on_the_rails(lies: [Track], cut: Cut) -> Bool {
  (every cell in cut.cells { has_rails(cell) })
    and every i in 1..cut.cells.size { are_joined(lies, cut.cells[i - 1], cut.cells[i]) }
}

// Whether the post is past this switch, and short of the next one.
spec fn is_beyond(switch: Switch, direction: Direction, post: Int) -> Bool {
  match direction {
    :north => post < switch_post(switch) and (switch == 0 or post > switch_post(switch - 1))
    :south => post > switch_post(switch) and (switch == 5 or post < switch_post(switch + 1))
  }
}

pub spec fn runs_over(route: Route, cell: Cell) -> Bool {
  cell.post == switch_post(route.switch)
    or (is_beyond(route.switch, route.direction, cell.post)
      and (cell.track == route.track or not is_double_track(cell.post)))
}

// All the routes over a switch have its post in common, so none is open while one is locked.
pub proof fn routes_share_their_switch(switch: Switch) {
  claim every route: Route {
    if route.switch == switch { runs_over(route, Cell { post: switch_post(switch) }) }
  }
}

// The signal stands just short of the route's switch, beside the track that leads onto it.
pub spec fn guards(signal: Signal, route: Route) -> Bool {
  post = switch_post(route.switch) + (if route.direction == :north { 1 } else { -1 })
  signal.switch == route.switch
    and signal.direction == route.direction
    and signal.track == (if is_double_track(post) { route.track } else { :main })
}

// The signal stands between a station's switches, and so beside just one of its tracks.
pub spec fn is_exit_signal(signal: Signal) -> Bool {
  is_double_track(switch_post(signal.switch) + (if signal.direction == :north { 1 } else { -1 }))
}

pub spec fn is_on_switch(cut: Cut, switch: Switch) -> Bool {
  any cell in cut.cells { cell.post == switch_post(switch) }
}

pub spec fn is_on_route(cut: Cut, route: Route) -> Bool {
  any cell in cut.cells { runs_over(route, cell) }
}

// The route's signal stands between this post and the next one south.
pub spec fn signal_post(route: Route) -> Int {
  switch_post(route.switch) - (if route.direction == :north { 0 } else { 1 })
}

// The cut has a car on each side of the route's signal.
pub spec fn is_across(cut: Cut, route: Route) -> Bool {
  end_cell(cut, :north).post <= signal_post(route) < end_cell(cut, :south).post
}

pub spec fn has_car_on(cuts: [Cut], switch: Switch) -> Bool {
  any cut in cuts { is_on_switch(cut, switch) }
}

// Each route is still locked, unless there's now a car on its switch to hold that.
pub spec fn keeps_locks(before: [Route], after: [Route], cuts: [Cut]) -> Bool {
  every route in before { after.has(route) or has_car_on(cuts, route.switch) }
}

spec fn end_cell(cut: Cut, end: Direction) -> Cell {
  cut.cells[if end == :north { 0 } else { cut.cells.size - 1 }]
}

// The car at this end is an engine, and faces this way.
pub spec fn is_led_by_a_nose(cut: Cut, direction: Direction) -> Bool {
  car = cut.cars[if direction == :north { 0 } else { cut.cars.size - 1 }]
  car.place == 0 and car.train.direction == direction
}

// The cut is carrying out its order, and its last car comes off a switch in the next tick.
pub spec fn is_clearing_a_switch(cut: Cut) -> Bool {
  stride = cut.stride else return false
  last = cut.cells[if stride.direction == :north { cut.cells.size - 1 } else { 0 }]
  cut.heading == stride.direction
    and stride.ticks_done + 1 >= stride.pace
    and any switch: Switch { last.post == switch_post(switch) }
}

// The car that's next to the signal is an engine, and faces it.
pub spec fn has_nose_at(cut: Cut, signal: Signal) -> Bool {
  is_north = signal.direction == :north
  cell = end_cell(cut, signal.direction)
  is_led_by_a_nose(cut, signal.direction)
    and cell.track == signal.track
    and cell.post == switch_post(signal.switch) + (if is_north { 1 } else { -1 })
}

// The cut is rolling onto the switch at the route's far end, which leads it onto the route.
pub spec fn is_coming_onto(lies: [Track], cut: Cut, route: Route) -> Bool {
  step = if route.direction == :north { -1 } else { 1 }
  far = Switch.of(route.switch + step) else return false
  stride = cut.stride else return false
  stride.direction != route.direction
    and end_cell(cut, stride.direction).post == switch_post(far)
    and (lies.get(far) == route.track or not is_double_track(switch_post(far) - step))
}

// This is 0 for the last post of the line, and positive in the tunnel.
spec fn depth_in_tunnel(cell: Cell, end: Direction) -> Int {
  if end == :north { -cell.post } else { cell.post - (line_length - 1) }
}

pub spec fn is_leaving_by(cut: Cut, end: Direction) -> Bool {
  cut.is_leaving
    and cut.heading == end
    and (cut.stride?.direction else end) == end
    and depth_in_tunnel(end_cell(cut, end), end) >= 0
}

// If this end of the cut is in a tunnel, that's because it hasn't come out yet.
spec fn keeps_out_of(cut: Cut, end: Direction) -> Bool {
  car = cut.cars[if end == :north { 0 } else { cut.cars.size - 1 }]
  depth_in_tunnel(end_cell(cut, end), end) <= 0
    or (car.train.direction != end and cut.stride?.direction != end)
}

pub spec fn respects_tunnels(cut: Cut) -> Bool {
  if cut.is_leaving {
    is_leaving_by(cut, :north) or is_leaving_by(cut, :south)
  } else {
    keeps_out_of(cut, :north) and keeps_out_of(cut, :south)
  }
}

// The cut is on the cell already, or it's one post ahead with no signal at stop between them.
pub spec fn may_reach(routes: [Route], cut: Cut, cell: Cell) -> Bool {
  if cut.cells.has(cell) { return true }
  direction = cut.heading else return false
  front = end_cell(cut, direction)
  cell.post == front.post + (if direction == :north { -1 } else { 1 }) and every switch: Switch {
    if cell.post == switch_post(switch) {
      any route in routes {
        guards(Signal { switch, direction, track: front.track }, route)
      }
    }
  }
}

pub spec fn is_part_of(part: Cut, whole: Cut) -> Bool {
  every car in part.cars { whole.cars.has(car) }
}

// Wherever a cut is afterward, some part of it was allowed to go there. That leaves out the tunnels
// and the post just outside each, where new trains appear.
pub spec fn passes_no_stop(routes: [Route], before: [Cut], after: [Cut]) -> Bool {
  every cut in after {
    every cell in cut.cells {
      if 0 < cell.post < line_length - 1 {
        any was in before { is_part_of(was, cut) and may_reach(routes, was, cell) }
      }
    }
  }
}

// A cut that was going faster than a creep hasn't been coupled to anything.
pub spec fn couples_gently(before: [Cut], after: [Cut]) -> Bool {
  every was in before {
    if was.stride is some(stride) and stride.pace < slow_pace and not is_nearly_gone(was) {
      any cut in after { cut.cars == was.cars }
    }
  }
}

pub spec fn times_on_line(cuts: [Cut], car: Car) -> Int {
  cuts.sum(cut => cut.cars.count(other => other == car))
}

pub spec fn is_on_line(cuts: [Cut], car: Car) -> Bool {
  any cut in cuts { cut.cars.has(car) }
}

pub proof fn counts_each_cut(cuts: [Cut], car: Car) {
  claim times_on_line(cuts, car) >= 0
  claim (times_on_line(cuts, car) > 0) == is_on_line(cuts, car)
  claim every i in 0..cuts.size {
    every j in 0..cuts.size {
      if i != j and cuts[i].cars.has(car) and cuts[j].cars.has(car) { times_on_line(cuts, car) > 1 }
    }
  }

  if cuts.size > 0 { counts_each_cut(cuts[..cuts.size - 1], car) }
}

pub proof fn counts_each_car(cuts: [Cut]) {
  claim every car: Car {
    if is_on_line(cuts, car) { times_on_line(cuts, car) > 0 } else { times_on_line(cuts, car) == 0 }
  }
}

// The cut is leaving, and is out of sight but for the one post that it may be rolling off.
pub spec fn is_nearly_gone(cut: Cut) -> Bool {
  margin = if cut.stride is none { 0 } else { 1 }
  cut.is_leaving and every cell in cut.cells { not (margin <= cell.post < line_length - margin) }
}

pub spec fn is_about_to_vanish(cuts: [Cut], car: Car) -> Bool {
  any cut in cuts { cut.cars.has(car) and is_nearly_gone(cut) }
}

spec fn is_at(cuts: [Cut], car: Car, cell: Cell) -> Bool {
  any cut in cuts {
    cut.cells.has(cell) and cut.cars.get(cell.post - cut.cells[0].post) == car
  }
}

// The same cars are in the same places, and none is any nearer to vanishing. They may be coupled
// differently.
pub spec fn moves_no_car(before: [Cut], after: [Cut]) -> Bool {
  every car: Car {
    times_on_line(after, car) == times_on_line(before, car)
      and is_about_to_vanish(after, car) == is_about_to_vanish(before, car)
      and every cell: Cell { is_at(after, car, cell) == is_at(before, car, cell) }
  }
}
