// The railroad at one moment, and everything that can change it. Other files can only read its
// fields, so the functions here are all that have to keep its rules.
import ./crew
import ./cut { Cut, join }
import ./interlocking { Interlocking, Route, Signal, signal_ahead }
import ./line { Block, Cell, Direction, Switch, is_in_tunnel, last_station, switch_post }
import ./safety {
  are_joined, counts_each_cut, couples_gently, guards, has_car_on, is_about_to_vanish, is_across,
  is_nearly_gone, is_on_route, is_on_switch, is_on_the_rails, is_part_of, keeps_locks, may_reach,
  moves_no_car, passes_no_stop, respects_tunnels, runs_over, signal_post, times_on_line,
}
import ./train { Car, Train, belongs_to, has_each_car_once }

pub type Refusal =
  | car_on_switch
  | train_across_signal
  | route_in_use
  | still_rolling
  | in_tunnel
  | not_coupled
  | not_at_tunnel

pub type Railroad {
  pub readonly interlocking: Interlocking = Interlocking(),
  pub readonly cuts: List<Cut> = [],
}
  // Two cuts are never in the same place.
  claim every i in 0..@cuts.size {
    every j in 0..@cuts.size {
      i == j or every cell in @cuts[i].cells { not @cuts[j].cells.has(cell) }
    }
  }
  // No car is on the line twice.
  claim every car: Car { times_on_line(@cuts, car) <= 1 }
  // No car is off the rails, and no cut is split by a switch.
  claim every cut in @cuts { is_on_the_rails(@interlocking.lies, cut) }
  // For as long as a signal is green, there's no car anywhere on its route.
  claim every route in @interlocking.routes {
    route.is_slow or every cut in @cuts { not is_on_route(cut, route) }
  }
  // A signal is at stop whenever there's a train across it, so one click lets by only one train.
  claim every route in @interlocking.routes {
    every cut in @cuts { not is_across(cut, route) }
  }
  // A cut only leaves by a tunnel, and only goes into a tunnel to leave.
  claim every cut in @cuts { respects_tunnels(cut) }
  // A switch only moves by being thrown.
  claim every method except [throw] { @interlocking.lies == old @interlocking.lies }
  // Cars only come, go or move as time passes.
  claim every pub method except [admit, tick] { moves_no_car(old @cuts, @cuts) }

fn is_free(cuts: [Cut], route: Route) -> Bool {
  claim result == (every cut in cuts { not is_on_route(cut, route) })

  cuts.all(cut => cut.cells.all(cell => not route.covers(cell.block())))
}

pub fn Railroad.new() -> Railroad { Railroad {} }

pub fn Railroad.is_occupied(self, block: Block) -> Bool { @cuts.any(cut => cut.is_in(block)) }

// Nothing is moving, or about to.
pub fn Railroad.is_still(self) -> Bool {
  @cuts.all(
    cut => not cut.is_rolling() and (cut.heading is none or crew.waiting_for(self, cut) is not none)
  )
}

pub fn Railroad.cut_at(self, cell: Cell) -> read Cut? {
  @cuts.first_where(cut => cut.cells.has(cell))
}

// The cut that this train's engine is in.
pub fn Railroad.cut_of(self, train: Train) -> read Cut? {
  @cuts.first_where(cut => cut.cars.has(train.engine()))
}

pub fn Railroad.throw(edit self, switch: Switch) {
  // A switch never moves under a car, and no other switch moves at all.
  claim every other: Switch {
    if other != switch or has_car_on(old @cuts, other) {
      @interlocking.lies[other] == old @interlocking.lies[other]
    }
  }

  claim succeeds
    == not (has_car_on(old @cuts, switch)
      or any route in old @interlocking.routes { route.switch == switch })
  claim succeeds == (@interlocking.lies[switch] != old @interlocking.lies[switch])

  if @is_occupied(:switch(switch)) { fail Refusal.car_on_switch }
  @interlocking.throw(switch)
}

spec fn is_ready(railroad: Railroad, route: Route) -> Bool {
  railroad.interlocking.lies[route.switch] == route.track and is_open(railroad, route)
}

// None of the route is locked, and no car is on it or about to roll onto it from the switch at its
// far end.
pub spec fn is_open(railroad: Railroad, route: Route) -> Bool {
  (every other in railroad.interlocking.routes {
    every cell: Cell { not (runs_over(route, cell) and runs_over(other, cell)) }
  }) and every cut in railroad.cuts { not is_on_route(cut, route) and not is_bound_for(cut, route) }
}

spec fn is_bound_for(cut: Cut, route: Route) -> Bool {
  far = Switch.of(route.switch + route.direction.step) else return false
  is_on_switch(cut, far) and cut.stride is some(stride) and stride.direction != route.direction
}

// Locks the signal's route. It shows green if the route is empty, and allows a slow move if there
// are cars on it that are standing still.
pub fn Railroad.clear(edit self, signal: Signal) {
  claim if succeeds { @interlocking.aspect(signal) != :stop } else { identical(self, old self) }

  // No route is ever locked over a car that's rolling.
  claim every route in @interlocking.routes {
    (old @interlocking.routes).has(route)
      or every cut in @cuts { cut.stride is none or not is_on_route(cut, route) }
  }

  // It does turn green if its route is ready.
  claim every ready: Route {
    if guards(signal, ready) and is_ready(old self, ready) {
      succeeds and @interlocking.aspect(signal) == :clear
    }
  }

  route = @interlocking.route_from(signal)
  if @cut_at(signal.berth()) is some(cut) and cut.is_in(:switch(signal.switch)) {
    fail Refusal.train_across_signal
  }

  if @cuts.any(cut => crew.is_moving_on(self, cut, route)) { fail Refusal.route_in_use }
  @interlocking.lock(Route { ..route, is_slow: not is_free(@cuts, route) })
}

pub fn Railroad.cancel(edit self, signal: Signal) {
  claim @interlocking.aspect(signal) == :stop

  @interlocking.release(signal)
}

// The track from the tunnel to the first switch is taken or locked, or an engine that's bound for
// that tunnel is in a cut that has reached the nearest station.
spec fn is_entry_barred(railroad: Railroad, end: Direction) -> Bool {
  way_out = Route { switch: if end == :north { 0 } else { 5 }, direction: end, track: :main }
  (from, to) = if end == :north {
    (switch_post(0), switch_post(1))
  } else {
    (switch_post(4), switch_post(5))
  }

  (any route in railroad.interlocking.routes {
    route.switch == way_out.switch and route.direction == end
  })
    or any cut in railroad.cuts {
      is_on_route(cut, way_out)
        or ((any car in cut.cars { car.place == 0 and car.train.direction == end })
          and any cell in cut.cells { from <= cell.post <= to })
    }
}

// Lets the train out of its tunnel, unless that would put it in the way of one that's leaving.
pub fn Railroad.admit(edit self, train: Train) -> Bool {
  proved require every car: Car {
    if car.train == train { times_on_line(@cuts, car) == 0 }
  }

  claim every car: Car {
    added = if result and belongs_to(car, train) { 1 } else { 0 }
    times_on_line(@cuts, car) == times_on_line(old @cuts, car) + added
  }

  claim result == not is_entry_barred(old self, train.direction.opposite())
  claim @cuts == old @cuts + (if result { [Cut(train)] } else { [] })
  claim @interlocking == old @interlocking

  arrival = Cut(train)
  end = train.direction.opposite()
  is_taken = arrival.cells.any(cell => {
    @is_occupied(cell.block()) or @interlocking.is_locked(cell.block())
  })

  is_wanted = @cuts.any(cut => cut.train_nearing(end) is not none)
  if is_taken or is_wanted or @is_occupied(:switch(last_station(end).exit(end))) { return false }
  @cuts.push(arrival)
  prove every car: Car {
    added = if belongs_to(car, train) { 1 } else { 0 }
    times_on_line(@cuts, car) == times_on_line(old @cuts, car) + added
  } by {
    has_each_car_once(train, @cuts[@cuts.size - 1].cars, car)
  }

  true
}

fn Railroad.index_of(self, car: Car) -> Int {
  index = @cuts.find_where(cut => cut.cars.has(car)) else fail Refusal.in_tunnel
  if @cuts[index].is_leaving { fail Refusal.in_tunnel }
  index
}

// Tells the train's crew which way to go, or with no heading, to stop at the next post.
pub fn Railroad.drive(edit self, train: Train, heading: Direction?) {
  claim succeeds == (any cut in old @cuts { cut.cars.has(train.engine()) and not cut.is_leaving })
  claim every i, was in old @cuts {
    @cuts[i].heading
      == (if succeeds and was.cars.has(train.engine()) { heading } else { was.heading })
  }

  proof counts_each_cut(@cuts, train.engine())
  index = @index_of(train.engine())
  @cuts[index].heading = heading
}

// Lets a cut that's held at the mouth of a tunnel go in, though it delivers nothing.
pub fn Railroad.send_away(edit self, train: Train) {
  index = @index_of(train.engine())
  if crew.waiting_for(self, @cuts[index]) != :tunnel { fail Refusal.not_at_tunnel }

  // A train has to come out first, or it could be gone before anyone had seen it leave.
  if @cuts[index].cells.all(cell => is_in_tunnel(cell.post)) { fail Refusal.in_tunnel }
  @cuts[index].is_leaving = true
}

// Opens the coupler at the north end of this car.
pub fn Railroad.uncouple(edit self, car: Car) {
  claim if succeeds {
    any cut in @cuts { cut.cars[0] == car }
  } else {
    identical(self, old self)
  }

  index = @index_of(car)
  cut = @cuts[index]
  position = cut.cars.find(car) else panic("The cut was found by this car.")
  if position == 0 { fail Refusal.not_coupled }
  if cut.is_rolling() { fail Refusal.still_rolling }
  if is_in_tunnel(cut.cells[position - 1].post) or is_in_tunnel(cut.cells[position].post) {
    fail Refusal.in_tunnel
  }

  (north, south) = cut.split(position)
  @cuts[index] = north
  @cuts.push(south)
}

pub fn Railroad.tick(edit self) {
  claim passes_no_stop(old @interlocking.routes, old @cuts, @cuts)
  claim couples_gently(old @cuts, @cuts)
  claim keeps_locks(old @interlocking.routes, @interlocking.routes, @cuts)
  claim every route in @interlocking.routes { (old @interlocking.routes).has(route) }

  // No car appears, and none goes but by leaving through a tunnel.
  claim every car: Car { times_on_line(@cuts, car) <= times_on_line(old @cuts, car) }
  claim every car: Car {
    times_on_line(@cuts, car) == times_on_line(old @cuts, car) or is_about_to_vanish(old @cuts, car)
  }

  was_at_speed = @cuts.map(cut => cut.is_at_speed())
  for index in 0..@cuts.size {
    invariant every route in @interlocking.routes { (old @interlocking.routes).has(route) }
    invariant every car: Car { times_on_line(@cuts, car) == times_on_line(old @cuts, car) }
    invariant keeps_locks(old @interlocking.routes, @interlocking.routes, @cuts[..index])
    invariant every i in index..@cuts.size { @cuts[i] == (old @cuts)[i] }
    invariant every i in 0..index {
      is_lawful_step(old @interlocking.routes, (old @cuts)[i], @cuts[i])
    }

    @advance(index)
  }

  prove passes_no_stop(old @interlocking.routes, old @cuts, @cuts)
  if @cuts.find_where(cut => @index_touched_by(cut) is not none) is some(index) {
    @couple(index, was_at_speed)
  }

  prove passes_no_stop(old @interlocking.routes, old @cuts, @cuts)
  @drop_departed()
}

// What one tick may do to one cut, before any coupling. Its order stands, unless it was carrying
// that out over a switch.
spec fn is_lawful_step(routes: [Route], was: Cut, cut: Cut) -> Bool {
  cut.cars == was.cars
    and (every cell in cut.cells { may_reach(routes, was, cell) })
    and (if cut.is_gone() { is_nearly_gone(was) })
    and (if cut.heading != was.heading {
      cut.heading is none
        and was.heading == was.stride?.direction
        and any switch: Switch { is_on_switch(was, switch) }
    })
}

fn Railroad.advance(edit self, index: Int) {
  proved require 0 <= index < @cuts.size
  claim @cuts.size == (old @cuts).size
  claim every i in 0..@cuts.size { i == index or @cuts[i] == (old @cuts)[i] }
  claim is_lawful_step(old @interlocking.routes, (old @cuts)[index], @cuts[index])
  claim keeps_locks(old @interlocking.routes, @interlocking.routes, [@cuts[index]])
  claim every route in @interlocking.routes { (old @interlocking.routes).has(route) }

  @cuts[index].roll()
  if not @cuts[index].is_rolling() { @set_off(index) }
}

spec fn faces_stop(railroad: Railroad, cut: Cut) -> Bool {
  heading = cut.heading else return false
  signal = signal_ahead(cut.front(heading), heading) else return false
  railroad.interlocking.aspect(signal) == :stop
}

// Starts the cut on its next post, if the way is open. A signal goes back to stop as it's passed.
fn Railroad.set_off(edit self, index: Int) {
  proved require 0 <= index < @cuts.size and not @cuts[index].is_rolling()
  claim if faces_stop(old self, (old @cuts)[index]) { identical(self, old self) }
  claim if crew.waiting_for(old self, (old @cuts)[index]) is not none { identical(self, old self) }

  cut = @cuts[index]
  direction = cut.heading else return
  if crew.obstacle(self, cut, direction) is not none { return }
  next = @interlocking.cell_after(cut.front(direction), direction)
  pace = crew.pace(self, cut, direction)
  if @interlocking.signal_after(cut.front(direction), direction) is some(signal) { @cancel(signal) }
  @cuts[index].begin_stride(direction, next, pace)
  if next.is_past_end(direction) { @cuts[index].is_leaving = true }
}

spec fn can_join(railroad: Railroad, north: Cut, south: Cut) -> Bool {
  north.stride is none
    and south.stride is none
    and not north.is_leaving
    and not south.is_leaving
    and are_joined(railroad.interlocking.lies, north.front(:south), south.front(:north))
}

// The standing cut that this one has run up against.
fn Railroad.index_touched_by(self, cut: Cut) -> Int? {
  claim if result is some(found) and @cuts.has(cut) {
    0 <= found < @cuts.size
      and (if cut.heading == :south {
        can_join(self, cut, @cuts[found])
      } else {
        can_join(self, @cuts[found], cut)
      })
  }

  :cars(cell) = try crew.waiting_for(self, cut) else return none
  index = try @cuts.find_where(other => other.cells.has(cell))
  if cut.is_leaving or @cuts[index].is_leaving or @cuts[index].is_rolling() { none } else { index }
}

// A cut that has just drawn up at full speed has to stand for a tick first.
fn Railroad.couple(edit self, index: Int, was_at_speed: [Bool]) {
  claim keeps_locks(old @interlocking.routes, @interlocking.routes, @cuts)
  claim every switch: Switch {
    if has_car_on(old @cuts, switch) { has_car_on(@cuts, switch) }
  }

  claim every i, was in old @cuts {
    if was_at_speed.get(i) == true { @cuts.has(was) }
  }

  claim every route in @interlocking.routes { (old @interlocking.routes).has(route) }
  claim every cut in @cuts {
    every cell in cut.cells {
      any was in old @cuts { is_part_of(was, cut) and was.cells.has(cell) }
    }
  }

  claim every cut in @cuts {
    if cut.is_leaving { (old @cuts).has(cut) }
  }

  claim every each_car: Car {
    times_on_line(@cuts, each_car) == times_on_line(old @cuts, each_car)
  }

  other = @index_touched_by(@cuts[index]) else return
  if was_at_speed[index] or was_at_speed[other] { return }
  (north, south) = if @cuts[index].heading == :south { (index, other) } else { (other, index) }
  joint = @cuts[north].front(:south)
  if @interlocking.signal_after(joint, :south) is some(signal) { @cancel(signal) }
  prove every route in @interlocking.routes { signal_post(route) != joint.post }
  @cuts[north] = join(@cuts[north], @cuts[south])
  _ = @cuts.remove(south)
}

fn Railroad.drop_departed(edit self) {
  claim every cut in @cuts { (old @cuts).has(cut) }
  claim every cut in old @cuts { cut.is_gone() or @cuts.has(cut) }
  claim every switch: Switch { has_car_on(@cuts, switch) == has_car_on(old @cuts, switch) }
  claim every car: Car { times_on_line(@cuts, car) <= times_on_line(old @cuts, car) }
  claim every car: Car {
    times_on_line(@cuts, car) == times_on_line(old @cuts, car)
      or any cut in old @cuts { cut.is_gone() and cut.cars.has(car) }
  }

  index = @cuts.find_where(cut => cut.is_gone()) else return
  _ = @cuts.remove(index)
}
