// The switches and signals, and the locks between them. Nothing here knows where the cars are:
// railroad.stet adds the rules about those.
import json { Json }
import ./line { Block, Cell, Direction, Switch, Track, station_of, switch_count, switch_post }
import ./safety { guards, routes_share_their_switch, runs_over }

// Each switch has three signals. A home signal lets trains into the station, and each of the
// station's tracks has an exit signal. `track` is the one that the signal stands beside.
pub data Signal { switch: Switch, direction: Direction, track: Track = :main }
Signal is Json

pub fn Signal.is_exit(self) -> Bool { station_of(@switch).exit(@direction) == @switch }

// Where the front of a train stands while it waits at this signal.
pub fn Signal.berth(self) -> Cell {
  Cell { post: switch_post(@switch) - @direction.step, track: @track }
}

pub fn signals_at(switch: Switch) -> List<Signal> {
  outward = if station_of(switch).north_switch == switch {
    Direction.north
  } else {
    Direction.south
  }

  [
    Signal { switch, direction: outward.opposite() },
    Signal { switch, direction: outward, track: :main },
    Signal { switch, direction: outward, track: :siding },
  ]
}

// The signal that a car has to pass to leave this cell.
pub fn signal_ahead(cell: Cell, direction: Direction) -> Signal? {
  :switch(switch) = Cell { post: cell.post + direction.step }.block() else return none
  Signal { switch, direction, track: cell.track }
}

pub type Aspect = stop | slow | clear

// A route runs over one switch, which lies for `track`, and through the block beyond it.
pub data Route { switch: Switch, direction: Direction, track: Track, is_slow: Bool = false }

fn Route.is_exit(self) -> Bool { station_of(@switch).exit(@direction) == @switch }

pub fn Route.signal(self) -> Signal {
  claim guards(result, self)

  Signal { switch: @switch, direction: @direction, track: if @is_exit() { @track } else { :main } }
}

pub fn Route.destination(self) -> Block {
  if @is_exit() { :section((@switch + 1) / 2) } else { :station(station_of(@switch), @track) }
}

pub fn Route.covers(self, block: Block) -> Bool {
  claim every cell: Cell {
    if cell.block() == block { result == runs_over(self, cell) }
  }

  block == :switch(@switch) or block == @destination()
}

pub fn Route.crosses(self, other: Route) -> Bool {
  claim result == (any cell: Cell { runs_over(self, cell) and runs_over(other, cell) })

  // If they share any track, it's this route's switch, or else the cell just past that.
  spec start = Cell { post: switch_post(@switch) }
  spec next = Cell { post: switch_post(@switch) + @direction.step, track: @track }
  prove runs_over(self, start) and runs_over(self, next)
  prove (@switch == other.switch) == runs_over(other, start)
  prove (@destination() == other.destination()) == runs_over(other, next)
  @switch == other.switch or @destination() == other.destination()
}

pub type Locked = switch_in_route | switch_set_against | opposing_route

pub type Interlocking {
  pub readonly lies: [Track; switch_count] = [:main; switch_count],
  pub readonly routes: List<Route> = [],
}
  // A locked route has its switch lying the right way, and shares no track with another.
  claim every route in @routes { @lies[route.switch] == route.track }
  claim every later in 0..@routes.size {
    every earlier in 0..later {
      every cell: Cell {
        not (runs_over(@routes[earlier], cell) and runs_over(@routes[later], cell))
      }
    }
  }

pub fn Interlocking.new() -> Interlocking { Interlocking {} }

// A signal has no state of its own. It shows stop unless its route is locked.
pub fn Interlocking.aspect(self, signal: Signal) -> Aspect {
  claim (result == :clear) == (any route in @routes { guards(signal, route) and not route.is_slow })
  claim (result == :slow) == (any route in @routes { guards(signal, route) and route.is_slow })

  // No two locked routes share a switch, so a signal has at most one.
  proof routes_share_their_switch(signal.switch)
  locked = @routes.first_where(route => route.signal() == signal) else return :stop
  if locked.is_slow { :slow } else { :clear }
}

pub fn Interlocking.is_locked(self, block: Block) -> Bool {
  @routes.any(route => route.covers(block))
}

pub fn Interlocking.throw(edit self, switch: Switch) {
  claim fails == (any route in old @routes { route.switch == switch })

  if @routes.any(route => route.switch == switch) { fail Locked.switch_in_route }
  @lies[switch] = @lies[switch].other()
}

// The route that this signal would lock, as its switch lies now.
pub fn Interlocking.route_from(self, signal: Signal) -> Route {
  route = Route { switch: signal.switch, direction: signal.direction, track: @lies[signal.switch] }
  if route.signal() != signal { fail Locked.switch_set_against }
  route
}

pub fn Interlocking.lock(edit self, route: Route) {
  proved require @lies[route.switch] == route.track

  if @routes.any(other => other.crosses(route)) { fail Locked.opposing_route }
  @routes.push(route)
}

// Puts the signal back to stop, which unlocks its route.
pub fn Interlocking.release(edit self, signal: Signal) {
  claim @routes == (old @routes).filter(route => not guards(signal, route))

  @routes.retain(route => route.signal() != signal)
}

// The signal between this cell and the next, whichever way it faces.
pub fn Interlocking.signal_after(self, cell: Cell, direction: Direction) -> Signal? {
  signal_ahead(cell, direction)
    else signal_ahead(@cell_after(cell, direction), direction.opposite())
}

// Where the rails lead from this cell.
pub fn Interlocking.cell_after(self, cell: Cell, direction: Direction) -> Cell {
  claim result.post == cell.post + direction.step

  next = Cell { post: cell.post + direction.step }
  if next.block() is not :station(_, _) { return next }
  Cell { ..next, track: if cell.block() is :switch(switch) { @lies[switch] } else { cell.track } }
}
