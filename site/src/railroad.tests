import ./helpers {
  down_freight, down_local, let_in, let_out, let_through, railroad_with, run, settle, spans,
  up_local,
}
import ./line { Station }

const into_alder = Signal { switch: 0, direction: :south }

test "a train waits at a signal until it clears, and puts it back to stop in passing" {
  var railroad = railroad_with([down_local])
  expect spans(railroad) == [(15, 17)]
  railroad.clear(into_alder)
  expect railroad.interlocking.aspect(into_alder) == :clear
  railroad.tick()
  expect railroad.interlocking.aspect(into_alder) == :stop
  settle(edit railroad)
  expect spans(railroad) == [(22, 24)]
}

test "a switch won't move from when the engine touches it until the last car has left it" {
  var railroad = railroad_with([down_local])
  railroad.clear(into_alder)

  // Three cars take four strides of three ticks to cross.
  for _ in 0..12 {
    railroad.tick()
    expect railroad.throw(0) fails Refusal.car_on_switch
  }

  railroad.tick()
  railroad.throw(0)
}

test "an overlong train hangs out of the siding, and blocks the switch behind it" {
  var railroad = railroad_with([down_freight])
  let_in(edit railroad, :alder, :south, track: :siding)
  settle(edit railroad)
  expect spans(railroad) == [(16, 24)]
  expect railroad.cuts[0].cells.count(cell => cell.track == :siding) == 6
  expect railroad.throw(0) fails Refusal.car_on_switch
  expect railroad.clear(into_alder) fails Refusal.train_across_signal
}

test "no signal leads onto the single line while a train is rolling on it or into it" {
  var railroad = railroad_with([down_local])
  let_in(edit railroad, :alder, :south)
  settle(edit railroad)
  let_out(edit railroad, :alder, :south)
  run(edit railroad, each(1, 4, 30))
  expect let_out(edit railroad, :birch, :north) fails Refusal.route_in_use
}

test "standing cars turn a signal yellow, and the train creeps past it" {
  var railroad = railroad_with([down_local])
  let_in(edit railroad, :alder, :south)
  settle(edit railroad)
  expect railroad.admit(down_freight)
  settle(edit railroad)
  railroad.clear(into_alder)
  expect railroad.interlocking.aspect(into_alder) == :slow
  railroad.tick()
  expect railroad.cut_of(down_freight)?.stride?.pace == 8
}

test "two short trains pass at a siding, and both leave" {
  var railroad = railroad_with([down_local, up_local])
  let_through(edit railroad, [:alder], :south)
  let_in(edit railroad, :birch, :south, track: :siding)
  let_through(edit railroad, [:cedar], :north)
  let_in(edit railroad, :birch, :north)
  settle(edit railroad)
  expect spans(railroad) == [(45, 48), (48, 50)]
  let_out(edit railroad, :birch, :south, track: :siding)
  let_through(edit railroad, [:cedar], :south)
  let_out(edit railroad, :birch, :north)
  let_through(edit railroad, [:alder], :north)
  settle(edit railroad)
  expect railroad.cuts.is_empty()
}

test "a train stays in its tunnel while the track outside is taken or promised" {
  var taken = railroad_with([down_local])
  expect not taken.admit(down_freight)
  var promised = Railroad()
  let_out(edit promised, :alder, :north)
  expect not promised.admit(down_freight)
}

const seventh_car = Car { train: down_freight, place: 6 }
const sixth_car = Car { train: down_freight, place: 5 }

// The freight's first six cars are in Alder's siding, and the other three are outside the station.
fn freight_in_two() -> Railroad {
  var railroad = railroad_with([down_freight])
  railroad.uncouple(sixth_car)
  let_in(edit railroad, :alder, :south, track: :siding)
  settle(edit railroad)
  railroad
}

test "uncoupled cars stay behind, and the train can back up to fetch them" {
  var railroad = freight_in_two()
  expect spans(railroad) == [(9, 11), (19, 24)]
  railroad.drive(down_freight, :north)
  settle(edit railroad)
  expect spans(railroad) == [(9, 11), (19, 24)]
  let_out(edit railroad, :alder, :north, track: :siding)
  settle(edit railroad)
  expect spans(railroad) == [(9, 11), (12, 17)]
  railroad.drive(down_freight, :north)
  settle(edit railroad)
  expect railroad.cuts.map(cut => cut.cars) == [down_freight.cars()]
}

test "cars can't be uncoupled on the move, in a tunnel or twice" {
  var railroad = Railroad()
  expect railroad.admit(down_freight)
  run(edit railroad, 33)
  expect railroad.uncouple(sixth_car) fails Refusal.still_rolling
  railroad.drive(down_freight, none)
  settle(edit railroad)
  expect spans(railroad) == [(-2, 6)]
  expect railroad.uncouple(seventh_car) fails Refusal.in_tunnel
  railroad.uncouple(sixth_car)
  expect railroad.uncouple(sixth_car) fails Refusal.not_coupled
}

test "at either end of the line, a coupler is out of reach until both of its cars are out" {
  train = each(down_local, up_local)
  first_coupler = Car { train, place: if train.direction == :south { 0 } else { 1 } }
  var railroad = Railroad()
  expect railroad.admit(train)
  for cars_out in 1..=2 {
    railroad.drive(train, train.direction)
    railroad.tick()
    railroad.drive(train, none)
    settle(edit railroad)
    if cars_out == 1 {
      expect railroad.uncouple(first_coupler) fails Refusal.in_tunnel
    }
  }

  expect railroad.uncouple(first_coupler) succeeds
}

test "part of a train stops at the tunnel until it's sent away" {
  var railroad = freight_in_two()
  expect railroad.send_away(down_freight) fails Refusal.not_at_tunnel
  let_out(edit railroad, :alder, :south, track: :siding)
  let_through(edit railroad, [:birch, :cedar], :south)
  settle(edit railroad)
  expect spans(railroad) == [(9, 11), (90, 95)]
  railroad.send_away(down_freight)
  expect railroad.drive(down_freight, :north) fails Refusal.in_tunnel
  settle(edit railroad)
  expect spans(railroad) == [(9, 11)]
}

test "a train that stopped on a switch doesn't go on into another's route" {
  var railroad = railroad_with([down_local])
  railroad.clear(into_alder)
  railroad.tick()
  railroad.drive(down_local, none)
  settle(edit railroad)
  let_in(edit railroad, :alder, :north)
  railroad.drive(down_local, :south)
  settle(edit railroad)
  expect crew.waiting_for(railroad, railroad.cuts[0]) == :traffic(:station(:alder, :main))
  railroad.cancel(Signal { switch: 1, direction: :north })
  settle(edit railroad)
  expect spans(railroad) == [(22, 24)]
}

test "a train that stopped on a switch waits for one that's rolling toward it" {
  var railroad = railroad_with([down_local, up_local])
  let_in(edit railroad, :alder, :south)
  let_through(edit railroad, [:cedar], :north)
  let_in(edit railroad, :birch, :north)
  settle(edit railroad)

  // One train stops with its engine on the switch, which frees the single line for the other.
  (first, here, second, there) = each(
    (down_local, Station.alder, up_local, Station.birch),
    (up_local, Station.birch, down_local, Station.alder),
  )
  let_out(edit railroad, here, first.direction)
  railroad.tick()
  railroad.drive(first, none)
  settle(edit railroad)
  let_out(edit railroad, there, second.direction)
  run(edit railroad, 4)
  railroad.drive(first, first.direction)
  for _ in 0..30 {
    railroad.tick()
    expect railroad.cut_of(first).map(cut => crew.waiting_for(railroad, cut))
      == some(some(:traffic(:section(1))))
  }

  // Once the other has stopped, it may creep up to it.
  railroad.drive(second, none)
  run(edit railroad, 10)
  expect railroad.cut_of(first)?.stride?.pace == 8
}

test "a train can't be sent away before it has come out of its tunnel" {
  var railroad = Railroad()
  expect railroad.admit(down_local)
  railroad.drive(down_local, :north)
  expect railroad.send_away(down_local) fails Refusal.in_tunnel
}

test "a route stays a train's own as it passes the green signal" {
  var railroad = railroad_with([down_local, up_local])
  let_in(edit railroad, :alder, :south)
  let_through(edit railroad, [:cedar], :north)
  let_in(edit railroad, :birch, :north)
  settle(edit railroad)
  let_out(edit railroad, :alder, :south)
  railroad.tick()
  railroad.drive(down_local, none)
  settle(edit railroad)

  // The train on Alder's switch is already waiting to go when the other sets off from Birch.
  let_out(edit railroad, :birch, :north)
  railroad.drive(down_local, :south)
  run(edit railroad, 30)
  expect spans(railroad) == [(23, 25), (35, 39)]
}

test "a yellow signal goes back to stop when a train couples to cars that are right behind it" {
  var railroad = railroad_with([down_freight])
  let_in(edit railroad, :alder, :south, track: :siding)
  settle(edit railroad)
  railroad.uncouple(sixth_car)
  let_out(edit railroad, :alder, :north, track: :siding)
  railroad.drive(down_freight, :north)
  settle(edit railroad)
  expect spans(railroad) == [(16, 24)]
  expect railroad.interlocking.routes.is_empty()
}
