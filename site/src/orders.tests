import random
import ./helpers {
  down_freight, down_local, give_route, let_in, railroad_with, random_order, run, run_until, settle,
  spans, up_freight, up_local,
}
import ./interlocking { Locked, signal_ahead, signals_at }
import ./railroad { Refusal }
import ./shift { Shift }
import ./status { status_of }
import ./train { slow_pace }

const into_alder = Order.signal(Signal { switch: 0, direction: :south })

test "clearing a signal starts the train that was halted at it" {
  var railroad = railroad_with([down_local])
  carry_out(edit railroad, :halt(down_local))
  carry_out(edit railroad, into_alder)
  settle(edit railroad)
  expect spans(railroad) == [(22, 24)]
}

test "a second click puts the signal back to stop" {
  var railroad = railroad_with([down_local])
  for _ in 0..2 { carry_out(edit railroad, into_alder) }
  settle(edit railroad)
  expect spans(railroad) == [(15, 17)] and railroad.interlocking.routes.is_empty()
}

test "clearing a signal doesn't turn back a train that's rolling away from it" {
  var railroad = railroad_with([down_local])
  carry_out(edit railroad, :drive(down_local, :north))
  railroad.tick()
  carry_out(edit railroad, into_alder)
  expect railroad.cuts[0].heading == :north
}

const six_cars = Train { ..down_freight, length: 6 }

// It's 06:20, and the freight fills Alder's main, with a signal at each end of it.
fn filling_alder() -> Shift {
  var shift = Shift([six_cars])
  give_route(edit shift, 0, :south)
  run_until(edit shift, 200)
  shift
}

test "clearing the signal behind a train doesn't back it out" {
  (is_stopped, status) = each((false, "Waiting to leave Alder"), (true, "Waiting for orders"))
  var shift = filling_alder()
  if is_stopped { shift.give(:halt(six_cars)) }
  give_route(edit shift, 0, :north)
  run_until(edit shift, 400)
  expect spans(shift.railroad) == [(19, 24)]
  expect status_of(shift.runs[0], shift.railroad) == status
  expect shift.railroad.interlocking.aspect(Signal { switch: 0, direction: :north }) == :clear
}

test "a train that's told to back goes when the signal behind it clears" {
  var shift = filling_alder()
  shift.give(:drive(six_cars, :north))
  give_route(edit shift, 0, :north)
  if each(false, true) { give_route(edit shift, 1, :south) }
  run_until(edit shift, 400)
  expect spans(shift.railroad) == [(12, 17)]
}

test "a train that was told to stop goes ahead when the signal at its nose clears" {
  var shift = filling_alder()
  shift.give(:halt(six_cars))
  give_route(edit shift, 1, :south)
  run_until(edit shift, 400)
  expect spans(shift.railroad) == [(38, 43)]
}

test "on an empty line, an exit signal sets its own switch, and a home signal sets none" {
  (switch, index, is_thrown) = (each(0..6), each(0..3), each(false, true))
  signal = signals_at(switch)[index]
  var railroad = Railroad()
  if is_thrown { carry_out(edit railroad, :throw(switch)) }
  var lies = copy railroad.interlocking.lies

  // The home signal comes first, then the main's exit signal, and then the siding's.
  lies[switch] = [lies[switch], :main, :siding][index]
  for is_green in [true, false] {
    carry_out(edit railroad, :signal(signal))
    expect railroad.interlocking.aspect(signal) == (if is_green { :clear } else { :stop })
    expect railroad.interlocking.lies == lies
  }
}

const out_of_alder = Order.signal(Signal { switch: 1, direction: :south })
const out_of_siding = Order.signal(Signal { switch: 1, direction: :south, track: :siding })

test "an exit signal doesn't take its switch from another route" {
  var railroad = Railroad()
  carry_out(edit railroad, each(out_of_alder, :signal(Signal { switch: 1, direction: :north })))
  before = copy railroad
  expect carry_out(edit railroad, out_of_siding) fails Locked.switch_in_route
  expect railroad == before
}

test "an exit signal that faces another's route is refused, and leaves its switch" {
  var railroad = Railroad()
  carry_out(edit railroad, :signal(Signal { switch: 2, direction: :north }))
  before = copy railroad
  expect carry_out(edit railroad, out_of_siding) fails Locked.opposing_route
  expect railroad == before
}

test "behind a train that's leaving, an exit signal is refused, and leaves its switch" {
  var railroad = railroad_with([down_local])
  let_in(edit railroad, :alder, :south)
  settle(edit railroad)
  carry_out(edit railroad, out_of_alder)

  // Its last car is on the switch for twelve ticks, and then it's rolling on the single line.
  run(edit railroad, 12)
  on_the_switch = copy railroad
  expect carry_out(edit railroad, out_of_siding) fails Refusal.car_on_switch
  expect railroad == on_the_switch
  railroad.tick()
  beyond_it = copy railroad
  expect carry_out(edit railroad, out_of_siding) fails Refusal.route_in_use
  expect railroad == beyond_it
}

const trains = [down_freight, up_freight, down_local, up_local]

fn expect_on_the_rails(railroad: Railroad) {
  for cut in railroad.cuts {
    for i in 1..cut.cells.size {
      expect railroad.interlocking.cell_after(cut.cells[i - 1], :south) == cut.cells[i]
      expect railroad.interlocking.cell_after(cut.cells[i], :north) == cut.cells[i - 1]
    }
  }
}

// A cut that has just set off toward the last free post before standing cars is going slowly.
fn expect_gentle_couplings(railroad: Railroad) {
  for cut in railroad.cuts {
    stride = cut.stride else continue
    front = cut.front(stride.direction)
    ahead = railroad.cut_at(railroad.interlocking.cell_after(front, stride.direction))
    if stride.ticks_done == 0 and ahead?.is_rolling() == false {
      aspect = signal_ahead(front, stride.direction).map(it => railroad.interlocking.aspect(it))
      expect stride.pace == slow_pace or aspect == :stop
    }
  }
}

test "no run of clicks derails a car, loses one or couples at speed" {
  var rng = random.new(each(0..12)), railroad = Railroad(), admitted = List<Train>()
  for _ in 0..2500 {
    next = trains.get(admitted.size)
    if next is some(train) and railroad.admit(train) { admitted.push(train) }
    carry_out(edit railroad, random_order(edit rng, trains)) catch _ {}
    staying = railroad.cuts.filter(cut => not cut.is_leaving).flat_map(cut => cut.cars)
    railroad.tick()
    cars = railroad.cuts.flat_map(cut => cut.cars)
    expect staying.all(car => cars.count(other => other == car) == 1)
    expect_on_the_rails(railroad)
    expect_gentle_couplings(railroad)
  }
}

test "an order to go ahead isn't forgotten as a train finishes backing off a switch" {
  var railroad = railroad_with([down_local])
  carry_out(edit railroad, into_alder)
  railroad.tick()
  carry_out(edit railroad, :drive(down_local, :north))
  run(edit railroad, 5)
  carry_out(edit railroad, :drive(down_local, :south))
  settle(edit railroad)
  expect spans(railroad) == [(15, 17)] and railroad.cuts[0].heading == :south
}
