const into_birch = Signal { switch: 2, direction: :south }

fn Interlocking.clear(edit self, signal: Signal) { @lock(@route_from(signal)) }

test "a cleared signal locks its switch until it's put back to stop" {
  var plant = Interlocking()
  plant.clear(into_birch)
  expect plant.aspect(into_birch) == :clear
  expect plant.throw(2) fails Locked.switch_in_route
  plant.release(into_birch)
  plant.throw(2)
  expect plant.aspect(into_birch) == :stop and plant.lies[2] == :siding
}

test "an exit signal needs the switch to lie for its own track" {
  var plant = Interlocking()
  from_siding = Signal { switch: 3, direction: :south, track: :siding }
  expect plant.clear(from_siding) fails Locked.switch_set_against
  plant.throw(3)
  plant.clear(from_siding)
  expect signals_at(3).map(signal => plant.aspect(signal)) == [:stop, :stop, :clear]
}

test "two signals can't lead onto the same track from its two ends" {
  var plant = Interlocking()
  plant.clear(Signal { switch: 3, direction: :south })
  expect plant.clear(Signal { switch: 4, direction: :north }) fails Locked.opposing_route
  plant.clear(Signal { switch: 0, direction: :south })
  expect plant.clear(Signal { switch: 1, direction: :north }) fails Locked.opposing_route
  plant.throw(1)
  plant.clear(Signal { switch: 1, direction: :north })
}

test "every signal's route is the track that a train takes past it" {
  signal = signals_at(each(0..switch_count))[each(0..3)]
  var plant = Interlocking()
  if signal.track == :siding or (not signal.is_exit() and each(false, true)) {
    plant.throw(signal.switch)
  }

  on_switch = plant.cell_after(signal.berth(), signal.direction)
  expect signal_ahead(signal.berth(), signal.direction) == signal
  expect on_switch.block() == :switch(signal.switch)
  expect plant.cell_after(on_switch, signal.direction).block()
    == plant.route_from(signal).destination()
}
