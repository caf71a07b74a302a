import ./helpers {
  down_freight, down_local, give_route, losses, run_until, run_until_still, up_freight, up_local,
}
import ./train { Car }

fn give_whole_line(edit shift: Shift, train: Train) {
  for switch in 0..6 { give_route(edit shift, switch, train.direction) }
}

fn Run.path(self) -> List<(Int, Int)> { @marks.map(mark => (mark.tick, mark.post)) }

test "a train with green all the way keeps to its plan" {
  train = each(down_local, up_local, down_freight)
  var shift = Shift([train])
  give_whole_line(edit shift, train)
  while not shift.is_over() { shift.tick() }
  run = shift.runs[0]
  expect run.progress == :delivered and run.delays().is_empty()
  expect run.marks == [run.plan().0, run.plan().1]
  expect shift.railroad.cuts.is_empty()
}

test "a forgotten signal is a delay that's nobody else's fault" {
  var shift = Shift([down_local])
  run_until(edit shift, 99)
  give_whole_line(edit shift, down_local)
  run_until(edit shift, 400)

  // It's due at tick 10, and takes 54 ticks to reach Alder and 234 more to leave.
  expect shift.runs[0].path() == [(10, -1), (64, 17), (100, 17), (334, 95)]
  expect losses(shift.runs[0]) == [(:signal, 64, 17, 36, none)]
}

test "a train that leaves cars behind is written off, after one long delay" {
  var shift = Shift([down_freight])
  run_until(edit shift, 109)
  shift.give(:uncouple(Car { train: down_freight, place: 7 }))
  give_whole_line(edit shift, down_freight)
  run_until(edit shift, 599)
  expect not shift.is_over()
  shift.give(:send_away(down_freight))
  run_until(edit shift, 700)
  expect shift.is_over() and shift.runs[0].progress == :written_off
  expect shift.delivered() == 0 and shift.score() == 0
  expect losses(shift.runs[0]) == [(:signal, 100, 17, 10, none), (:shunting, 110, 17, 100, none)]
}

test "the shift ends after eight hours, whatever is left on the line" {
  var shift = Shift([down_local])
  run_until(edit shift, 4799)
  expect not shift.is_over()
  shift.tick()
  expect shift.is_over() and shift.runs[0].progress == :on_line
}

test "lateness costs a passenger train more than a freight, down to a floor" {
  (train, wait, points) = each(
    (down_local, 0, 100),
    (down_local, 363, 70),
    (down_freight, 399, 90),
    (down_local, 2000, 25),
  )
  var shift = Shift([train])
  run_until(edit shift, wait)
  give_whole_line(edit shift, train)
  while not shift.is_over() { shift.tick() }
  expect shift.delivered() == 1 and shift.score() == points
}

test "a delay is listed from its first whole minute, in the order that they began" {
  // The freight stops at Cedar at tick 100, and the passenger train at Alder at tick 64.
  var shift = Shift([up_freight, down_local])
  run_until(edit shift, 109)
  expect shift.delays().map(delay => (delay.train.number, delay.minutes())) == [(11, 4)]
  shift.tick()
  expect shift.delays().map(delay => (delay.train.number, delay.minutes())) == [(11, 4), (42, 1)]
}

test "a whole train that backs out by the tunnel that it came from isn't delivered" {
  var shift = Shift([down_local])
  run_until(edit shift, 18)
  shift.give(:drive(down_local, :north))
  run_until(edit shift, 49)
  expect losses(shift.runs[0]) == [(:shunting, 19, 2, 30, none)]
  shift.give(:send_away(down_local))
  run_until_still(edit shift)
  expect shift.is_over() and shift.runs[0].progress == :written_off
}
