import ./delay { Cause }
import ./helpers {
  down_freight, down_local, give_route, run_until, run_until_still, spans, up_freight, up_local,
}
import ./interlocking { Signal }
import ./status { status_of }
import ./story { describe_delay, reason_for }
import ./train { Car }

fn give_whole_line(edit shift: Shift, train: Train) {
  for switch in 0..6 { give_route(edit shift, switch, train.direction) }
}

// Each delay's cause, first tick, post, ticks lost and the number of the train to blame.
fn Run.losses(self) -> List<(Cause, Int, Int, Int, Int?)> {
  @delays.map(it => (it.cause, it.began.tick, it.began.post, it.lost, it.blocker()?.number))
}

fn Run.path(self) -> List<(Int, Int)> { @marks.map(mark => (mark.tick, mark.post)) }

test "a train with green all the way keeps to its plan" {
  train = each(down_local, up_local, down_freight)
  var shift = Shift([train])
  give_whole_line(edit shift, train)
  while not shift.is_over() { shift.tick() }
  run = shift.runs[0]
  expect run.progress == :delivered and run.delays.is_empty()
  expect run.marks == [run.plan().0, run.plan().1]
  expect shift.railroad.cuts.is_empty()
}

test "a forgotten signal is a delay that's nobody else's fault" {
  var shift = Shift([down_local])
  run_until(edit shift, 99)
  give_whole_line(edit shift, down_local)
  run_until(edit shift, 400)

  // It's due at tick 10, and takes 54 ticks to reach Alder and 234 more to leave.
  expect shift.runs[0].path() == [(10, -1), (64, 17), (100, 17), (334, 95)]
  expect shift.runs[0].losses() == [(:signal, 64, 17, 36, none)]
}

test "a train that can't get onto the line blames the one ahead" {
  var shift = Shift([down_local, down_freight])
  run_until(edit shift, 110)
  expect shift.runs[1].progress == :held_outside
  expect shift.runs[1].losses() == [(:outside, 10, -1, 100, 11)]
  expect shift.runs[1].delays.map(reason_for) == ["Waited for Passenger 11"]
}

test "a train that leaves cars behind is written off, after one long delay" {
  var shift = Shift([down_freight])
  run_until(edit shift, 109)
  shift.give(:uncouple(Car { train: down_freight, place: 7 }))
  give_whole_line(edit shift, down_freight)
  run_until(edit shift, 599)
  expect not shift.is_over()
  shift.give(:send_away(down_freight))
  run_until(edit shift, 700)
  expect shift.is_over() and shift.runs[0].progress == :written_off
  expect shift.delivered() == 0 and shift.score() == 0
  expect shift.runs[0].losses() == [(:signal, 100, 17, 10, none), (:shunting, 110, 17, 100, none)]
}

test "the shift ends after eight hours, whatever is left on the line" {
  var shift = Shift([down_local])
  run_until(edit shift, 4799)
  expect not shift.is_over()
  shift.tick()
  expect shift.is_over() and shift.runs[0].progress == :on_line
}

test "lateness costs a passenger train more than a freight, down to a floor" {
  (train, wait, points) = each(
    (down_local, 0, 100),
    (down_local, 363, 70),
    (down_freight, 399, 90),
    (down_local, 2000, 25),
  )
  var shift = Shift([train])
  run_until(edit shift, wait)
  give_whole_line(edit shift, train)
  while not shift.is_over() { shift.tick() }
  expect shift.delivered() == 1 and shift.score() == points
}

test "a wait in a siding is put down to the train that's coming the other way" {
  var shift = Shift([down_local, Train { ..up_local, due: 100 }])
  for switch in 0..2 { give_route(edit shift, switch, :south) }
  give_route(edit shift, 2, :south, track: :siding)
  for switch in 3..6 { give_route(edit shift, switch, :north) }
  run_until(edit shift, 243)
  expect shift.runs[0].losses() == [(:signal, 163, 50, 80, 12)]
}

test "a delay is listed from its first whole minute, in the order that they began" {
  // The freight stops at Cedar at tick 100, and the passenger train at Alder at tick 64.
  var shift = Shift([up_freight, down_local])
  run_until(edit shift, 109)
  expect shift.delays().map(delay => (delay.train.number, delay.minutes())) == [(11, 4)]
  shift.tick()
  expect shift.delays().map(delay => (delay.train.number, delay.minutes())) == [(11, 4), (42, 1)]
}

test "a free stretch is a delay of its own if it lasts ten minutes, and not a tick less" {
  // One waits at Birch from tick 163. The other is within 27 posts of that 57 ticks after it's due.
  free = each(99, 100)
  var shift = Shift([down_local, Train { ..up_local, length: 7, due: 106 + free }])
  for switch in 0..3 { give_route(edit shift, switch, :south) }
  give_route(edit shift, 5, :north)
  run_until(edit shift, 300)
  if free == 99 {
    expect shift.runs[0].losses() == [(:signal, 163, 50, 137, 12)]
  } else {
    expect shift.runs[0].losses() == [(:signal, 163, 50, 100, none), (:signal, 263, 50, 37, 12)]
  }
}

test "a wait in a tunnel is divided like one at a signal" {
  // The passenger train has left Alder's north switch by tick 76.
  var shift = Shift([down_local, down_freight])
  give_route(edit shift, 0, :south)
  while shift.now < 70 or shift.railroad.is_occupied(:switch(0)) { shift.tick() }
  give_route(edit shift, 0, :north)
  run_until(edit shift, 300)
  expect shift.runs[1].losses() == [(:outside, 10, -1, 66, 11), (:outside, 76, -1, 224, none)]
  expect shift.runs[1].delays.map(reason_for) == ["Waited for Passenger 11", "Kept off the line"]
}

test "being kept out, told to stop and backed up are each a delay with its own reason" {
  var shift = Shift([up_local])
  give_route(edit shift, 5, :south)
  run_until(edit shift, 29)
  give_route(edit shift, 5, :south)  // The second click puts it back to stop.
  run_until(edit shift, 59)
  shift.give(:halt(up_local))
  run_until(edit shift, 89)
  shift.give(:drive(up_local, :south))
  run_until(edit shift, 105)
  shift.give(:drive(up_local, :north))

  // Backing two posts takes 16 ticks, and making them up takes 6. After that, it loses no more.
  run_until(edit shift, each(106..112))
  expect shift.runs[0].losses()
    == [(:outside, 10, 96, 20, none), (:halted, 60, 86, 30, none), (:shunting, 90, 86, 22, none)]
  expect shift.delays().map(reason_for) == ["Kept off the line", "Waited for orders", "Shunting"]
}

test "a whole train that backs out by the tunnel that it came from isn't delivered" {
  var shift = Shift([down_local])
  run_until(edit shift, 18)
  shift.give(:drive(down_local, :north))
  run_until(edit shift, 49)
  expect shift.runs[0].losses() == [(:shunting, 19, 2, 30, none)]
  shift.give(:send_away(down_local))
  run_until_still(edit shift)
  expect shift.is_over() and shift.runs[0].progress == :written_off
}

test "a train in the siding isn't blamed for a wait to enter the empty main" {
  var shift = Shift([down_local, Train { ..down_freight, due: 100 }])
  give_route(edit shift, 0, :south, track: :siding)
  run_until(edit shift, 99)
  shift.give(:throw(0))
  run_until(edit shift, 400)
  expect shift.runs[1].delays.map(reason_for) == ["Signal left at stop"]
}

test "an oncoming train is blamed even if there's another beside it" {
  leader = Train { ..down_freight, length: 6 }
  var shift = Shift([leader, up_local, Train { ..down_local, due: 300 }])
  for switch in 0..2 { give_route(edit shift, switch, :south) }
  give_route(edit shift, 2, :south, track: :siding)
  for switch in 3..6 { give_route(edit shift, switch, :north) }
  run_until(edit shift, 299)
  for switch in 0..2 { give_route(edit shift, switch, :south) }
  shift.give(:throw(2))
  run_until(edit shift, 600)
  expect shift.runs[2].delays.map(reason_for) == ["Waited for Passenger 12"]
}

test "a train that's waiting to back up doesn't blame one that's in front of it" {
  freight = Train { ..down_freight, length: 6 }
  var shift = Shift([freight, Train { ..up_local, length: 7 }])
  give_route(edit shift, 0, :south)
  for switch in 3..6 { give_route(edit shift, switch, :north) }
  run_until(edit shift, 299)
  shift.give(:drive(freight, :north))
  run_until(edit shift, 600)
  expect shift.runs[0].delays.map(reason_for) == ["Waited for Passenger 12", "Shunting"]
}

const six_cars = Train { ..down_freight, length: 6 }

// It's 06:20, and the freight fills Alder's main, with a signal at each end of it.
fn filling_alder() -> Shift {
  var shift = Shift([six_cars])
  give_route(edit shift, 0, :south)
  run_until(edit shift, 200)
  shift
}

test "clearing the signal behind a train doesn't back it out" {
  (is_stopped, status) = each((false, "Waiting to leave Alder"), (true, "Waiting for orders"))
  var shift = filling_alder()
  if is_stopped { shift.give(:halt(six_cars)) }
  give_route(edit shift, 0, :north)
  run_until(edit shift, 400)
  expect spans(shift.railroad) == [(19, 24)]
  expect status_of(shift.runs[0], shift.railroad) == status
  expect shift.railroad.interlocking.aspect(Signal { switch: 0, direction: :north }) == :clear
}

test "a train that's told to back goes when the signal behind it clears" {
  var shift = filling_alder()
  shift.give(:drive(six_cars, :north))
  give_route(edit shift, 0, :north)
  if each(false, true) { give_route(edit shift, 1, :south) }
  run_until(edit shift, 400)
  expect spans(shift.railroad) == [(12, 17)]
}

test "a train that was told to stop goes ahead when the signal at its nose clears" {
  var shift = filling_alder()
  shift.give(:halt(six_cars))
  give_route(edit shift, 1, :south)
  run_until(edit shift, 400)
  expect spans(shift.railroad) == [(38, 43)]
}

test "a train in Alder's siding is blamed by the one that it keeps in the tunnel" {
  var shift = Shift([up_local, Train { ..down_local, length: 4, due: 400 }])
  for switch in 2..6 { give_route(edit shift, switch, :north) }
  give_route(edit shift, 1, :north, track: :siding)
  run_until(edit shift, 600)
  expect shift.delays().map(describe_delay) == [
    "06:24, Alder: Passenger 12 lost 35 min. Signal left at stop.",
    "06:40, North tunnel: Passenger 11 lost 20 min. Waited for Passenger 12.",
  ]
}
