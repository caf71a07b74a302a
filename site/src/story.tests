// Works short shifts, and reads their delays as the report words them.
import ./helpers { down_freight, down_local, give_route, losses, run_until, up_local }
import ./orders { Order }
import ./shift { Shift }
import ./train { Car, Train }

const eleven = Train { ..down_local, length: 4 }
const twelve = up_local

fn reported(shift: Shift, train: Train) -> List<Text> {
  shift.delays().filter(delay => delay.train == train).map(describe_delay)
}

test "being kept out, told to stop and backed up are each a delay with its own reason" {
  var shift = Shift([up_local])
  give_route(edit shift, 5, :south)
  run_until(edit shift, 29)
  give_route(edit shift, 5, :south)  // The second click puts it back to stop.
  run_until(edit shift, 59)
  shift.give(:halt(up_local))
  run_until(edit shift, 89)
  shift.give(:drive(up_local, :south))
  run_until(edit shift, 105)
  shift.give(:drive(up_local, :north))

  // Backing two posts takes 16 ticks, and making them up takes 6. After that, it loses no more.
  run_until(edit shift, each(106..112))
  expect losses(shift.runs[0])
    == [(:outside, 10, 96, 20, none), (:halted, 60, 86, 30, none), (:shunting, 90, 86, 22, none)]
  expect shift.delays().map(reason_for) == ["Kept off the line", "Waited for orders", "Shunting"]
}

test "an oncoming train isn't blamed once it's tucked away in the siding" {
  var shift = Shift([eleven, twelve])
  for switch in 0..2 { give_route(edit shift, switch, :south) }
  for switch in 4..6 { give_route(edit shift, switch, :north) }
  give_route(edit shift, 3, :north, track: :siding)
  run_until(edit shift, 900)
  expect reported(shift, eleven) == [
    "06:14, North of Birch: Passenger 11 lost 2 min. Waited for Passenger 12.",
    "06:16, North of Birch: Passenger 11 lost 73 min. Signal left at stop.",
  ]
  expect reported(shift, twelve)
    == ["06:16, Birch: Passenger 12 lost 73 min. Waited for Passenger 11."]
}

// 11 is routed into Birch's siding, and 12 as far as Birch's home signal.
fn meeting_at_birch() -> Shift {
  var shift = Shift([eleven, twelve])
  for switch in 0..2 { give_route(edit shift, switch, :south) }
  give_route(edit shift, 2, :south, track: :siding)
  for switch in 4..6 { give_route(edit shift, switch, :north) }
  shift
}

test "a train that's forgotten after a meet has one delay for the meet, and one for the mistake" {
  var shift = meeting_at_birch()
  run_until(edit shift, 400)
  give_route(edit shift, 3, :north)
  run_until(edit shift, 900)
  expect reported(shift, eleven) == [
    "06:16, Birch: Passenger 11 lost 25 min. Waited for Passenger 12.",
    "06:41, Birch: Passenger 11 lost 48 min. Signal left at stop.",
  ]
  expect reported(shift, twelve) == [
    "06:14, South of Birch: Passenger 12 lost 2 min. Waited for Passenger 11.",
    "06:16, South of Birch: Passenger 12 lost 23 min. Signal left at stop.",
    "06:42, Birch: Passenger 12 lost 47 min. Signal left at stop.",
  ]
}

test "a wait with no long free stretch goes to the train that was in the way, however briefly" {
  var shift = meeting_at_birch()
  run_until(edit shift, 170)
  give_route(edit shift, 3, :north)
  run_until(edit shift, 230)
  shift.give(:throw(3))
  run_until(edit shift, 250)
  give_route(edit shift, 3, :south, track: :siding)
  run_until(edit shift, 300)
  expect reported(shift, eleven)
    == ["06:16, Birch: Passenger 11 lost 8 min. Waited for Passenger 12."]
}

test "a free stretch is a delay of its own if it lasts ten minutes, and not a tick less" {
  // One waits at Birch from tick 163. The other is within 27 posts of that 57 ticks after it's due.
  free = each(99, 100)
  var shift = Shift([down_local, Train { ..up_local, length: 7, due: 106 + free }])
  for switch in 0..3 { give_route(edit shift, switch, :south) }
  give_route(edit shift, 5, :north)
  run_until(edit shift, 300)
  if free == 99 {
    expect losses(shift.runs[0]) == [(:signal, 163, 50, 137, 12)]
  } else {
    expect losses(shift.runs[0]) == [(:signal, 163, 50, 100, none), (:signal, 263, 50, 37, 12)]
  }
}

test "a wait in a tunnel is divided like one at a signal" {
  // The passenger train has left Alder's north switch by tick 76.
  var shift = Shift([down_local, down_freight])
  give_route(edit shift, 0, :south)
  while shift.now < 70 or shift.railroad.is_occupied(:switch(0)) { shift.tick() }
  give_route(edit shift, 0, :north)
  run_until(edit shift, 300)
  expect losses(shift.runs[1]) == [(:outside, 10, -1, 66, 11), (:outside, 76, -1, 224, none)]
  expect shift.runs[1].delays().map(reason_for) == ["Waited for Passenger 11", "Kept off the line"]
}

// At 06:10, 11 backs one post from Alder's home signal.
fn backed_one_post() -> Shift {
  var shift = Shift([eleven])
  run_until(edit shift, 100)
  shift.give(:drive(eleven, :north))
  run_until(edit shift, 102)
  shift.give(:halt(eleven))
  shift
}

test "a long stand after shunting is a delay of its own" {
  var shift = backed_one_post()
  run_until(edit shift, 900)
  expect reported(shift, eleven) == [
    "06:06, North of Alder: Passenger 11 lost 3 min. Signal left at stop.",
    "06:10, North of Alder: Passenger 11 lost 1 min. Shunting.",
    "06:10, North of Alder: Passenger 11 lost 79 min. Waited for orders.",
  ]
}

test "a short stand is part of the shunting" {
  var shift = backed_one_post()
  run_until(edit shift, 180)
  give_route(edit shift, 0, :south)
  shift.give(:drive(eleven, :south))
  run_until(edit shift, 900)
  expect reported(shift, eleven).filter(line => line.starts_with("06:10"))
    == ["06:10, North of Alder: Passenger 11 lost 8 min. Shunting."]
}

test "a stand ends the shunting if it lasts ten minutes, even if it's half at a signal" {
  // The train is parted at tick 100, couples at tick 103, and is told to go ahead at 150.
  stood = each(99, 100)
  var shift = Shift([eleven])
  run_until(edit shift, 100)
  shift.give(:uncouple(Car { train: eleven, place: 1 }))
  run_until(edit shift, 102)
  shift.give(:drive(eleven, :north))
  run_until(edit shift, 150)
  shift.give(:drive(eleven, :south))
  run_until(edit shift, 102 + stood)
  give_route(edit shift, 0, :south)
  run_until(edit shift, 210)
  losses =
    shift.runs[0].delays()[1..].map(delay => (delay.began.tick, delay.lost, reason_for(delay)))
  if stood == 99 {
    expect losses == [(101, 101, "Shunting")]
  } else {
    expect losses
      == [(101, 2, "Shunting"), (103, 48, "Waited for orders"), (151, 52, "Signal left at stop")]
  }
}

test "a long wait to back, or in pieces, is still shunting" {
  var shift = backed_one_post()
  run_until(edit shift, 150)
  shift.give(each(Order.drive(eleven, :north), Order.uncouple(Car { train: eleven, place: 1 })))
  run_until(edit shift, 900)
  expect shift.delays().map(reason_for) == ["Signal left at stop", "Shunting"]
}

test "a long wait on a switch for the track beyond is still shunting" {
  // The train stops with its engine on Alder's north switch, and the main is then given away.
  var shift = Shift([eleven])
  give_route(edit shift, 0, :south)
  run_until(edit shift, 65)
  shift.give(:halt(eleven))
  run_until(edit shift, 67)
  give_route(edit shift, 1, :north)
  shift.give(:drive(eleven, :south))
  run_until(edit shift, 900)
  expect reported(shift, eleven) == ["06:06, Alder: Passenger 11 lost 83 min. Shunting."]
}
