import ./helpers {
  down_freight, down_local, give_route, run_until, run_until_still, up_freight, up_local,
}
import ./shift { Shift }

test "a meet is recorded where and when the engines pass" {
  var shift = Shift([down_local, up_local])
  give_route(edit shift, 0, :south, track: :siding)
  for switch in 1..6 { give_route(edit shift, switch, :north) }
  run_until(edit shift, 400)

  // The first waits at post 24. The second comes 73 posts to get beyond that, at 3 ticks each.
  at = Mark { tick: 10 + 219, post: 24 }
  expect shift.meetings.all
    == [Meeting { first: down_local, second: up_local, station: :alder, at }]
  expect shift.meetings.all[0].kind() == :meet
}

test "drawing level isn't an overtake, but going ahead is" {
  var shift = Shift([Train { ..down_freight, length: 5 }, down_local])
  give_route(edit shift, 0, :south, track: :siding)
  run_until(edit shift, 200)
  give_route(edit shift, 0, :south)
  run_until(edit shift, 300)
  expect shift.meetings.all.is_empty()
  give_route(edit shift, 1, :south)
  run_until(edit shift, 400)
  expect shift.meetings.all.map(meeting => meeting.kind()) == [:overtake]
}

// Each meeting's two train numbers, and its station.
fn met(shift: Shift) -> List<(Int, Int, Station)> {
  shift.meetings.all.map(meeting => (meeting.first.number, meeting.second.number, meeting.station))
}

test "a train that waits in a siding meets each one that goes by" {
  later = Train { ..up_local, number: 14, due: 400 }
  is_listed_first = each(true, false)
  var shift = Shift(
    if is_listed_first { [down_local, up_local, later] } else { [up_local, later, down_local] }
  )
  give_route(edit shift, 0, :south, track: :siding)
  run_until(edit shift, 100)
  for tick in [400, 800] {
    for switch in 0..6 { give_route(edit shift, switch, :north) }
    run_until(edit shift, tick)
  }

  expect met(shift)
    == if is_listed_first {
      [(11, 12, :alder), (11, 14, :alder)]
    } else {
      [(12, 11, :alder), (14, 11, :alder)]
    }
}

test "two trains that overtake each other at two stations have met twice" {
  var shift = Shift([down_local, Train { ..down_local, number: 13 }])
  for switch in [0, 2] {
    // The leader goes into the siding, and the other runs by on the main.
    give_route(edit shift, switch, :south, track: :siding)
    run_until(edit shift, shift.now + 200)
    if switch == 2 { give_route(edit shift, 1, :south, track: :siding) }
    give_route(edit shift, switch, :south)
    give_route(edit shift, switch + 1, :south)
    run_until_still(edit shift)
  }

  expect met(shift) == [(11, 13, :alder), (11, 13, :birch)]
}

test "a meeting is only a saw-by if both trains are too long" {
  pairs = [(down_freight, up_freight), (down_freight, up_local), (down_local, up_freight)]
  at = Mark { tick: 0, post: 20 }
  expect pairs.map(((first, second)) => Meeting { first, second, station: :alder, at }.kind())
    == [:saw_by, :meet, :meet]
}

test "a train that has been written off still meets those that it passes on its way out" {
  lead = Train { ..up_freight, length: 10 }
  var shift = Shift([up_local, lead, Train { ..lead, number: 44 }, Train { ..lead, number: 46 }])
  run_until(edit shift, 10)
  give_route(edit shift, 1, :north, track: :siding)

  // The local goes into Alder's siding, and the three freights couple up outside.
  for last_switch in [2, 2, 2, 3] {
    for switch in last_switch..6 { give_route(edit shift, switch, :north) }
    run_until_still(edit shift)
  }

  for switch in 0..2 { give_route(edit shift, switch, :north) }
  run_until_still(edit shift)
  expect met(shift) == [(12, 42, :alder), (12, 44, :alder)]
  shift.give(:send_away(lead))
  run_until_still(edit shift)
  expect met(shift) == [(12, 42, :alder), (12, 44, :alder), (12, 46, :alder)]
}
