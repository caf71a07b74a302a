import ./helpers { down_freight, down_local, give_route, run_until, up_local }
import ./shift { Shift }

test "a meet is recorded where and when the engines pass" {
  var shift = Shift([down_local, up_local])
  give_route(edit shift, 0, :south, track: :siding)
  for switch in 1..6 { give_route(edit shift, switch, :north) }
  run_until(edit shift, 400)

  // The first waits at post 24. The second comes 73 posts to get beyond that, at 3 ticks each.
  at = Mark { tick: 10 + 219, post: 24 }
  expect shift.meetings.all
    == [Meeting { first: down_local, second: up_local, station: :alder, at }]
  expect shift.meetings.all[0].kind() == :meet
}

test "drawing level isn't an overtake, but going ahead is" {
  var shift = Shift([Train { ..down_freight, length: 5 }, down_local])
  give_route(edit shift, 0, :south, track: :siding)
  run_until(edit shift, 200)
  give_route(edit shift, 0, :south)
  run_until(edit shift, 300)
  expect shift.meetings.all.is_empty()
  give_route(edit shift, 1, :south)
  run_until(edit shift, 400)
  expect shift.meetings.all.map(meeting => meeting.kind()) == [:overtake]
}
