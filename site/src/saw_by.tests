import ./helpers { down_freight, give_route, run, run_until, run_until_still, up_freight }
import ./shift { Shift }

test "any two overlong freights can saw by at any station, and both be delivered" {
  station = each(Station.all)
  southbound = Train { ..down_freight, length: each(7, 9, 12) }
  northbound = Train { ..up_freight, length: each(7, 9, 12) }
  var shift = Shift([southbound, northbound])
  for switch in 0..station.north_switch { give_route(edit shift, switch, :south) }
  for switch in station.south_switch + 1..6 { give_route(edit shift, switch, :north) }
  run_until(edit shift, 400)
  for step in saw_by(station, southbound, northbound) {
    shift.give(step.order)
    run_until_still(edit shift)
  }

  for switch in 0..station.north_switch { give_route(edit shift, switch, :north) }
  for switch in station.south_switch + 1..6 { give_route(edit shift, switch, :south) }
  run_until_still(edit shift)
  expect shift.runs.all(run => run.progress == :delivered)
  expect shift.meetings.all.map(meeting => (meeting.kind(), meeting.station))
    == [(:saw_by, station)]
  expect shift.runs.map(run => run.delays().count(delay => delay.cause == :shunting)) == [1, 1]
}
