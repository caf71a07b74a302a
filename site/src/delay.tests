import ./helpers {
  down_freight, down_local, give_route, let_in, let_out, let_through, losses, railroad_with,
  run_until, settle, up_freight, up_local,
}
import ./line { Station }
import ./shift { Shift }
import ./story { describe_delay, reason_for }

// Each spell is a train that was in the way, and for how many ticks.
fn blamed_after(spells: [(Train, Int)]) -> Train? {
  var delay = Delay { train: down_local, cause: :signal, began: Mark { tick: 0, post: 17 } }
  for (blocker, ticks) in spells {
    for _ in 0..ticks { delay.blame(blocker) }
  }

  delay.blocker()
}

test "a single tick decides the blame, however long the wait" {
  ticks = each(1, 100, 2399)
  expect blamed_after([(up_local, ticks), (up_freight, ticks + 1)]) == up_freight
  expect blamed_after([(up_local, ticks + 1), (up_freight, ticks)]) == up_local
}

test "a train's spells in the way add up, and a tie goes to the first" {
  expect blamed_after([(up_local, 20), (up_freight, 30), (up_local, 20)]) == up_local
  expect blamed_after([(up_freight, 20), (up_local, 20)]) == up_freight
  expect blamed_after([]) is none
}

test "a train that's coming the other way is in the way from 27 posts off, until it has gone by" {
  // Its four cars are at posts 78 to 81.
  railroad = railroad_with([up_local])
  expect [50, 51, 80, 81].map(post => blocker_of(railroad, down_local, Cell { post })?.number)
    == [none, 12, 12, none]
}

test "a train that's going the same way is only in the way on the next route" {
  var railroad = railroad_with([down_local])
  let_in(edit railroad, :alder, :south)
  settle(edit railroad)
  expect blocker_of(railroad, down_freight, Cell { post: 17 }) == down_local
  expect blocker_of(railroad, down_local, Cell { post: 17 }) is none
  let_out(edit railroad, :alder, :south)
  settle(edit railroad)
  expect blocker_of(railroad, down_freight, Cell { post: 17 }) is none
  expect blocker_of(railroad, down_freight, Cell { post: 24 }) == down_local
}

test "an oncoming train that's parked is only in the way if the next switch leads to it" {
  // 12 stands on Cedar's main. It's seen from the home signal, and from Birch.
  var railroad = railroad_with([up_local])
  let_in(edit railroad, :cedar, :north)
  settle(edit railroad)
  expect blocker_of(railroad, down_local, Cell { post: 69 }) == up_local
  expect blocker_of(railroad, down_local, Cell { post: 50 }) is none
  railroad.throw(4)
  expect blocker_of(railroad, down_local, Cell { post: 69 }) is none
}

// The train has come the length of the line, and stands in the station by its tunnel.
fn at_the_last_station(train: Train, track: Track) -> Railroad {
  var railroad = railroad_with([train])
  last = last_station(train.direction)
  let_through(edit railroad, Station.all.filter(it => it != last), train.direction)
  let_in(edit railroad, last, train.direction, track: track)
  settle(edit railroad)
  railroad
}

test "a train that keeps another in its tunnel is in its way, however the switch lies" {
  (parked, kept, post, switch) = each((up_local, down_local, -1, 0), (down_local, up_local, 96, 5))
  var railroad = at_the_last_station(parked, each(Track.all))
  if each(false, true) { railroad.throw(switch) }
  expect not railroad.admit(kept) and blocker_of(railroad, kept, Cell { post }) == parked
}

test "cars with no engine keep nobody in a tunnel, so they only count if the switch leads to them" {
  var railroad = at_the_last_station(up_local, :main)
  railroad.uncouple(up_local.cars()[1])
  let_out(edit railroad, :alder, :north)
  settle(edit railroad)
  railroad.send_away(up_local)
  settle(edit railroad)
  expect blocker_of(railroad, down_local, Cell { post: -1 }) == up_local
  railroad.throw(0)
  expect blocker_of(railroad, down_local, Cell { post: -1 }) is none
}

test "an oncoming train that's too long for the siding is still in the way" {
  var railroad = railroad_with([up_freight])
  let_in(edit railroad, :cedar, :north, track: :siding)
  settle(edit railroad)
  expect blocker_of(railroad, down_local, Cell { post: each(50, 69) }) == up_freight
}

test "a wait in a siding is put down to the train that's coming the other way" {
  var shift = Shift([down_local, Train { ..up_local, due: 100 }])
  for switch in 0..2 { give_route(edit shift, switch, :south) }
  give_route(edit shift, 2, :south, track: :siding)
  for switch in 3..6 { give_route(edit shift, switch, :north) }
  run_until(edit shift, 243)
  expect losses(shift.runs[0]) == [(:signal, 163, 50, 80, 12)]
}

test "a train in the siding isn't blamed for a wait to enter the empty main" {
  var shift = Shift([down_local, Train { ..down_freight, due: 100 }])
  give_route(edit shift, 0, :south, track: :siding)
  run_until(edit shift, 99)
  shift.give(:throw(0))
  run_until(edit shift, 400)
  expect shift.runs[1].delays().map(reason_for) == ["Signal left at stop"]
}

test "an oncoming train is blamed even if there's another beside it" {
  leader = Train { ..down_freight, length: 6 }
  var shift = Shift([leader, up_local, Train { ..down_local, due: 300 }])
  for switch in 0..2 { give_route(edit shift, switch, :south) }
  give_route(edit shift, 2, :south, track: :siding)
  for switch in 3..6 { give_route(edit shift, switch, :north) }
  run_until(edit shift, 299)
  for switch in 0..2 { give_route(edit shift, switch, :south) }
  shift.give(:throw(2))
  run_until(edit shift, 600)
  expect shift.runs[2].delays().map(reason_for) == ["Waited for Passenger 12"]
}

test "a train that's waiting to back up doesn't blame one that's in front of it" {
  freight = Train { ..down_freight, length: 6 }
  var shift = Shift([freight, Train { ..up_local, length: 7 }])
  give_route(edit shift, 0, :south)
  for switch in 3..6 { give_route(edit shift, switch, :north) }
  run_until(edit shift, 299)
  shift.give(:drive(freight, :north))
  run_until(edit shift, 600)
  expect shift.runs[0].delays().map(reason_for) == ["Waited for Passenger 12", "Shunting"]
}

test "a train that can't get onto the line blames the one ahead" {
  var shift = Shift([down_local, down_freight])
  run_until(edit shift, 110)
  expect shift.runs[1].progress == :held_outside
  expect losses(shift.runs[1]) == [(:outside, 10, -1, 100, 11)]
  expect shift.runs[1].delays().map(reason_for) == ["Waited for Passenger 11"]
}

test "a train in Alder's siding is blamed by the one that it keeps in the tunnel" {
  var shift = Shift([up_local, Train { ..down_local, length: 4, due: 400 }])
  for switch in 2..6 { give_route(edit shift, switch, :north) }
  give_route(edit shift, 1, :north, track: :siding)
  run_until(edit shift, 600)
  expect shift.delays().map(describe_delay) == [
    "06:24, Alder: Passenger 12 lost 35 min. Signal left at stop.",
    "06:40, North tunnel: Passenger 11 lost 20 min. Waited for Passenger 12.",
  ]
}
