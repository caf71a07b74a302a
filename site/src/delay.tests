import ./helpers {
  down_freight, down_local, let_in, let_out, let_through, railroad_with, settle, up_freight,
  up_local,
}
import ./line { Station }

// Each spell is a train that was in the way, and for how many ticks.
fn blamed_after(spells: [(Train, Int)]) -> Train? {
  var delay = Delay { train: down_local, cause: :signal, began: Mark { tick: 0, post: 17 } }
  for (blocker, ticks) in spells {
    for _ in 0..ticks { delay.blame(blocker) }
  }

  delay.blocker()
}

test "a single tick decides the blame, however long the wait" {
  ticks = each(1, 100, 2399)
  expect blamed_after([(up_local, ticks), (up_freight, ticks + 1)]) == up_freight
  expect blamed_after([(up_local, ticks + 1), (up_freight, ticks)]) == up_local
}

test "a train's spells in the way add up, and a tie goes to the first" {
  expect blamed_after([(up_local, 20), (up_freight, 30), (up_local, 20)]) == up_local
  expect blamed_after([(up_freight, 20), (up_local, 20)]) == up_freight
  expect blamed_after([]) is none
}

test "a train that's coming the other way is in the way from 27 posts off, until it has gone by" {
  // Its four cars are at posts 78 to 81.
  railroad = railroad_with([up_local])
  expect [50, 51, 80, 81].map(post => blocker_of(railroad, down_local, Cell { post })?.number)
    == [none, 12, 12, none]
}

test "a train that's going the same way is only in the way on the next route" {
  var railroad = railroad_with([down_local])
  let_in(edit railroad, :alder, :south)
  settle(edit railroad)
  expect blocker_of(railroad, down_freight, Cell { post: 17 }) == down_local
  expect blocker_of(railroad, down_local, Cell { post: 17 }) is none
  let_out(edit railroad, :alder, :south)
  settle(edit railroad)
  expect blocker_of(railroad, down_freight, Cell { post: 17 }) is none
  expect blocker_of(railroad, down_freight, Cell { post: 24 }) == down_local
}

test "an oncoming train that's parked is only in the way if the next switch leads to it" {
  // 12 stands on Cedar's main. It's seen from the home signal, and from Birch.
  var railroad = railroad_with([up_local])
  let_in(edit railroad, :cedar, :north)
  settle(edit railroad)
  expect blocker_of(railroad, down_local, Cell { post: 69 }) == up_local
  expect blocker_of(railroad, down_local, Cell { post: 50 }) is none
  railroad.throw(4)
  expect blocker_of(railroad, down_local, Cell { post: 69 }) is none
}

// The train has come the length of the line, and stands in the station by its tunnel.
fn at_the_last_station(train: Train, track: Track) -> Railroad {
  var railroad = railroad_with([train])
  last = last_station(train.direction)
  let_through(edit railroad, Station.all.filter(it => it != last), train.direction)
  let_in(edit railroad, last, train.direction, track: track)
  settle(edit railroad)
  railroad
}

test "a train that keeps another in its tunnel is in its way, however the switch lies" {
  (parked, kept, post, switch) = each((up_local, down_local, -1, 0), (down_local, up_local, 96, 5))
  var railroad = at_the_last_station(parked, each(Track.all))
  if each(false, true) { railroad.throw(switch) }
  expect not railroad.admit(kept) and blocker_of(railroad, kept, Cell { post }) == parked
}

test "cars with no engine keep nobody in a tunnel, so they only count if the switch leads to them" {
  var railroad = at_the_last_station(up_local, :main)
  railroad.uncouple(up_local.cars()[1])
  let_out(edit railroad, :alder, :north)
  settle(edit railroad)
  railroad.send_away(up_local)
  settle(edit railroad)
  expect blocker_of(railroad, down_local, Cell { post: -1 }) == up_local
  railroad.throw(0)
  expect blocker_of(railroad, down_local, Cell { post: -1 }) is none
}

test "an oncoming train that's too long for the siding is still in the way" {
  var railroad = railroad_with([up_freight])
  let_in(edit railroad, :cedar, :north, track: :siding)
  settle(edit railroad)
  expect blocker_of(railroad, down_local, Cell { post: each(50, 69) }) == up_freight
}
