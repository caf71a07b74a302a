import ./helpers {
  down_freight, down_local, let_in, let_out, let_through, railroad_with, run, settle, spans,
}
import ./train { Train }

const short_freight = Train { ..down_freight, length: 3 }

// The leader is waiting to enter Birch, and the follower to enter Alder.
fn one_behind_another(leader: Train, follower: Train) -> Railroad {
  var railroad = railroad_with([leader])
  let_through(edit railroad, [:alder], :south)
  settle(edit railroad)
  expect railroad.admit(follower)
  settle(edit railroad)
  railroad
}

// Runs until all is still, and lists the pace at which the train took each post.
fn paces(edit railroad: Railroad, train: Train) -> List<Int> {
  var taken = List<Int>()
  while not railroad.is_still() {
    railroad.tick()
    stride = railroad.cut_of(train)?.stride else continue
    if stride.ticks_done == 0 { taken.push(stride.pace) }
  }

  taken
}

test "a train creeps all the way from a yellow signal to a car at the far end of the route" {
  var railroad = one_behind_another(Train { ..down_freight, length: 1 }, down_local)
  let_in(edit railroad, :alder, :south)
  expect paces(edit railroad, down_local) == List.filled(7, 3)
  let_out(edit railroad, :alder, :south)
  expect paces(edit railroad, down_local) == List.filled(18, 8)
  expect spans(railroad) == [(40, 43)]
}

test "a train keeps its speed past a green signal, and slows once the next one is yellow" {
  var railroad = one_behind_another(down_freight, down_local)
  let_through(edit railroad, [:alder], :south)
  expect paces(edit railroad, down_local) == [3] + List.filled(16, 8)
}

test "a passenger engine that's pulling freight cars goes at a freight's pace" {
  var railroad = one_behind_another(down_local, short_freight)
  let_through(edit railroad, [:alder], :south)
  settle(edit railroad)
  let_in(edit railroad, :birch, :south)
  railroad.drive(down_local, :south)
  expect paces(edit railroad, down_local) == List.filled(7, 5)
}

test "a train that has had no room to slow down comes to a stand before it couples" {
  var railroad = one_behind_another(Train { ..down_freight, length: 7 }, down_local)
  let_in(edit railroad, :birch, :south)
  let_in(edit railroad, :alder, :south)
  settle(edit railroad)
  let_out(edit railroad, :alder, :south)

  // The freight's last car is right behind the signal, which turns yellow during the last stride.
  run(edit railroad, 19 * 3)
  expect spans(railroad) == [(40, 43), (44, 50)]
  let_in(edit railroad, :birch, :south)
  railroad.tick()
  expect spans(railroad) == [(41, 43), (44, 50)]
  railroad.tick()
  expect spans(railroad) == [(41, 50)]
}
