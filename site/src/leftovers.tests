import ./helpers {
  down_freight, down_local, let_in, let_out, let_through, railroad_with, settle, up_local,
}
import ./line { Station }
import ./train { Car }

const blocking = ", and will block the track until another engine moves them."

test "the warning says how many cars will be left, and where" {
  train = Train { ..down_local, length: 4 }
  var railroad = railroad_with([train])
  railroad.uncouple(Car { train, place: 1 })
  let_through(edit railroad, Station.all, :south)
  settle(edit railroad)
  expect warning(railroad, train) == "2 cars will be left north of Alder{blocking}"
}

test "there's no warning for a train that has all its own cars, whatever others have lost" {
  var railroad = railroad_with([down_local, up_local])
  railroad.uncouple(Car { train: up_local, place: 1 })
  railroad.drive(down_local, :north)
  settle(edit railroad)
  expect warning(railroad, down_local) is none
}

test "cars that reach out of a station are counted in both places" {
  var railroad = railroad_with([down_freight])
  let_in(edit railroad, :alder, :south)
  settle(edit railroad)
  railroad.uncouple(Car { train: down_freight, place: 2 })
  let_out(edit railroad, :alder, :south)
  let_through(edit railroad, [:birch, :cedar], :south)
  settle(edit railroad)
  expect warning(railroad, down_freight)
    == "6 cars will be left (2 north of Alder, 4 at Alder){blocking}"
}

test "the warning covers every train whose engine is going" {
  // The engine of 11 leaves its cars at Alder, and couples to 12, south of Cedar.
  var railroad = railroad_with([down_local, up_local])
  railroad.uncouple(down_local.engine())
  let_through(edit railroad, Station.all, :south)
  settle(edit railroad)
  railroad.drive(up_local, :south)
  settle(edit railroad)
  expect warning(railroad, each(down_local, up_local))
    == "2 cars will be left north of Alder{blocking}"
}

test "cars that another train is taking away, or has taken, won't be left" {
  // The engine of 11 hides in the siding, and 12 pushes its cars into the north tunnel.
  var railroad = railroad_with([down_local, up_local])
  railroad.uncouple(down_local.engine())
  let_in(edit railroad, :alder, :south, track: :siding)
  settle(edit railroad)
  let_through(edit railroad, Station.all, :north)
  settle(edit railroad)
  for _ in 0..2 {
    railroad.drive(up_local, :north)
    settle(edit railroad)
  }

  expect warning(railroad, down_local) is not none and warning(railroad, up_local) is none
  railroad.send_away(up_local)
  if each(false, true) { settle(edit railroad) }
  expect warning(railroad, down_local) is none
}
