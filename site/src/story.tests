// Works short shifts, and reads their delays as the report words them.
import ./helpers { down_local, give_route, run_until, up_local }
import ./shift { Shift }
import ./train { Train }

const eleven = Train { ..down_local, length: 4 }
const twelve = up_local

fn reported(shift: Shift, train: Train) -> List<Text> {
  shift.delays().filter(delay => delay.train == train).map(describe_delay)
}

// 11 is outside Birch with an empty main ahead of it, and 12 is in the siding.
fn forgotten_at_birch() -> Shift {
  var shift = Shift([eleven, twelve])
  for switch in 0..2 { give_route(edit shift, switch, :south) }
  for switch in 4..6 { give_route(edit shift, switch, :north) }
  give_route(edit shift, 3, :north, track: :siding)
  run_until(edit shift, 900)
  shift
}

test "an oncoming train isn't blamed once it's tucked away in the siding" {
  shift = forgotten_at_birch()
  expect reported(shift, eleven).last()?.ends_with("Signal left at stop.") == true
  expect reported(shift, twelve)
    == ["06:16, Birch: Passenger 12 lost 73 min. Waited for Passenger 11."]
}
