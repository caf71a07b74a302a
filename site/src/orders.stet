// The things that a dispatcher can ask for with one click.
import ./interlocking { Signal }
import ./line { Direction, Switch }
import ./railroad { Railroad }
import ./safety { has_car_on }
import ./train { Car, Train }

pub type Order =
  | throw(Switch)
  | signal(Signal)
  | drive(Train, Direction)
  | halt(Train)
  // The coupler is the one at the car's north end.
  | uncouple(Car)
  | send_away(Train)

pub fn carry_out(edit railroad: Railroad, order: Order) {
  // Whatever is clicked, a switch with a car on it stays as it lies.
  claim every switch: Switch {
    if has_car_on(old railroad.cuts, switch) {
      railroad.interlocking.lies[switch] == old railroad.interlocking.lies[switch]
    }
  }

  match order {
    :throw(switch) => railroad.throw(switch)
    :signal(signal) => toggle(edit railroad, signal)
    :drive(train, direction) => railroad.drive(train, direction)
    :halt(train) => railroad.drive(train, none)
    :uncouple(car) => railroad.uncouple(car)
    :send_away(train) => railroad.send_away(train)
  }
}

// A crew that's standing at a signal takes its clearing as the order to go.
fn toggle(edit railroad: Railroad, signal: Signal) {
  if railroad.interlocking.aspect(signal) != :stop {
    railroad.cancel(signal)
    return
  }

  railroad.clear(signal)
  cut = railroad.cut_at(signal.berth()) else return
  train = cut.driver() else return
  if not cut.is_rolling() and not cut.is_leaving { railroad.drive(train, signal.direction) }
}
