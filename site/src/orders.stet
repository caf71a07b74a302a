// The things that a dispatcher can ask for with one click.
import json { Json }
import ./interlocking { Route, Signal }
import ./line { Direction, Switch }
import ./railroad { Railroad, is_open }
import ./safety {
  guards, has_car_on, has_nose_at, is_exit_signal, is_on_route, moves_no_car,
  routes_share_their_switch,
}
import ./train { Car, Train }

pub type Order =
  | throw(Switch)
  | signal(Signal)
  | drive(Train, Direction)
  | halt(Train)
  // The coupler is the one at the car's north end.
  | uncouple(Car)
  | send_away(Train)

Order is Json

// A switch moves only while it's empty and unlocked. Then it does if its lever was clicked, or if a
// click cleared its exit signal for the other track, and not otherwise.
pub spec fn throws_safely(before: Railroad, order: Order, after: Railroad) -> Bool {
  every switch: Switch {
    is_set_by_signal = order is :signal(signal)
      and is_exit_signal(signal)
      and signal.switch == switch
      and signal.track != before.interlocking.lies[switch]
      and after.interlocking.aspect(signal) != :stop
    (after.interlocking.lies[switch] != before.interlocking.lies[switch])
      == ((order == :throw(switch) or is_set_by_signal)
        and not has_car_on(before.cuts, switch)
        and every route in before.interlocking.routes { route.switch != switch })
  }
}

// A click on a signal moves no switch but its own, and none if it's a home signal or isn't at stop.
pub spec fn moves_no_other_switch(before: Railroad, order: Order, after: Railroad) -> Bool {
  :signal(signal) = order else return true
  every switch: Switch {
    if after.interlocking.lies[switch] != before.interlocking.lies[switch] {
      switch == signal.switch
        and is_exit_signal(signal)
        and before.interlocking.aspect(signal) == :stop
    }
  }
}

// One click turns an exit signal green if its route is open, whichever way its switch lay.
pub spec fn clears_an_open_exit(before: Railroad, order: Order, after: Railroad) -> Bool {
  :signal(signal) = order else return true
  every route: Route {
    if is_exit_signal(signal) and guards(signal, route) and is_open(before, route) {
      after.interlocking.aspect(signal) == :clear
        and after.interlocking.lies[signal.switch] == signal.track
    }
  }
}

// A route is only locked or unlocked by a click on its signal, and never locked over a rolling car.
pub spec fn locks_safely(before: Railroad, order: Order, after: Railroad) -> Bool {
  every route: Route {
    if after.interlocking.routes.has(route) != before.interlocking.routes.has(route) {
      order is :signal(signal)
        and guards(signal, route)
        and (before.interlocking.routes.has(route)
          or every cut in before.cuts { cut.stride is none or not is_on_route(cut, route) })
    }
  }
}

// A click on a signal never changes an order that a train has, and never gives one to back.
pub spec fn turns_no_train(before: Railroad, order: Order, after: Railroad) -> Bool {
  if order is not :signal(_) { return true }
  after.cuts.size == before.cuts.size and every i, was in before.cuts {
    heading = after.cuts[i].heading
    heading == was.heading
      or (was.heading is none and heading is some(direction) and not was.is_backing(direction))
  }
}

// A signal that clears starts the train that stands at it nose first with no order, and no other.
pub spec fn starts_the_right_train(before: Railroad, order: Order, after: Railroad) -> Bool {
  :signal(signal) = order else return true
  after.cuts.size == before.cuts.size and every i, was in before.cuts {
    is_started = after.interlocking.aspect(signal) != :stop
      and was.stride is none
      and was.heading is none
      and has_nose_at(was, signal)
    after.cuts[i].heading == (if is_started { some(signal.direction) } else { was.heading })
  }
}

pub fn carry_out(edit railroad: Railroad, order: Order) {
  claim throws_safely(old railroad, order, railroad)
  claim moves_no_other_switch(old railroad, order, railroad)
  claim clears_an_open_exit(old railroad, order, railroad)
  claim locks_safely(old railroad, order, railroad)
  claim turns_no_train(old railroad, order, railroad)
  claim starts_the_right_train(old railroad, order, railroad)
  claim moves_no_car(old railroad.cuts, railroad.cuts)
  claim if fails { identical(railroad, old railroad) }

  match order {
    :throw(switch) => railroad.throw(switch)
    :signal(signal) => toggle(edit railroad, signal)
    :drive(train, direction) => railroad.drive(train, direction)
    :halt(train) => railroad.drive(train, none)
    :uncouple(car) => railroad.uncouple(car)
    :send_away(train) => railroad.send_away(train)
  }
}

// A crew that has no order, and is facing a signal, takes its clearing as the order to go.
fn toggle(edit railroad: Railroad, signal: Signal) {
  claim clears_an_open_exit(old railroad, :signal(signal), railroad)

  proof routes_share_their_switch(signal.switch)
  if railroad.interlocking.aspect(signal) != :stop {
    railroad.cancel(signal)
    return
  }

  set_and_clear(edit railroad, signal)

  // No train is across a signal that has cleared, so one that's in its berth ends there.
  prove every other in railroad.cuts {
    has_nose_at(other, signal)
      == (other.cells.has(signal.berth()) and not other.is_backing(signal.direction))
  }

  cut = railroad.cut_at(signal.berth()) else return
  if cut.heading is none and not cut.is_rolling() and not cut.is_backing(signal.direction) {
    railroad.drive(cut.leading_car(signal.direction).train, signal.direction)
  }
}

// An exit signal stands beside only one track, so it sets its switch for that.
fn set_and_clear(edit railroad: Railroad, signal: Signal) {
  claim clears_an_open_exit(old railroad, :signal(signal), railroad)
  claim railroad.cuts == old railroad.cuts

  proof routes_share_their_switch(signal.switch)
  if not signal.is_exit() or railroad.interlocking.lies[signal.switch] == signal.track {
    railroad.clear(signal)
    return
  }

  // This works on a copy, so that the switch stays where it was if the signal is refused.
  var trial = copy railroad
  trial.throw(signal.switch)
  trial.clear(signal)
  railroad = trial
}
