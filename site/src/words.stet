// How the page names things, and explains them.
import ./history { Move }
import ./interlocking { Aspect, Locked, Signal }
import ./line { Direction, Switch, station_of }
import ./orders { Order }
import ./railroad { Railroad, Refusal }
import ./safety { is_led_by_a_nose }
import ./train { Car, Train, ticks_per_minute }

const first_hour = 6

pub fn clock_time(tick: Int) -> Text {
  minutes = tick / ticks_per_minute
  "{(first_hour + minutes / 60).zero_pad(2)}:{(minutes % 60).zero_pad(2)}"
}

pub fn car_name(car: Car) -> Text {
  if car.is_engine() {
    "engine {car.train.number}"
  } else {
    "car {car.place} of {car.train.number}"
  }
}

pub fn switch_name(switch: Switch) -> Text {
  station = station_of(switch)
  "{station.title} {if switch == station.north_switch { "north" } else { "south" }} switch"
}

pub fn signal_name(signal: Signal) -> Text {
  role = if signal.is_exit() { "{signal.track.name} exit" } else { "home" }
  "{station_of(signal.switch).title} {signal.direction.bound} {role} signal"
}

table meaning(aspect: Aspect) -> Str {
  :stop  => "is at stop."
  :slow  => "allows a slow move. There are cars ahead, and the train will couple to them."
  :clear => "is clear, and its route is locked."
}

// What to say once the order has been carried out.
pub fn confirmation(railroad: Railroad, order: Order) -> Text {
  // It promises a stop for just the moves that `Cut.roll` stops.
  claim every cut in railroad.cuts {
    if order is :drive(train, direction) and cut.cars.has(train.engine()) {
      result.ends_with("and stop when it's clear of a switch.")
        == not is_led_by_a_nose(cut, direction)
    }
  }

  match order {
    :throw(switch) =>
      "{switch_name(switch)} is set for the {railroad.interlocking.lies[switch].name}."
    :signal(signal) => "{signal_name(signal)} {meaning(railroad.interlocking.aspect(signal))}"
    :drive(train, direction) => describe_move(railroad, train, direction)
    :halt(train) => "{train.title()} will stop."
    :uncouple(_) => "Uncoupled. To couple again, drive one piece up to the other."
    :send_away(train) => "{train.title()} is written off."
  }
}

fn describe_move(railroad: Railroad, train: Train, direction: Direction) -> Text {
  cut = railroad.cut_of(train) else panic("Only a train on the line can be driven.")

  // No car is on the line twice, so this is the cut that the claim on `confirmation` speaks of.
  prove every other in railroad.cuts { other == cut or not other.cars.has(train.engine()) }
  (name, leader) = (train.title(), car_name(cut.leading_car(direction)))
  match (direction == train.direction, cut.is_backing(direction)) {
    (true, false) => "{name} will go ahead."
    (true, true) => "{name} will push ahead, and stop when it's clear of a switch."
    (false, true) => "{name} will back up, and stop when it's clear of a switch."
    (false, false) => "{name} will be hauled back by {leader}, and won't stop at a switch."
  }
}

// The railroad is as it was just before the move.
pub fn taken_back(railroad: Railroad, move: Move) -> Text {
  "Took back the order of {clock_time(move.tick)} to {task_of(railroad, move.order)}."
}

fn task_of(railroad: Railroad, order: Order) -> Text {
  match order {
    :throw(switch) => "throw {switch_name(switch)}"
    :signal(signal) if railroad.interlocking.aspect(signal) == :stop =>
      "clear {signal_name(signal)}"
    :signal(signal) => "put {signal_name(signal)} back to stop"
    :drive(train, direction) if direction == train.direction => "send {train.title()} ahead"
    :drive(train, _) => "back {train.title()} up"
    :halt(train) => "stop {train.title()}"
    :uncouple(car) => "uncouple {car_name(car_north_of(railroad, car))} from {car_name(car)}"
    :send_away(train) => "write off {train.title()}"
  }
}

fn car_north_of(railroad: Railroad, car: Car) -> Car {
  for cut in railroad.cuts {
    if cut.cars.find(car) is some(index) { return cut.cars[index - 1] }
  }

  panic("Only a car on the line can be uncoupled.")
}

pub table why_refused(refusal: Refusal) -> Str {
  :car_on_switch       => "A switch can't move while there's a car on it."
  :train_across_signal => "There's a train across that signal."
  :route_in_use        => "A train is moving on the route ahead."
  :still_rolling       => "Stop the train before you uncouple it."
  :in_tunnel           => "That's out of reach, in the tunnel."
  :not_coupled         => "Those cars are already uncoupled."
  :not_at_tunnel       => "That train isn't waiting at a tunnel."
}

pub table why_locked(locked: Locked) -> Str {
  :switch_in_route    => "That switch is locked in a route. Put its signal back to stop first."
  :switch_set_against => "The switch is set for the other track. Throw it first."
  :opposing_route     => "Another signal has that track locked. Put it back to stop first."
}

expect clock_time(9) == "06:00" and clock_time(2479) == "10:07"
