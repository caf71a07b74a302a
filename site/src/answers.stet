// All that the answer line says, and for how long.
import ./history { Move }
import ./interlocking { Aspect, Locked, Signal }
import ./line { Direction }
import ./orders { Order }
import ./railroad { Railroad, Refusal }
import ./safety { is_led_by_a_nose }
import ./train { Car, Train }
import ./words { car_name, clock_time, signal_name, switch_name }

// An answer stays until the next one is given, except as its case says.
pub type Answer =
  | plain(Text)
  | refusal(Text)
  // This says that the shift is paused, so it gives way to the greeting once the clock is started.
  | paused(Text)
  // This is put into words afresh as the trains move, so it can't contradict the signal's lamp.
  | lamp(Signal)

pub fn Answer.text(self, railroad: Railroad) -> Text {
  match self {
    :plain(text) | :refusal(text) | :paused(text) => text
    :lamp(signal) => "{signal_name(signal)} {meaning(railroad.interlocking.aspect(signal))}"
  }
}

table meaning(aspect: Aspect) -> Str {
  :stop  => "is at stop."
  :slow  => "allows a slow move. There are cars ahead, and the train will couple to them."
  :clear => "is clear, and its route is locked."
}

pub fn Answer.once_unpaused(self) -> Answer {
  if self is :paused(_) { greeting } else { self }
}

pub const greeting =
  Answer.plain("Click a signal to clear it, or a round lever to throw its switch.")

pub const lesson_greeting = Answer.plain("Click inside the blue ring.")

pub const outside_the_ring =
  Answer.refusal("In the lesson, wait for the blue ring, and click what's inside it.")

pub fn resumed(now: Int) -> Answer {
  :paused("Here's your shift as it was at {clock_time(now)}. It's paused.")
}

pub fn rewound(now: Int) -> Answer {
  :paused("Back at {clock_time(now)}, and paused. Later orders are forgotten.")
}

// The railroad is as the order has left it.
pub fn carried_out(railroad: Railroad, order: Order) -> Answer {
  // It promises a stop for just the moves that `Cut.roll` stops.
  claim every cut in railroad.cuts {
    if order is :drive(train, direction) and cut.cars.has(train.engine()) {
      result is :plain(text)
        and text.ends_with("and stop when it's clear of a switch.")
          == not is_led_by_a_nose(cut, direction)
    }
  }

  match order {
    :throw(switch) =>
      :plain("{switch_name(switch)} is set for the {railroad.interlocking.lies[switch].name}.")
    :signal(signal) => :lamp(signal)
    :drive(train, direction) => :plain(describe_move(railroad, train, direction))
    :halt(train) => :plain("{train.title()} will stop.")
    :uncouple(_) => :plain("Uncoupled. To couple again, drive one piece up to the other.")
    :send_away(train) => :plain("{train.title()} is written off.")
  }
}

fn describe_move(railroad: Railroad, train: Train, direction: Direction) -> Text {
  cut = railroad.cut_of(train) else panic("Only a train on the line can be driven.")

  // No car is on the line twice, so this is the cut that the claim on `carried_out` speaks of.
  prove every other in railroad.cuts { other == cut or not other.cars.has(train.engine()) }
  (name, leader) = (train.title(), car_name(cut.leading_car(direction)))
  match (direction == train.direction, cut.is_backing(direction)) {
    (true, false) => "{name} will go ahead."
    (true, true) => "{name} will push ahead, and stop when it's clear of a switch."
    (false, true) => "{name} will back up, and stop when it's clear of a switch."
    (false, false) => "{name} will be hauled back by {leader}, and won't stop at a switch."
  }
}

// The railroad is as it was just before the move.
pub fn taken_back(railroad: Railroad, move: Move) -> Answer {
  :plain("Took back the order of {clock_time(move.tick)} to {task_of(railroad, move.order)}.")
}

fn task_of(railroad: Railroad, order: Order) -> Text {
  match order {
    :throw(switch) => "throw {switch_name(switch)}"
    :signal(signal) if railroad.interlocking.aspect(signal) == :stop =>
      "clear {signal_name(signal)}"
    :signal(signal) => "put {signal_name(signal)} back to stop"
    :drive(train, direction) if direction == train.direction => "send {train.title()} ahead"
    :drive(train, _) => "back {train.title()} up"
    :halt(train) => "stop {train.title()}"
    :uncouple(car) => "uncouple {car_name(car_north_of(railroad, car))} from {car_name(car)}"
    :send_away(train) => "write off {train.title()}"
  }
}

fn car_north_of(railroad: Railroad, car: Car) -> Car {
  for cut in railroad.cuts {
    if cut.cars.find(car) is some(index) { return cut.cars[index - 1] }
  }

  panic("Only a car on the line can be uncoupled.")
}

pub fn refused(refusal: Refusal) -> Answer { :refusal(why_refused(refusal)) }

table why_refused(refusal: Refusal) -> Str {
  :car_on_switch       => "A switch can't move while there's a car on it."
  :train_across_signal => "There's a train across that signal."
  :route_in_use        => "A train is moving on the route ahead."
  :still_rolling       => "Stop the train before you uncouple it."
  :in_tunnel           => "That's out of reach, in the tunnel."
  :not_coupled         => "Those cars are already uncoupled."
  :not_at_tunnel       => "That train isn't waiting at a tunnel."
}

pub fn locked_out(locked: Locked) -> Answer { :refusal(why_locked(locked)) }

table why_locked(locked: Locked) -> Str {
  :switch_in_route    => "That switch is locked in a route. Put its signal back to stop first."
  :opposing_route     => "Another signal has that track locked. Put it back to stop first."
  // No click meets this, since an exit signal sets its own switch. It's what rejects a damaged save
  // that names a home signal beside a siding.
  :switch_set_against => "The switch is set for the other track."
}
