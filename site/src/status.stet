// What the roster says about each train.
import ./crew
import ./cut { Cut }
import ./line { station_of }
import ./railroad { Railroad }
import ./run { Run }
import ./train { Train, slow_pace }
import ./words { clock_time }

pub fn status_of(run: Run, railroad: Railroad) -> Text {
  match run.progress {
    :expected => "Due at {clock_time(run.train.due)}"
    :held_outside => "Waiting in the tunnel"
    :on_line => activity(railroad, railroad.cut_of(run.train) else panic("It has an engine."))
    :delivered => "Delivered, {run.points()} points"
    :written_off => "Written off"
  }
}

fn activity(railroad: Railroad, cut: Cut) -> Text {
  if cut.stride is some(stride) {
    if cut.heading != stride.direction { return "Stopping" }
    if cut.is_backing(stride.direction) { return "Backing up" }
    return if stride.pace == slow_pace { "Creeping up to couple" } else { "Running" }
  }

  obstacle = crew.waiting_for(railroad, cut) else {
    return if cut.heading is none { "Waiting for orders" } else { "Starting" }
  }

  match obstacle {
    :signal(signal) if signal.is_exit() => "Waiting to leave {station_of(signal.switch).title}"
    :signal(signal) => "Waiting to enter {station_of(signal.switch).title}"
    :cars(_) => "Up against other cars"
    :traffic(_) => "Waiting: the track ahead is taken"
    :tunnel => "Can't be delivered like this"
  }
}

// What's wrong with the cars that are coupled to this train's engine, if anything.
pub fn consist_problem(train: Train, cut: Cut) -> Text? {
  own = cut.cars.count(car => car.train == train)
  if own < train.length {
    return "{(train.length - own).with_noun("car", "cars")} missing"
  }

  if own < cut.cars.size {
    return "{(cut.cars.size - own).with_noun("car", "cars")} too many"
  }

  if cut.cars == train.cars() { none } else { "Cars out of order" }
}
