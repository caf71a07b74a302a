// How the page names things.
import ./interlocking { Signal }
import ./line { Switch, station_of }
import ./train { Car, ticks_per_minute }

const first_hour = 6

pub fn clock_time(tick: Int) -> Text {
  minutes = tick / ticks_per_minute
  "{(first_hour + minutes / 60).zero_pad(2)}:{(minutes % 60).zero_pad(2)}"
}

pub fn car_name(car: Car) -> Text {
  if car.is_engine() {
    "engine {car.train.number}"
  } else {
    "car {car.place} of {car.train.number}"
  }
}

pub fn switch_name(switch: Switch) -> Text {
  station = station_of(switch)
  "{station.title} {if switch == station.north_switch { "north" } else { "south" }} switch"
}

pub fn signal_name(signal: Signal) -> Text {
  role = if signal.is_exit() { "{signal.track.name} exit" } else { "home" }
  "{station_of(signal.switch).title} {signal.direction.bound} {role} signal"
}

expect clock_time(9) == "06:00" and clock_time(2479) == "10:07"
