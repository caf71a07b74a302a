// The double saw-by: how two trains get past each other when neither fits in the siding.
import ./interlocking { Route }
import ./line { Direction, Station, Switch, Track, siding_length }
import ./orders { Order }
import ./train { Car, Train }

pub data Step { order: Order, advice: Text }

fn step(order: Order, advice: Str) -> Step { Step { order, advice } }

fn clear(switch: Switch, direction: Direction, track: Track) -> Order {
  :signal(Route { switch, direction, track }.signal())
}

// The trains start at the station's two home signals, with both switches lying for the main. Each
// order is to be given once both are standing still.
pub fn saw_by(station: Station, southbound: Train, northbound: Train) -> List<Step> {
  (north, south) = (station.north_switch, station.south_switch)
  (a, b) = (southbound.number, northbound.number)
  [
    step(
      :uncouple(Car { train: southbound, place: siding_length - 1 }),
      "Neither train fits in the loop, which holds an engine and five cars. "
        + "Uncouple {a} behind car 5.",
    ),
    step(:throw(north), "Throw the switch for the siding."),
    step(
      clear(north, :south, :siding),
      "Clear the signal. The front of {a} ducks into the siding, and leaves its tail behind.",
    ),
    step(clear(south, :north, :main), "Now let {b} in on the main."),
    step(:throw(north), "Throw the switch back for the main."),
    step(
      clear(north, :north, :main),
      "Clear {b} onward. With cars ahead, the signal shows yellow, "
        + "and {b} creeps up to couple to them.",
    ),
    step(:throw(south), "That has pulled {b} off the far switch. Throw it for the siding."),
    step(clear(south, :south, :siding), "Let the front of {a} out. That half is past!"),
    step(:throw(south), "Throw the switch back for the main."),
    step(:drive(northbound, :south), "Back {b} up, so that it drags the tail of {a} along."),
    step(
      clear(south, :south, :main),
      "Clear it to go on backing. It stops by itself when the tail is clear of the switch.",
    ),
    step(:uncouple(northbound.engine()), "Uncouple {b}, and leave the tail parked on the main."),
    step(:drive(northbound, :south), "Back {b} out of the station."),
    step(:throw(south), "The siding is now a way around the tail. Throw this switch…"),
    step(:throw(north), "…and this one."),
    step(clear(north, :north, :siding), "Clear the way out of the siding…"),
    step(clear(south, :north, :siding), "…and the way in. There goes {b}, in one piece."),
    step(:throw(south), "Only the tail is left to fetch. Throw the switch for the main."),
    step(clear(south, :north, :main), "Clear the way to the tail."),
    step(:drive(southbound, :north), "Back {a} up until it couples."),
    step(:drive(southbound, :south), "Every car is back in its place. Send {a} on its way."),
  ]
}
