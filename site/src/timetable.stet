// The stream of trains that a seed stands for.
import json { Json }
import random { Rng }
import ./line { Direction }
import ./train { Kind, Train, ticks_per_minute }

// Trains come in rounds, with one from each end, and `headway` minutes between rounds.
pub table Traffic | title: Str | rounds: Int | headway: Int {
  quiet           | "Quiet"    | 3           | 65
  busy            | "Busy"     | 5           | 52
  rush            | "Rush"     | 7           | 42
}

Traffic is Json

pub type Seed = Int where 1 <= it <= 999_999, "Give a number from 1 to 999999."

// All that it takes to work the same shift again.
pub data Duty { traffic: Traffic, seed: Seed }
Duty is Json

pub fn Duty.title(self) -> Text { "{@traffic.title} timetable {@seed}" }

// The trains in the order that they're due.
pub fn timetable(traffic: Traffic, seed: Seed) -> List<Train> {
  var rng = random.stream(seed, Int(traffic)), trains = List<Train>()
  for round in 0..traffic.rounds {
    start = 1 + round * traffic.headway + (if round == 0 { 0 } else { rng.below(8) })
    trains.append(trains_of_round(edit rng, round, start))
  }

  trains
}

// Every third round is a pair of overlong freights, with passenger trains right behind them.
fn trains_of_round(edit rng: Rng, round: Int, start: Int) -> List<Train> {
  is_saw_by = round % 3 == 1
  first = if rng.chance(0.5) { Direction.north } else { Direction.south }
  gap = 1 + rng.below(if is_saw_by { 6 } else { 18 })
  var trains = List<Train>()
  for direction in [first, first.opposite()] {
    may_be_freight = round % 3 == 0 and direction != first
    kind = if is_saw_by or (may_be_freight and rng.chance(0.6)) {
      Kind.freight
    } else {
      Kind.passenger
    }

    trains.push(Train {
      number: number_of(kind, direction, round),
      kind,
      direction,
      length: if is_saw_by { 8 + rng.below(4) } else { ordinary_length(edit rng, kind) },
      due: (if direction == first { start } else { start + gap }) * ticks_per_minute,
    })
  }

  trains
}

fn ordinary_length(edit rng: Rng, kind: Kind) -> Int {
  if kind == :passenger { 3 + rng.below(3) } else { 4 + rng.below(3) }
}

// As on real railroads, the numbers are odd one way and even the other.
fn number_of(kind: Kind, direction: Direction, round: Int) -> Int {
  (if kind == :passenger { 10 } else { 40 }) + 2 * round + (if direction == :south { 1 } else { 2 })
}
