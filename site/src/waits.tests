// Divides each train's lost time into delays the slow way, from a log of every tick, and compares
// that with the record that the shift keeps as it goes.
import random
import ./delay { blocker_of }
import ./helpers { down_freight, down_local, up_freight, up_local }
import ./interlocking { signal_ahead, signals_at }
import ./line { Cell }
import ./orders { Order }
import ./run { Mark, Run }
import ./shift { Shift }
import ./story { reason_for }
import ./train { Car, Train }

const ten_minutes = 100

type Doing = running | in_tunnel | at_signal | without_order | shunting

// `late` is only known while the engine is right at a post.
data Entry { at: Mark, doing: Doing, blocker: Train?, late: Int? }

fn entry_for(shift: Shift, train: Train) -> Entry {
  (railroad, start) = (shift.railroad, if train.direction == :south { -1 } else { 96 })
  cut = railroad.cut_of(train) else return Entry {
    at: Mark { tick: shift.now, post: start },
    doing: :in_tunnel,
    blocker: blocker_of(railroad, train, Cell { post: start }),
    late: shift.now - train.due,
  }

  cell = cut.engine_cell(train)
  aspect = signal_ahead(cell, train.direction).map(signal => railroad.interlocking.aspect(signal))
  doing: Doing = match (cut.cars == train.cars(), cut.stride?.pace, cut.heading) {
    _ if cut.is_leaving => :running
    (true, some(pace), _) if pace == train.kind.pace => :running
    (true, none, none) => :without_order
    (true, none, some(heading)) if heading == train.direction and aspect == :stop => :at_signal
    else => :shunting
  }

  late = shift.now - train.due - (cell.post - start) * train.direction.step * train.kind.pace
  Entry {
    at: Mark { tick: shift.now, post: cell.post },
    doing,
    blocker: if doing == :at_signal { blocker_of(railroad, train, cell) } else { none },
    late: if (cut.stride?.ticks_done else 0) == 0 { late } else { none },
  }
}

// Where each run of equal items starts and ends.
fn stretches<T: Equal>(items: [T]) -> List<(Int, Int)> {
  var found = List<(Int, Int)>(), from = 0
  for to in 1..=items.size {
    if to < items.size and items[to] == items[from] { continue }
    found.push((from, to))
    from = to
  }

  found
}

// For each tick, whether it's one of ten unbroken minutes or more of those that are marked. The
// latest tick has only just begun, so it adds nothing to their length.
fn in_long_stretch(marked: [Bool]) -> List<Bool> {
  stretches(marked).flat_map(((from, to)) => {
    List.filled(to - from, marked[from] and min(to, marked.size - 1) - from >= ten_minutes)
  })
}

// Shunting goes on until the train is running again, or begins a long stand.
fn causes(log: [Entry]) -> List<Doing> {
  is_long_stand = in_long_stretch(log.map(entry => entry.doing is :without_order | :at_signal))
  var found = List<Doing>()
  for i, entry in log {
    goes_on = found.last() == :shunting and entry.doing != :running and not is_long_stand[i]
    found.push(if goes_on { :shunting } else { entry.doing })
  }

  found
}

fn reason(cause: Doing, part: [Entry]) -> Text {
  if cause == :shunting { return "Shunting" }
  if cause == :without_order { return "Waited for orders" }
  blockers = part.filter_map(entry => entry.blocker)
  var most = 0
  var text: Text = if cause == :in_tunnel { "Kept off the line" } else { "Signal left at stop" }
  for (from, _) in stretches(blockers) {
    ticks = blockers.count(other => other == blockers[from])
    if ticks > most {
      most = ticks
      text = "Waited for {blockers[from].title()}"
    }
  }

  text
}

fn delays_in(log: [Entry]) -> List<(Mark, Text)> {
  cause = causes(log)
  is_free = in_long_stretch(
    List.filled_by(log.size, i => cause[i] is :in_tunnel | :at_signal and log[i].blocker is none)
  )
  stretches(List.filled_by(log.size, i => (cause[i], is_free[i])))
    .filter(((from, _)) => cause[from] != :running)
    .map(((from, to)) => (log[from].at, reason(cause[from], log[from..to])))
}

fn expect_as_logged(run: Run, log: [Entry]) {
  expect run.delays().map(delay => (delay.began, reason_for(delay))) == delays_in(log)

  // Each delay holds just the time that was lost between its start and the next one's.
  var counted = 0
  for delay in run.delays() {
    expect delay.lost >= 0 and log[delay.began.tick - run.train.due].late == counted
    counted += delay.lost
  }

  expect run.lateness() == counted
  if log.last()?.late is some(late) { expect late == counted }
}

fn absent_minded_order(edit rng: random.Rng, shift: Shift) -> Order? {
  train = shift.runs[rng.below(shift.runs.size)].train
  match rng.below(12) {
    0..=1 => :throw(rng.below(6))
    2 => :signal(signals_at(5 * rng.below(2))[1])
    3 => :drive(train, train.direction.opposite())
    4 => :halt(train)
    5..=6 => :drive(train, train.direction)
    7 if rng.chance(0.2) => :uncouple(Car { train, place: rng.below(train.length) })
    else => {
      cut = try shift.railroad.cut_of(train)
      :signal(try signal_ahead(cut.front(train.direction), train.direction))
    }
  }
}

test "however a shift is worked, its delays are those in the log, and count each lost tick once" {
  set_time_limit(4m)
  var reasons = List<Text>()
  for seed in 0..150 {
    var rng = random.new(seed)
    trains = [down_local, up_freight, down_freight, up_local].map(train => Train {
      ..train,
      length: 1 + rng.below(7),
      due: 1 + rng.below(600),
    })

    var shift = Shift(trains), logs = trains.map(_ => List<Entry>())
    while shift.now < 1500 {
      while rng.chance(0.75) {
        shift.give(absent_minded_order(edit rng, shift) else continue) catch _ {}
      }

      // The dispatcher often looks away for just about ten minutes.
      for _ in 0..(if rng.chance(0.2) { 97 + rng.below(7) } else { rng.below(40) }) {
        was_over = shift.runs.map(run => run.is_over())
        shift.tick()
        for index, train in trains {
          if shift.now >= train.due and not was_over[index] {
            logs[index].push(entry_for(shift, train))
          }
        }
      }

      for index, run in shift.runs { expect_as_logged(run, logs[index]) }
    }

    reasons.append(shift.delays().map(reason_for))
  }

  for start in ["Waited for Freight", "Signal left", "Kept off", "Waited for orders", "Shunting"] {
    expect reasons.count(text => text.starts_with(start)) > 50
  }
}
