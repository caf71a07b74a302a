import random
import ./helpers { careless_order, down_local }
import ./interlocking { Signal }
import ./shift { Shift }
import ./timetable { timetable }

// The slow model keeps a copy of the whole shift from before each order, and from each minute.
data Album { shift: Shift, before_orders: List<Shift> = [], minutes: List<Shift> }

fn Album.give(edit self, order: Order) {
  before = copy @shift
  @shift.give(order)
  @before_orders.push(before)
}

fn Album.tick(edit self) {
  @shift.tick()
  if @shift.now % 10 == 0 { @minutes.push(@shift) }
}

fn Album.take_back(edit self) {
  @shift = @before_orders.pop() else panic("There's no order to take back.")
  @minutes.retain(shift => shift.now <= @shift.now)
}

fn Album.work_from(edit self, minute: Int) {
  @shift = @minutes[minute]
  @minutes.truncate(minute + 1)
  @before_orders.retain(shift => shift.now < @shift.now)
}

// Gives both the same orders for up to this many ticks. Some come together, and many are refused.
fn work(edit attempt: Attempt, edit album: Album, edit rng: random.Rng, ticks: Int) {
  trains = copy attempt.history.trains
  for _ in 0..ticks {
    if attempt.is_over() { return }
    attempt.tick()
    album.tick()
    while rng.chance(0.5) and not attempt.is_over() {
      order = careless_order(edit rng, album.shift, trains) else :send_away(trains[rng.below(4)])
      attempt.give(order) catch _ {}
      album.give(order) catch _ {}
    }
  }
}

test "however a shift is worked and goes back, it's exactly as it was at that moment" {
  set_time_limit(4m)
  var taken_back = 0
  for seed in 1..=30 {
    trains = timetable(:rush, seed)
    var rng = random.new(seed), attempt = Attempt(trains)
    var album = Album { shift: Shift(trains), minutes: [Shift(trains)] }
    work(edit attempt, edit album, edit rng, 600)
    expect not attempt.is_practice
    for _ in 0..12 {
      if rng.chance(0.2) { attempt.end_early() }
      if rng.chance(0.7) and not album.before_orders.is_empty() {
        move = attempt.take_back()
        album.take_back()
        expect move.tick == album.shift.now
        taken_back += 1
      } else {
        minute = album.minutes.size - 1 - rng.below(min(album.minutes.size, 40))
        attempt.work_from(minute)
        album.work_from(minute)
      }

      expect attempt.history.shift == album.shift
      expect attempt.history.moves.size == album.before_orders.size
      expect attempt.is_practice and not attempt.is_over()
      if rng.chance(0.5) { work(edit attempt, edit album, edit rng, rng.below(400)) }
    }
  }

  expect taken_back > 200
}

test "a log brings its attempt back exactly, whichever other attempt it's built from" {
  set_time_limit(4m)
  for seed in 1..=20 {
    trains = timetable(:rush, seed)
    var rng = random.new(seed), attempt = Attempt(trains), seen: List<Attempt> = [Attempt(trains)]
    var album = Album { shift: Shift(trains), minutes: [Shift(trains)] }
    for _ in 0..6 {
      work(edit attempt, edit album, edit rng, rng.below(500))
      if rng.chance(0.3) { attempt.end_early() }
      restored = restore(attempt.log(), seen[rng.below(seen.size)])
      expect restored == attempt and restored.history.shift == album.shift
      seen.push(attempt)
      if attempt.is_over() or rng.chance(0.3) {
        minute = rng.below(album.minutes.size)
        attempt.work_from(minute)
        album.work_from(minute)
      }
    }
  }
}

test "orders that were given in one instant are taken back one at a time, even at a bookmark" {
  now = each(0, 149, 150, 151)
  var attempt = Attempt([down_local])
  attempt.run_until(now)
  for switch in 0..3 { attempt.give(:throw(switch)) }
  attempt.run_until(400)
  for switch in reverse 0..3 {
    expect attempt.take_back() == Move { tick: now, order: :throw(switch) }
    expect attempt.history.shift.now == now
    expect attempt.history.shift.railroad.interlocking.lies.count(lie => lie == :siding) == switch
  }
}

test "a shift can be worked from any minute that it reached before it was over by itself" {
  var attempt = Attempt([down_local])
  attempt.run_until(350)
  attempt.end_early()
  expect [-1, 0, 35, 36].map(minute => attempt.can_work_from(minute)) == [false, true, true, false]
  attempt.work_from(35)
  attempt.run_until(4800)
  expect attempt.can_work_from(479) and not attempt.can_work_from(480)
}

test "the last train's going ends a shift, so its last minute only counts if it had begun" {
  (due, end, is_open) = each((13, 310, false), (14, 311, true))
  var attempt = Attempt([Train { ..down_local, due }])
  for switch in 0..6 { attempt.give(:signal(Signal { switch, direction: :south })) }
  attempt.run_until(end)
  expect attempt.is_over() and attempt.can_work_from(30) and attempt.can_work_from(31) == is_open

  // No log goes on past that end.
  log = attempt.log()
  expect restore(log, Attempt(attempt.history.trains)) == attempt
  expect restore(Log { ..log, now: end + 1 }, attempt) fails Unplayable {}
  late = Move { tick: end, order: :throw(0) }
  expect restore(Log { ..log, moves: log.moves + [late] }, attempt) fails Unplayable {}
}
