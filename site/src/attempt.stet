// One try at a timetable, which can go back to any moment that it has been through.
import json { Json }
import ./history { History, Move }
import ./orders { Order }
import ./train { Train, ticks_per_minute }

// Working a whole shift again can take most of a second, so it's done from the nearest bookmark.
const ticks_between_bookmarks = 15 * ticks_per_minute

// No shift could have been worked like that.
pub data Unplayable {}

// All that it takes to bring an attempt back, given its trains.
pub data Log { moves: List<Move>, now: Int, is_practice: Bool, is_over: Bool }
Log is Json

pub type Attempt {
  pub readonly history: History,
  pub readonly is_practice: Bool = false,
  has_ended_early: Bool = false,
  bookmarks: List<History> = [],
}
  claim every bookmark in @bookmarks { bookmark.trains == @history.trains }
  // The same trains are always due, and practice stays practice.
  claim every method { @history.trains == old @history.trains }
  claim every method { @is_practice or not old @is_practice }
  // Outside practice, no order is ever forgotten, and neither the clock nor an ending is undone.
  claim every pub method {
    @is_practice
      or (@history.moves.starts_with(old @history.moves)
        and @history.shift.now >= old @history.shift.now
        and (@has_ended_early or not old @has_ended_early))
  }

pub fn Attempt.new(trains: [Train]) -> Attempt { Attempt { history: History(trains) } }

pub fn Attempt.is_over(self) -> Bool { @has_ended_early or @history.shift.is_over() }

pub fn Attempt.give(edit self, order: Order) {
  require not @is_over()
  claim if fails {
    identical(self, old self)
  } else {
    @history.moves == old @history.moves + [Move { tick: @history.shift.now, order }]
  }

  @history.give(order)
}

pub fn Attempt.tick(edit self) {
  require not @is_over()
  claim @history.moves == old @history.moves and @history.shift.now == old @history.shift.now + 1

  @history.tick()
  if @history.shift.now % ticks_between_bookmarks == 0 { @bookmarks.push(@history) }
}

pub fn Attempt.end_early(edit self) { @has_ended_early = true }

pub fn Attempt.log(self) -> Log {
  Log {
    moves: @history.moves,
    now: @history.shift.now,
    is_practice: @is_practice,
    is_over: @is_over(),
  }
}

// The attempt that wrote this log. `similar` is any attempt with the same trains, and the more of
// the log it shares, the quicker this is.
pub fn restore(log: Log, take similar: Attempt) -> Attempt {
  claim if succeeds {
    result.log() == log and result.history.trains == (old similar).history.trains
  }

  similar.rework(log.moves, log.now)
  if similar.is_over() and not log.is_over { fail Unplayable {} }
  similar.has_ended_early = log.is_over and not similar.is_over()
  similar.is_practice = log.is_practice
  similar
}

// Returns to the instant before the latest order, and gives that move.
pub fn Attempt.take_back(edit self) -> Move {
  claim @history.moves + [result] == old @history.moves and @history.shift.now == result.tick
  claim @is_practice and not @has_ended_early

  latest = copy @history.moves.last() else panic("There's no order to take back.")
  @go_back(copy @history.moves[..@history.moves.size - 1], latest.tick)
  latest
}

// The shift has reached this minute, and wasn't yet over by itself.
pub fn Attempt.can_work_from(self, minute: Int) -> Bool {
  (tick, shift) = (minute * ticks_per_minute, @history.shift)
  0 <= tick < shift.now or (tick == shift.now and not shift.is_over())
}

// Returns to the start of this minute, before any order that was given in it.
pub fn Attempt.work_from(edit self, minute: Int) {
  require @can_work_from(minute)
  claim @history.shift.now == minute * ticks_per_minute
  claim @history.moves == (old @history.moves).filter(move => move.tick < @history.shift.now)
  claim @is_practice and not @has_ended_early

  tick = minute * ticks_per_minute
  @go_back(@history.moves.filter(move => move.tick < tick), tick)
}

fn Attempt.go_back(edit self, moves: [Move], now: Int) {
  claim @history.moves == moves and @history.shift.now == now
  claim @is_practice and not @has_ended_early

  @is_practice = true
  @rework(moves, now) catch _ {
    panic("The same orders at the same times work the same way.")
  }
}

// Becomes the shift that these moves have made by `now`.
fn Attempt.rework(edit self, moves: [Move], now: Int) {
  claim if succeeds { @history.moves == moves and @history.shift.now == now }

  @has_ended_early = false
  @bookmarks.retain(bookmark => bookmark.leads_to(moves, now))
  @history = @bookmarks.last() else History(@history.trains)
  for move in moves[@history.moves.size..] {
    @run_until(move.tick)
    if @is_over() { fail Unplayable {} }
    @give(move.order) catch _ { fail Unplayable {} }
  }

  @run_until(now)
}

fn Attempt.run_until(edit self, tick: Int) {
  while @history.shift.now < tick and not @is_over() { @tick() }
  if @history.shift.now != tick { fail Unplayable {} }
}
