// A shift together with the orders that made it, from which it can be made again.
import json { Json }
import ./interlocking { Signal }
import ./orders { Order }
import ./safety { is_exit_signal }
import ./shift { Shift }
import ./train { Train }

// An order that was carried out, and when.
pub data Move { tick: Int, order: Order }
Move is Json

pub type History {
  pub readonly trains: List<Train>,
  pub readonly moves: List<Move> = [],
  pub readonly shift: Shift,
}
  // The same orders at the same times always give the same shift, down to its whole record.
  claim identical(played(@trains, @moves, @shift.now), some(@shift))
  claim @shift.now >= 0 and every move in @moves { move.tick <= @shift.now }

// The shift that comes of giving each order at its time, from the start until `now`.
spec fn played(trains: [Train], moves: [Move], now: Int) -> Shift? {
  decreases moves.size + max(now, 0)

  if moves.last() is some(latest) and latest.tick == now {
    return after_order(try played(trains, moves[..moves.size - 1], now), latest.order)
  }

  if now > 0 { after_tick(try played(trains, moves, now - 1)) } else { at_start(trains) }
}

fn at_start(trains: [Train]) -> Shift? { Shift(trains) }

fn after_order(take shift: Shift, order: Order) -> Shift? {
  shift.give(order) catch _ { return none }
  shift
}

fn after_tick(take shift: Shift) -> Shift? {
  shift.tick()
  shift
}

// Two histories with the same trains, moves and time are alike in every way.
pub proof fn is_made_by_its_moves(one: History, other: History) {
  require one.trains == other.trains and one.moves == other.moves
  require one.shift.now == other.shift.now
  claim identical(one.shift, other.shift)
}

// A click on an exit signal whose switch lies for the other track leaves the shift just as the
// lever and then the signal would, and is refused exactly if one of those would be.
pub proof fn is_lever_then_signal(shift: Shift, signal: Signal) {
  require is_exit_signal(signal) and shift.railroad.interlocking.lies[signal.switch] != signal.track
  claim match after_order(shift, :throw(signal.switch)) {
    some(thrown) =>
      identical(after_order(shift, :signal(signal)), after_order(thrown, :signal(signal)))
    none => after_order(shift, :signal(signal)) is none
  }
}

pub fn History.new(trains: [Train]) -> History { History { trains, shift: Shift(trains) } }

pub fn History.give(edit self, order: Order) {
  @shift.give(order)
  @moves.push(Move { tick: @shift.now, order })
}

pub fn History.tick(edit self) { @shift.tick() }

// Whether a shift that's worked with these moves passes through this history on its way to `now`.
pub fn History.leads_to(self, moves: [Move], now: Int) -> Bool {
  @moves.size <= moves.size
    and moves[..@moves.size] == @moves
    and @shift.now <= (moves.get(@moves.size)?.tick else now)
}
