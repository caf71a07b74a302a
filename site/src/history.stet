// A shift together with the orders that made it, from which it can be made again.
import json { Json }
import ./orders { Order }
import ./shift { Shift }
import ./train { Train }

// An order that was carried out, and when.
pub data Move { tick: Int, order: Order }
Move is Json

pub type History {
  pub readonly trains: List<Train>,
  pub readonly moves: List<Move> = [],
  pub readonly shift: Shift,
}

pub fn History.new(trains: [Train]) -> History { History { trains, shift: Shift(trains) } }

pub fn History.give(edit self, order: Order) {
  @shift.give(order)
  @moves.push(Move { tick: @shift.now, order })
}

pub fn History.tick(edit self) { @shift.tick() }

// Whether a shift that's worked with these moves passes through this history on its way to `now`.
pub fn History.leads_to(self, moves: [Move], now: Int) -> Bool {
  @moves.size <= moves.size
    and moves[..@moves.size] == @moves
    and @shift.now <= (moves.get(@moves.size)?.tick else now)
}
