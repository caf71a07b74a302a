// A saw-by to practice on, with no other trains about.
import ./interlocking { Signal }
import ./saw_by { saw_by }
import ./shift { Shift }
import ./train { Train }

const southbound = Train { number: 43, kind: :freight, direction: :south, length: 9, due: 1 }
const northbound = Train { number: 44, kind: :freight, direction: :north, length: 8, due: 1 }

pub const steps = saw_by(:birch, southbound, northbound)

// The two freights are facing each other across Birch.
pub fn opening() -> Shift {
  var shift = Shift([southbound, northbound])
  for switch in [0, 1, 4, 5] {
    signal = Signal { switch, direction: if switch < 2 { :south } else { :north } }
    shift.give(:signal(signal)) catch _ { panic("Any signal clears on an empty line.") }
  }

  shift.settle()
  shift
}
