// A saw-by to practice on, with no other trains about.
import ./attempt { Attempt }
import ./interlocking { Signal }
import ./saw_by { saw_by }
import ./train { Train }

const southbound = Train { number: 43, kind: :freight, direction: :south, length: 9, due: 1 }
const northbound = Train { number: 44, kind: :freight, direction: :north, length: 8, due: 1 }

pub const steps = saw_by(:birch, southbound, northbound)

// The two freights are facing each other across Birch.
pub fn opening() -> Attempt {
  var attempt = Attempt([southbound, northbound])
  for switch in [0, 1, 4, 5] {
    signal = Signal { switch, direction: if switch < 2 { :south } else { :north } }
    attempt.give(:signal(signal)) catch _ { panic("Any signal clears on an empty line.") }
  }

  attempt.tick()
  while not attempt.history.shift.railroad.is_still() { attempt.tick() }
  attempt
}
