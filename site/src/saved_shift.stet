// The text that a shift is saved as. It holds the orders and not their results, so whatever comes
// back from it has been played by the rules.
import json { Json }
import ./attempt { Attempt, Log, restore }
import ./timetable { Duty, timetable }

data Saved { duty: Duty, log: Log }
Saved is Json { is_saved = true }

pub type Found = nothing | unreadable | shift(Duty, Attempt)

pub fn text_of(duty: Duty, attempt: Attempt) -> Text {
  claim json.try_decode<Saved>(result) == Saved { duty, log: attempt.log() }

  json.encode(Saved { duty, log: attempt.log() })
}

// What was found the last time only saves work, when another tab keeps adding to the same shift.
pub fn read(text: Str, earlier: Found = :nothing) -> Found {
  claim if result is :shift(duty, attempt) {
    json.try_decode<Saved>(text) == Saved { duty, log: attempt.log() }
      and attempt.history.trains == timetable(duty.traffic, duty.seed)
  }

  Saved { duty, log } = json.try_decode<Saved>(text) else return :unreadable
  trains = timetable(duty.traffic, duty.seed)
  similar = match earlier {
    :shift(_, attempt) if attempt.history.trains == trains => attempt
    else => Attempt(trains)
  }

  :shift(duty, restore(log, similar) catch _ { return :unreadable })
}

// Whether the text holds a shift that could be gone on with.
pub fn is_unfinished(text: Str, earlier: Found) -> Bool {
  json.try_decode<Saved>(text)?.log.is_over == false
    and read(text, earlier: earlier) is :shift(_, _)
}
