// The one shift that the browser keeps. Each save replaces it whole, and no desk follows it.
import ./attempt { Attempt }
import ./saved_shift { Found }
import ./timetable { Duty }

pub const key = "shift"

// What was there at the last look.
pub var found = Found.nothing

// Whether the browser refused the latest save.
pub var has_failed = false

pub fn save(duty: Duty, attempt: Attempt) {
  @has_failed = not Storage.set(:local, key, saved_shift.text_of(duty, attempt))
}

pub fn look() {
  @found =
    Storage.get(:local, key).map(text => saved_shift.read(text, earlier: @found)) else :nothing
}

pub fn has_unfinished_shift() -> Bool {
  Storage.get(:local, key) is some(text) and saved_shift.is_unfinished(text, @found)
}
