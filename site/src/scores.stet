// The best score so far for each timetable, kept in the browser.
import json { Json }
import storage
import ./attempt { Attempt }
import ./timetable { Duty }

data Scores { best: Map<Text, Int> = Map() }
Scores is Json

live scores = storage.slot("scores", Scores {}, shows_notice: false)
pub live has_failed = @scores.has_failed

fn key_of(duty: Duty) -> Text { "{duty.traffic.name} {duty.seed}" }

pub fn best(duty: Duty) -> Int { @scores.value.best.get(key_of(duty)) else 0 }

pub fn record(duty: Duty, attempt: Attempt) {
  if not attempt.is_practice { raise(duty, attempt) }
}

// Nothing else changes a best score.
fn raise(duty: Duty, attempt: Attempt) {
  proved require not attempt.is_practice

  (key, score) = (key_of(duty), attempt.history.shift.score())
  if score > 0 {
    @scores.change(it => it.best[key] = max(score, it.best.get(key) else 0))
  }
}
