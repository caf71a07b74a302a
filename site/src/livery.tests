import ./timetable { Seed, Traffic, timetable }

// The red, green and blue of the train's color, each from 0 to 255.
fn channels(train: Train) -> List<Int> {
  [1, 3, 5].map(at => color_of(train)[at..at + 2].parse_digits(16) else panic("That isn't hex."))
}

test "no two trains of a shift have the same color, or nearly" (traffic: Traffic, seed: Seed) {
  colors = timetable(traffic, seed).map(channels)
  for later, color in colors {
    for other in colors[..later] { expect [0, 1, 2].sum(i => (color[i] - other[i]).abs()) >= 40 }
  }
}
