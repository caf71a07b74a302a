// Notices when two trains get past each other.
import ./line { Station, nearest_station }
import ./railroad { Railroad }
import ./run { Mark }
import ./train { Train }

pub table Passing | title: Str {
  meet            | "Meet"
  saw_by          | "Saw-by"
  overtake        | "Overtake"
}

pub data Meeting { first: Train, second: Train, station: Station, at: Mark }

pub fn Meeting.kind(self) -> Passing {
  if @first.direction == @second.direction { return :overtake }
  if @first.is_overlong() and @second.is_overlong() { :saw_by } else { :meet }
}

// They're between the same two trains at the same station, though perhaps not at the same time.
pub spec fn are_same(a: Meeting, b: Meeting) -> Bool {
  a.first == b.first and a.second == b.second and a.station == b.station
}

pub spec fn forgets_none(before: [Meeting], after: [Meeting]) -> Bool {
  every meeting in before {
    any kept in after { are_same(kept, meeting) }
  }
}

pub type Meetings {
  pub readonly all: List<Meeting> = [],
  // For each pair of train numbers, whether the first's engine was last seen north of the second's.
  was_north: Map<(Int, Int), Bool> = Map(),
}
  // No meeting is listed twice, and none is ever forgotten.
  claim every later in 0..@all.size {
    every earlier in 0..later { not are_same(@all[earlier], @all[later]) }
  }
  claim every method { forgets_none(old @all, @all) }

pub fn Meetings.new() -> Meetings { Meetings {} }

// Call this after every tick.
pub fn Meetings.observe(edit self, trains: [Train], railroad: Railroad, now: Int) {
  engines = trains.filter_map(train => {
    cut = try railroad.cut_of(train)
    (train, Mark { tick: now, post: cut.engine_cell(train).post })
  })

  for index, (first, at) in engines {
    for (second, other) in engines[index + 1..] {
      if at.post == other.post { continue }
      pair = (first.number, second.number)
      is_north = at.post < other.post
      if @was_north.get(pair) == not is_north {
        @add(Meeting { first, second, station: nearest_station(at.post), at })
      }

      @was_north[pair] = is_north
    }
  }
}

// The engines of a saw-by pass each other several times, which all make one meeting.
fn Meetings.add(edit self, meeting: Meeting) {
  claim @all == (old @all).filter(other => not are_same(other, meeting)) + [meeting]

  @all.retain(other => Meeting { ..other, at: meeting.at } != meeting)
  @all.push(meeting)
}
