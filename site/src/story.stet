// Puts a shift's meetings and delays into words.
import ./delay { Delay }
import ./line { is_in_tunnel, nearest_station, switch_post }
import ./meetings { Meeting }
import ./words { clock_time }

pub fn place_name(post: Int) -> Text {
  if is_in_tunnel(post) {
    return if post < 0 { "North tunnel" } else { "South tunnel" }
  }

  station = nearest_station(post)
  if station.spans(post) { return station.title }
  "{if post < switch_post(station.north_switch) { "North" } else { "South" }} of {station.title}"
}

// The same place, as it's said in the middle of a sentence.
pub fn whereabouts(post: Int) -> Text {
  name = place_name(post)
  if is_in_tunnel(post) { return "in the {name.lower_ascii()}" }
  if nearest_station(post).spans(post) { return "at {name}" }
  name[..1].lower_ascii() + name[1..]
}

pub fn reason_for(delay: Delay) -> Text {
  match (delay.cause, delay.blocker()) {
    (:outside | :signal, some(other)) => "Waited for {other.title()}"
    (:outside, none) => "Kept off the line"
    (:signal, none) => "Signal left at stop"
    (:halted, _) => "Waited for orders"
    (:shunting, _) => "Shunting"
  }
}

pub fn describe_delay(delay: Delay) -> Text {
  "{clock_time(delay.began.tick)}, {place_name(delay.began.post)}: {delay.train.title()} lost "
    + "{delay.minutes()} min. {reason_for(delay)}."
}

pub fn describe_meeting(meeting: Meeting) -> Text {
  "{clock_time(meeting.at.tick)}, {meeting.station.title}: {meeting.kind().title} of "
    + "{meeting.first.title()} and {meeting.second.title()}."
}

expect [-1, 17, 18, 51, 52, 96].map(place_name)
  == ["North tunnel", "North of Alder", "Alder", "Birch", "South of Birch", "South tunnel"]

expect [-1, 17, 18, 52, 96].map(whereabouts)
  == ["in the north tunnel", "north of Alder", "at Alder", "south of Birch", "in the south tunnel"]
