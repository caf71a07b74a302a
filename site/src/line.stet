// The shape of the railroad: one track from a tunnel in the north to a tunnel in the south, with
// three stations where a siding runs beside it.
//
// Distance is counted in posts, one car apart, from 0 in the north. The track goes on into both
// tunnels, so a post may be negative or past the end.

import json { Json }

pub const line_length = 96
pub const siding_length = 6
pub const switch_count = 6

pub table Direction | step: Int | bound: Str {
  north             | -1        | "northbound"
  south             | 1         | "southbound"
}

Direction is Json

pub fn Direction.opposite(self) -> Direction {
  if self == :north { :south } else { :north }
}

pub type Track = main | siding
Track is Json

pub fn Track.other(self) -> Track {
  if self == :main { :siding } else { :main }
}

// Switches are numbered from the north.
pub type Switch = Int where 0 <= it < switch_count

pub table Station | title: Str | north_switch: Switch | south_switch: Switch {
  alder           | "Alder"    | 0                    | 1
  birch           | "Birch"    | 2                    | 3
  cedar           | "Cedar"    | 4                    | 5
}

// The switch by which a train that's going this way leaves the station.
pub fn Station.exit(self, direction: Direction) -> Switch {
  if direction == :north { @north_switch } else { @south_switch }
}

// Whether the post is in the station, or on one of its switches.
pub fn Station.spans(self, post: Int) -> Bool {
  switch_post(@north_switch) <= post <= switch_post(@south_switch)
}

pub fn nearest_station(post: Int) -> Station {
  if post < 35 { :alder } else if post < 61 { :birch } else { :cedar }
}

pub table station_of(switch: Switch) -> Station {
  0..=1 => :alder
  2..=3 => :birch
  else  => :cedar
}

pub table switch_post(switch: Switch) -> Int {
  0    => 18
  1    => 25
  2    => 44
  3    => 51
  4    => 70
  else => 77
}

// How many switches are between the two posts, and not at either.
pub fn switches_between(one: Int, other: Int) -> Int {
  var count = 0
  for switch in 0..switch_count {
    if min(one, other) < switch_post(switch) < max(one, other) { count += 1 }
  }

  count
}

// The room that one car takes up. Outside the stations, the track is always the main.
pub data Cell { post: Int, track: Track = :main }

// A piece of track that signals protect as a whole. The sections are the stretches of single line.
pub type Block = section(Int) | switch(Switch) | station(Station, Track)

pub fn Cell.block(self) -> Block {
  if @post < 18 { return :section(0) }
  match @post {
    18 => :switch(0)
    19..=24 => :station(:alder, @track)
    25 => :switch(1)
    26..=43 => :section(1)
    44 => :switch(2)
    45..=50 => :station(:birch, @track)
    51 => :switch(3)
    52..=69 => :section(2)
    70 => :switch(4)
    71..=76 => :station(:cedar, @track)
    77 => :switch(5)
    else => :section(3)
  }
}

pub fn is_in_tunnel(post: Int) -> Bool { not (0 <= post < line_length) }

// Whether the cell is in the tunnel at this end of the line.
pub fn Cell.is_past_end(self, end: Direction) -> Bool {
  if end == :north { @post < 0 } else { @post >= line_length }
}

// The first post inside the tunnel at this end of the line.
pub fn tunnel_post(end: Direction) -> Int {
  if end == :north { -1 } else { line_length }
}

pub fn last_station(end: Direction) -> Station {
  if end == :north { :alder } else { :cedar }
}
