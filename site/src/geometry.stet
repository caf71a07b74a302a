// Where the line lies on the map. It's folded into three rows, joined by two horseshoe curves, so
// that all of it fits on a screen with cars that are big enough to click between.
import math { pi }
import ./line { Track, line_length, nearest_station, switch_post }

// The map's origin is at its center, which is also the middle of the line.
pub const map_width = 1290.0
pub const map_height = 620.0
pub const post_spacing = 38.0
pub const siding_offset = 34.0
const curve_radius = 100.0
const curve_start = 470.0

// `angle` is the way that a southbound train faces here, in degrees clockwise from the right.
pub data Spot { x: F64, y: F64, angle: F64 = 0.0 }

pub fn Spot.transform(self) -> Text {
  "translate({@x.to_fixed(1)} {@y.to_fixed(1)}) rotate({@angle.to_fixed(1)})"
}

// Text that follows the track is turned over where it would be upside down. On a map that's
// turned, the track runs up and down, so the text stands upright instead.
pub fn Spot.text_transform(self, is_turned: Bool) -> Text {
  if is_turned { return "rotate({(-90.0 - @angle).to_fixed(1)})" }
  if (@angle * pi / 180.0).cos() < 0.0 { "rotate(180)" } else { "rotate(0)" }
}

// The transform that stands something upright here, even if the map is turned a quarter clockwise.
pub fn upright(x: F64, y: F64, is_turned: Bool) -> Text {
  Spot { x, y, angle: if is_turned { -90.0 } else { 0.0 } }.transform()
}

// The spot that's `offset` to the left of a southbound train on the main.
pub fn beside(post: F64, offset: F64) -> Spot {
  along = (post - F64(line_length - 1) / 2.0) * post_spacing
  (x, y, angle) = southern_half(along.abs())

  // The northern half is the southern one, turned about the center.
  side = if along < 0.0 { -1.0 } else { 1.0 }
  Spot {
    x: side * x + offset * angle.sin(),
    y: side * y - offset * angle.cos(),
    angle: angle * 180.0 / pi,
  }
}

fn southern_half(along: F64) -> (F64, F64, F64) {
  if along < curve_start { return (-along, 0.0, pi) }
  turned = min((along - curve_start) / curve_radius, pi)
  beyond = along - curve_start - turned * curve_radius
  x = beyond - curve_start - curve_radius * turned.sin()
  (x, curve_radius * (1.0 - turned.cos()), pi - turned)
}

// Goes smoothly from 0 at `from` to 1 at `to`.
pub fn ease(value: F64, from: F64, to: F64) -> F64 {
  part = ((value - from) / (to - from)).clamp(0.0, 1.0)
  part * part * (3.0 - 2.0 * part)
}

// How many posts this is inside the nearest station's switches. Outside them, it's negative.
pub fn depth_in_station(post: F64) -> F64 {
  station = nearest_station(post.to_int_clamped(0, line_length))
  min(post - F64(switch_post(station.north_switch)), F64(switch_post(station.south_switch)) - post)
}

pub fn offset_of(track: Track, post: F64) -> F64 {
  if track == :main { 0.0 } else { siding_offset * ease(depth_in_station(post), -0.65, 0.95) }
}

// A car's two bogies follow the rails, and its body cuts the corner between them.
pub fn car_spot(post: F64, track: Track) -> Spot {
  north = beside(post - 0.35, offset_of(track, post - 0.35))
  south = beside(post + 0.35, offset_of(track, post + 0.35))
  Spot {
    x: (north.x + south.x) / 2.0,
    y: (north.y + south.y) / 2.0,
    angle: (south.y - north.y).atan2(south.x - north.x) * 180.0 / pi,
  }
}

pub fn path_through(spots: [Spot]) -> Text {
  "M" + spots.map(spot => "{spot.x.to_fixed(1)} {spot.y.to_fixed(1)}").join("L")
}

// An SVG path along the track, or `shift` to the left of it.
pub fn track_path(from: F64, to: F64, track: Track, shift: F64 = 0.0) -> Text {
  pieces = ((to - from).abs() * 5.0).to_int_clamped(1, 1000)
  path_through(List.filled_by(pieces + 1, i => {
    post = from + (to - from) * F64(i) / F64(pieces)
    beside(post, offset_of(track, post) + shift)
  }))
}
