// The country that the line runs through. None of it affects the trains.
import math { tau }
import random
import ../geometry { Spot, beside, depth_in_station, map_height, map_width, path_through, upright }
import ../line { line_length }

// A rounded patch of land. `twist` picks how its outline wobbles.
data Patch { x: F64, y: F64, width: F64, height: F64, twist: F64 }

const hills = [
  Patch { x: -250.0, y: -335.0, width: 300.0, height: 100.0, twist: 1.0 },
  Patch { x: 690.0, y: -260.0, width: 160.0, height: 150.0, twist: 2.0 },
  Patch { x: 380.0, y: -90.0, width: 135.0, height: 50.0, twist: 4.0 },
  Patch { x: 440.0, y: 100.0, width: 260.0, height: 62.0, twist: 0.3 },
  Patch { x: -690.0, y: 270.0, width: 170.0, height: 130.0, twist: 5.0 },
  Patch { x: 250.0, y: 340.0, width: 290.0, height: 100.0, twist: 3.0 },
]

const lake = Patch { x: -410.0, y: -102.0, width: 175.0, height: 46.0, twist: 2.4 }

// Each tunnel's hill is drawn as if at the north end, with its portal at the origin.
const tunnel_hill = Patch { x: -135.0, y: 0.0, width: 130.0, height: 105.0, twist: 0.0 }

fn Patch.outline(self, scale: F64) -> Text {
  path_through(List.filled_by(72, i => {
    angle = tau * F64(i) / 72.0
    wobble = 0.11 * (3.0 * angle + @twist).sin() + 0.05 * (5.0 * angle + 3.0 * @twist * scale).sin()
    reach = scale * (1.0 + wobble)
    Spot { x: @x + @width * reach * angle.cos(), y: @y + @height * reach * angle.sin() }
  })) + "Z"
}

// This is 0 at the patch's center, and about 1 at its edge.
fn Patch.remoteness(self, spot: Spot) -> F64 {
  ((spot.x - @x) / @width).hypot((spot.y - @y) / @height)
}

fn is_near_track(spot: Spot) -> Bool {
  for post in 0..line_length {
    rail = beside(F64(post), 0.0)
    clearance = if depth_in_station(F64(post)) > -1.0 { 92.0 } else { 40.0 }
    if (rail.x - spot.x).hypot(rail.y - spot.y) < clearance { return true }
  }

  false
}

// Trees grow thickly at the foot of each hill, and here and there elsewhere.
fn plant_trees() -> List<Spot> {
  var rng = random.new(4), trees = List<Spot>()
  for _ in 0..1500 {
    spot = Spot { x: (rng.float() - 0.5) * map_width * 1.4, y: (rng.float() - 0.5) * map_height }
    is_wooded = hills.any(hill => 0.6 < hill.remoteness(spot) < 1.1) or rng.chance(0.12)
    if is_wooded and lake.remoteness(spot) > 1.35 and not is_near_track(spot) { trees.push(spot) }
  }

  trees
}

fn tree_at(spot: Spot, is_turned: Bool) -> Text {
  outline = if is_turned {
    "m-9 0l7 -4v2l7 -4v12l-7 -4v2Z"
  } else {
    "m0 -9l4 7h-2l4 7h-12l4 -7h-2Z"
  }

  "M{spot.x.to_fixed(0)} {spot.y.to_fixed(0)}{outline}"
}

pub view Landscape(is_turned: Bool) {
  live forest = plant_trees().map(spot => tree_at(spot, is_turned)).join("")

  <g aria-hidden="true">
    for index, hill in hills key index { <Contours hill={hill}/> }
    <path class="shore" d={lake.outline(1.0)}/>
    <path class="water" d={lake.outline(0.72)}/>
    <text class="lake" y="5" transform={upright(lake.x, lake.y, is_turned)}>"Lake Tardy"</text>
    <path class="trees" d={@forest}/>
  </g>
}

view Contours(hill: Patch) {
  for level in 0..5 {
    <path class="contour" d={hill.outline(1.0 - 0.19 * F64(level))}/>
  }
}

// These go over the trains, which vanish beneath them.
pub view Tunnels(is_turned: Bool) {
  portal = beside(-0.5, 0.0)

  for turn in [0, 180] {
    <g transform="rotate({turn}) {portal.transform()}">
      <path class="ground" d={tunnel_hill.outline(1.0)}/>
      <Contours hill={tunnel_hill}/>
      <path class="portal" d="M10 -29L0 -16V16L10 29L2 33L-13 19V-19L2 -33Z"/>
    </g>
  }
  <text class="compass" transform={upright(portal.x + 22.0, portal.y - 28.0, is_turned)}>
    if is_turned { <tspan dy="8">"↑ North"</tspan> } else { "← North" }
  </text>
  <text
    class="compass"
    transform={upright(-portal.x - 22.0, -portal.y - 28.0, is_turned)}
    text-anchor={if is_turned { "start" } else { "end" }}
  >
    if is_turned { "↓ South" } else { "South →" }
  </text>
}
