// The track, with each switch as it lies and the routes that are locked.
import ../geometry { beside, track_path, upright }
import ../interlocking { Interlocking, Route }
import ../line { Station, Switch, Track, line_length, switch_count, switch_post }

// A switch's moving rails reach this many posts to each side of it.
const blade_reach = 0.9
const north_end = -1.0
const south_end = F64(line_length)

fn post_of(switch: Switch) -> F64 { F64(switch_post(switch)) }

pub view Rails(interlocking: Interlocking) {
  <Roadbed/>
  for switch in 0..switch_count {
    <Blades switch={switch} lie={interlocking.lies[switch]}/>
  }
  for route in interlocking.routes key route.switch {
    <path class="route" class.slow={route.is_slow} d={route_path(route)}/>
  }
}

view Roadbed() {
  live bed = track_path(north_end, south_end, :main)
    + Station.all
      .map(station => {
        track_path(
          post_of(station.north_switch) - 1.0,
          post_of(station.south_switch) + 1.0,
          :siding,
        )
      })
      .join("")

  <path class="ballast" d={@bed}/>
  <path class="ties" d={@bed}/>
  <Pair from={north_end} to={post_of(0) - blade_reach}/>
  for switch in 1..switch_count {
    <Pair from={post_of(switch - 1) + blade_reach} to={post_of(switch) - blade_reach}/>
  }
  <Pair from={post_of(switch_count - 1) + blade_reach} to={south_end}/>
  for station in Station.all {
    (north, south) = (post_of(station.north_switch), post_of(station.south_switch))
    <Pair from={north + blade_reach} to={south - blade_reach} track={:siding}/>
  }
}

// On a map that's turned, a station's sign sticks out from the track, so it has to be shorter.
pub view Signs(is_turned: Bool) {
  (width, offset) = if is_turned { (66.0, -48.0) } else { (112.0, -28.0) }

  for station in Station.all {
    spot = beside((post_of(station.north_switch) + post_of(station.south_switch)) / 2.0, offset)
    <g transform={upright(spot.x, spot.y, is_turned)}>
      <rect class="platform" x={-width / 2.0} y="-11" width={width} height="22" rx="3"/>
      <text class="name" class.tight={is_turned}>{station.title}</text>
    </g>
  }
}

view Pair(from: F64, to: F64, track: Track = :main) {
  <path
    class="rail"
    d={track_path(from, to, track, shift: -4.0) + track_path(from, to, track, shift: 4.0)}
  />
}

view Blades(switch: Switch, lie: Track) {
  (from, to) = (post_of(switch) - blade_reach, post_of(switch) + blade_reach)

  <path class="blades" d={track_path(from, to, lie)}/>
  <Pair from={from} to={to} track={lie}/>
}

// A route runs from its signal to the next one, or to the tunnel.
fn route_path(route: Route) -> Text {
  step = F64(route.direction.step)
  end = if Switch.of(route.switch + route.direction.step) is some(next) {
    post_of(next) - step / 2.0
  } else if route.direction == :north {
    north_end
  } else {
    south_end
  }

  track_path(post_of(route.switch) - step / 2.0, end, route.track)
}
