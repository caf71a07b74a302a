import ../geometry { map_height, map_width }
import ../railroad { Railroad }
import ./cab { Couplers, Tags }
import ./cars { Cars }
import ./levers { Levers }
import ./rails { Rails, Signs }
import ./scenery { Landscape, Tunnels }

// This is the test that phones.css lays an upright phone out by. Change them together.
const upright_phone = "(max-width: 640px) and (orientation: portrait)"

var is_upright_phone = Window.matches_media(upright_phone)

task follow_the_screen {
  loop {
    await Window.wait_for(["resize"])
    @is_upright_phone = Window.matches_media(upright_phone)
  }
}

pub view LineMap(
  railroad: Railroad,
  phase: F64 = 0.0,
  is_playable: Bool = false,
  may_turn: Bool = false,
) {
  // On a phone that's held upright, the map is turned on its side to keep it big enough to tap.
  is_turned = (is_playable or may_turn) and @is_upright_phone

  <div
    class="frame"
    class.turned={is_turned}
    inert={not is_playable}
    style.--map-length={map_width}
    style.--map-breadth={map_height}
  >
    <svg
      viewBox="{-map_width / 2.0} {-map_height / 2.0} {map_width} {map_height}"
      role="group"
      aria-label="Map of the line"
    >
      <Landscape is_turned={is_turned}/>
      <Rails interlocking={railroad.interlocking}/>
      <Signs is_turned={is_turned}/>
      <Cars railroad={railroad} phase={phase} is_turned={is_turned}/>
      <Tunnels is_turned={is_turned}/>
      <Couplers railroad={railroad}/>
      <Tags railroad={railroad} phase={phase} is_turned={is_turned}/>
      <Levers railroad={railroad}/>
    </svg>
  </div>
}
