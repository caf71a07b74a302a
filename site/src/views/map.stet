import ../desk
import ../geometry { map_height, map_width }
import ./cab { Couplers, Tags }
import ./cars { Cars }
import ./levers { Levers }
import ./rails { Rails }
import ./scenery { Landscape, Tunnels }

pub view LineMap() {
  <div class="frame">
    <svg
      viewBox="{-map_width / 2.0} {-map_height / 2.0} {map_width} {map_height}"
      role="group"
      aria-label="Map of the line"
    >
      <Landscape/>
      <Rails interlocking={desk.shift.railroad.interlocking}/>
      <Cars railroad={desk.shift.railroad} phase={desk.phase}/>
      <Tunnels/>
      <Couplers railroad={desk.shift.railroad}/>
      <Tags railroad={desk.shift.railroad} phase={desk.phase}/>
      <Levers railroad={desk.shift.railroad}/>
    </svg>
  </div>
}
