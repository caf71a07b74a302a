import ../geometry { map_height, map_width }
import ../railroad { Railroad }
import ./cab { Couplers, Tags }
import ./cars { Cars }
import ./levers { Levers }
import ./rails { Rails }
import ./scenery { Landscape, Tunnels }

pub view LineMap(railroad: Railroad, phase: F64 = 0.0, is_playable: Bool = false) {
  <div class="frame" class.playable={is_playable} inert={not is_playable}>
    <svg
      viewBox="{-map_width / 2.0} {-map_height / 2.0} {map_width} {map_height}"
      role="group"
      aria-label="Map of the line"
    >
      <Landscape/>
      <Rails interlocking={railroad.interlocking}/>
      <Cars railroad={railroad} phase={phase}/>
      <Tunnels/>
      <Couplers railroad={railroad}/>
      <Tags railroad={railroad} phase={phase}/>
      <Levers railroad={railroad}/>
    </svg>
  </div>
}
