import ../geometry { map_height, map_width }
import ../interlocking { Interlocking }
import ./rails { Rails }

pub view LineMap() {
  <div class="frame">
    <svg
      viewBox="{-map_width / 2.0} {-map_height / 2.0} {map_width} {map_height}"
      role="group"
      aria-label="Map of the line"
    >
      <Rails interlocking={Interlocking()}/>
    </svg>
  </div>
}
