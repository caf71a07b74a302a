import ../desk
import ../orders { Order }

// A button on the map, which gives an order.
pub view Control(order: Order, label: Str, children: view(), ...g) {
  <g
    class="control"
    role="button"
    tabindex="0"
    aria-label={label}
    on.click={desk.give(order)}
    on.keydown.enter={desk.give(order)}
    on.keydown.space.prevent={desk.give(order)}
    ...
  >
    <circle class="halo" r="18"/>
    children()
    if desk.wanted == order { <circle id="marker" class="marker" r="22"/> }
  </g>
}
