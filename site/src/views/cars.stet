// The rolling stock, seen from above.
import ../cut { Cut }
import ../desk
import ../geometry { Spot, car_spot }
import ../line { Cell, Track, line_length, switch_count, switch_post }
import ../livery { color_of }
import ../railroad { Railroad }
import ../train { Car, Train }

// A click on a moving car stops the train that's moving it.
data Placed { car: Car, spot: Spot, to_halt: Train? }

pub view Cars(railroad: Railroad, phase: F64, is_turned: Bool) {
  <g aria-hidden="true">
    for placed in railroad.cuts.flat_map(cut => place(railroad, cut, phase)) key placed.car.id() {
      <DrawnCar placed={placed} is_turned={is_turned}/>
    }
  </g>
}

// A moving car rolls out from under the pointer, so it's where a press begins that counts. A mouse
// stops the train at once. A finger does as it lifts, since until then it may be about to scroll.
view DrawnCar(placed: Placed, is_turned: Bool) {
  // The train that was moving this car as the press began.
  var caught: Train? = none

  <g
    class="car"
    role="presentation"
    transform={placed.spot.transform()}
    on.pointerdown={
      @caught = if event.button == 0 { placed.to_halt } else { none }
      if not event.touch { halt(@caught) }
    }
    on.pointerup={if event.touch { halt(@caught) }}
    on.pointercancel={@caught = none}
    // The browser would go on to click whatever has come under the finger, which may be a coupler.
    on.touchend={if @caught.take() is not none { event.prevent_default() }}
    // This is for a train that set off while it was pressed.
    on.click={if @caught.take() is none { halt(placed.to_halt) }}
  >
    <Body car={placed.car} text_transform={placed.spot.text_transform(is_turned)}/>
  </g>
}

fn halt(train: Train?) { desk.give(:halt(train else return)) }

fn place(railroad: Railroad, cut: Cut, phase: F64) -> List<Placed> {
  to_halt = if cut.is_rolling() { cut.driver() } else { none }
  var placed = List<Placed>()
  for index, car in cut.cars {
    post = F64(cut.cell_of(index).post) + travel(cut, phase)
    if -1.2 < post < F64(line_length) + 0.2 {
      spot = car_spot(post, track_under(railroad, cut.cell_of(index)))
      placed.push(Placed { car, spot, to_halt })
    }
  }

  placed
}

// How many posts south the cut has come in its current stride.
pub fn travel(cut: Cut, phase: F64) -> F64 {
  stride = cut.stride else return 0.0
  F64(stride.direction.step) * (F64(stride.ticks_done) + phase) / F64(stride.pace)
}

// The drawn rails start to curve just outside a switch, so a car there follows the way that it
// lies.
pub fn track_under(railroad: Railroad, cell: Cell) -> Track {
  if cell.block() is :station(_, track) { return track }
  for switch in 0..switch_count {
    if (cell.post - switch_post(switch)).abs() <= 1 { return railroad.interlocking.lies[switch] }
  }

  :main
}

view Body(car: Car, text_transform: Str) {
  <g fill={color_of(car.train)} transform="scale({car.train.direction.step} 1)">
    <rect class="reach" x="-21" y="-10.5" width="42" height="21"/>
    <path class="drawbar" d="M-19 0H19"/>
    if car.is_engine() {
      <path class="beam" d="M16 -3L44 -11V11L16 3Z"/>
      <path class="hull" d="M-16 -10.5H7Q17 -10 17 0Q17 10 7 10.5H-16Z"/>
      <rect class="cab" x="-13.5" y="-8" width="22" height="16" rx="3"/>
      <circle class="headlight" cx="13.5" r="2.2"/>
    } else if car.train.kind == :passenger {
      <rect class="hull" x="-16.5" y="-9.5" width="33" height="19" rx="6"/>
      <path class="windows" d="M-12 -7H13M-12 7H13"/>
    } else {
      <rect class="hull" x="-15.5" y="-9.5" width="31" height="19" rx="1.5"/>
      <path class="ribs" d="M-12 -8V8M-8.5 -8V8M8.5 -8V8M12 -8V8"/>
    }
  </g>

  number_x = if car.is_engine() { -2.5 * F64(car.train.direction.step) } else { 0.0 }

  <g transform="translate({number_x})">
    <text transform={text_transform} class.engine={car.is_engine()}>
      {if car.is_engine() { car.train.number } else { car.place }}
    </text>
  </g>
}
