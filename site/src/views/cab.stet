// What can be clicked on a train itself: its couplers, and a tag with its engine's controls.
import ../cut { Cut }
import ../geometry { beside, car_spot, depth_in_station, ease, siding_offset }
import ../line { Direction, is_in_tunnel }
import ../livery { color_of }
import ../railroad { Railroad }
import ../train { Train }
import ../words
import ./cars { track_under, travel }
import ./control { Control }

pub view Couplers(railroad: Railroad) {
  for cut in railroad.cuts key cut.cars[0].id() {
    if cut.is_rolling() or cut.is_leaving { continue }
    for index in 1..cut.cars.size {
      cell = cut.cells[index]
      if is_in_tunnel(cell.post - 1) or is_in_tunnel(cell.post) { continue }
      (north, south) = (cut.cars[index - 1], cut.cars[index])
      <Control
        order={:uncouple(south)}
        label="Uncouple {words.car_name(north)} from {words.car_name(south)}"
        transform={car_spot(F64(cell.post) - 0.5, track_under(railroad, cell)).transform()}
        data-tip="Uncouple here"
      >
        <g class="coupler">
          <circle class="reach" r="18"/>
          <path d="M0 -15V15"/>
          <circle class="pin" r="3"/>
        </g>
      </Control>
    }
  }
}

// A train that's running at full speed needs no tag, which keeps the map quiet.
pub view Tags(railroad: Railroad, phase: F64, is_turned: Bool) {
  for cut in railroad.cuts key cut.cars[0].id() {
    if cut.is_leaving or cut.is_at_speed() { continue }
    train = cut.driver() else continue
    post = F64(cut.cell_of(0).post) + F64(cut.cars.size - 1) / 2.0 + travel(cut, phase)
    spot = beside(post, tag_offset(cut, post, is_turned))
    <g transform={spot.transform()}><Tag train={train} heading={cut.heading}/></g>
  }
}

// Near a station, the tag stands further off to be clear of the signals, and of the sign.
fn tag_offset(cut: Cut, post: F64, is_turned: Bool) -> F64 {
  depth = depth_in_station(post)
  if cut.cell_of(cut.cars.size / 2).track == :siding {
    siding_offset + 59.0 - 29.0 * ease(depth, 2.9, 3.4)
  } else {
    past_sign = if is_turned { 32.0 * ease(depth, 1.0, 1.8) } else { 0.0 }
    -32.0 - 32.0 * ease(depth, -4.5, -3.0) - past_sign
  }
}

view Tag(train: Train, heading: Direction?) {
  <rect class="tag" x="-52" y="-14" width="104" height="28" rx="14" fill={color_of(train)}/>
  for direction in Direction.all {
    label = "{if direction == train.direction { "Drive" } else { "Reverse" }} engine {train.number}"
    <Control
      order={:drive(train, direction)}
      label={label}
      data-tip={label}
      transform="scale({direction.step} 1) translate(35)"
    >
      <path class="glyph" class.chosen={heading == direction} d="M-6 -7.5L7 0L-6 7.5Z"/>
    </Control>
  }
  <Control order={:halt(train)} label="Stop engine {train.number}">
    <path class="glyph" class.chosen={heading is none} d="M-6 -6H6V6H-6Z"/>
  </Control>
}
