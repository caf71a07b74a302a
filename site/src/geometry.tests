fn distance(a: Spot, b: Spot) -> F64 { (a.x - b.x).hypot(a.y - b.y) }

test "the line has no gaps, and stays on the map" {
  post = F64(each(0..line_length))
  spot = beside(post, 0.0)
  expect 37.5 < distance(spot, beside(post + 1.0, 0.0)) < 38.01
  expect spot.x.abs() < map_width / 2.0 and spot.y.abs() < map_height / 2.0
}

test "cars on a station's two tracks don't touch" {
  post = F64(switch_post(each(0, 2, 4)) + each(1..=6))
  expect distance(car_spot(post, :main), car_spot(post, :siding)) > 30.0
}

expect beside(-0.5, 0.0).transform() == "translate(-569.8 -200.0) rotate(0.0)"

test "a car that waits just outside a switch doesn't twitch when it's thrown" {
  post = F64(each(17, 26, 43, 52, 69, 78))
  expect distance(car_spot(post, :main), car_spot(post, :siding)) < 0.01
}

test "on a map that's turned, a car's number undoes both the map's turn and its own" {
  expect [0.0, 45.0, 180.0].map(angle => Spot { x: 0.0, y: 0.0, angle }.text_transform(true))
    == ["rotate(-90.0)", "rotate(-135.0)", "rotate(-270.0)"]
}
