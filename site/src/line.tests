test "each switch is a block of one post" {
  switch = each(0..switch_count)
  posts = List.filled_by(line_length, post => post)
  expect posts.filter(post => Cell { post }.block() == :switch(switch)) == [switch_post(switch)]
}

test "both tracks of a station hold six cars, between its switches" {
  station = each(Station.alder, Station.birch, Station.cedar)
  track = each(Track.main, Track.siding)
  posts = List.filled_by(line_length, post => post)
  inside = posts.filter(post => Cell { post, track }.block() == :station(station, track))
  expect inside == List.filled_by(siding_length, i => switch_post(station.north_switch) + 1 + i)
  expect inside.last() == switch_post(station.south_switch) - 1
  expect station_of(station.north_switch) == station and station_of(station.south_switch) == station
}

test "a tunnel belongs to the section outside it" {
  expect Cell { post: -9 }.block() == Cell { post: 0 }.block()
  expect Cell { post: line_length + 9 }.block() == Cell { post: line_length - 1 }.block()
}

test "the nearest station changes halfway between two" {
  expect [34, 35, 60, 61].map(nearest_station) == [:alder, :birch, :birch, :cedar]
}

test switches_between {
  17, 18 => 0
  18, 25 => 0
  17, 19 => 1
  45, 24 => 2
  -1, 96 => 6
}
