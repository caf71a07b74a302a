// The words in which the rules are claimed. They speak of posts, while the code decides by blocks,
// so that one slip can't change both. Keep it that way: nothing here may call the code's helpers.
import ./cut { Cut }
import ./interlocking { Route, Signal }
import ./line { Cell, Direction, Switch, Track, switch_post }

// Whether the post is between a station's switches, where there are two tracks.
pub spec fn is_double_track(post: Int) -> Bool {
  switch_post(0) < post < switch_post(1)
    or switch_post(2) < post < switch_post(3)
    or switch_post(4) < post < switch_post(5)
}

pub spec fn has_rails(cell: Cell) -> Bool { cell.track == :main or is_double_track(cell.post) }

// A car that goes from the cell to this neighboring post doesn't run through a switch that's set
// for the other track.
spec fn is_set_for(lies: [Track], cell: Cell, post: Int) -> Bool {
  every switch: Switch {
    if post == switch_post(switch) and is_double_track(cell.post) { lies.get(switch) == cell.track }
  }
}

// Whether the rails run straight from one cell to the other, as the switches lie.
pub spec fn are_joined(lies: [Track], north: Cell, south: Cell) -> Bool {
  south.post == north.post + 1
    and is_set_for(lies, north, south.post)
    and is_set_for(lies, south, north.post)
    and (if is_double_track(north.post) and is_double_track(south.post) {
      north.track == south.track
    })
}

pub spec fn is_on_the_rails(lies: [Track], cut: Cut) -> Bool {
  (every cell in cut.cells { has_rails(cell) })
    and every i in 1..cut.cells.size { are_joined(lies, cut.cells[i - 1], cut.cells[i]) }
}

// Whether the post is past this switch, and short of the next one.
pub spec fn is_beyond(switch: Switch, direction: Direction, post: Int) -> Bool {
  match direction {
    :north => post < switch_post(switch) and (switch == 0 or post > switch_post(switch - 1))
    :south => post > switch_post(switch) and (switch == 5 or post < switch_post(switch + 1))
  }
}

pub spec fn runs_over(route: Route, cell: Cell) -> Bool {
  cell.post == switch_post(route.switch)
    or (is_beyond(route.switch, route.direction, cell.post)
      and (cell.track == route.track or not is_double_track(cell.post)))
}

// The signal stands just short of the route's switch, beside the track that leads onto it.
pub spec fn guards(signal: Signal, route: Route) -> Bool {
  post = switch_post(route.switch) + (if route.direction == :north { 1 } else { -1 })
  signal.switch == route.switch
    and signal.direction == route.direction
    and signal.track == (if is_double_track(post) { route.track } else { :main })
}

pub spec fn is_on_switch(cut: Cut, switch: Switch) -> Bool {
  any cell in cut.cells { cell.post == switch_post(switch) }
}

pub spec fn is_on_route(cut: Cut, route: Route) -> Bool {
  any cell in cut.cells { runs_over(route, cell) }
}

pub spec fn has_car_on(cuts: [Cut], switch: Switch) -> Bool {
  any cut in cuts { is_on_switch(cut, switch) }
}
