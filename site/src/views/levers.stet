// The signals and switch levers that stand beside the track.
import ../crew
import ../geometry { beside, siding_offset }
import ../interlocking { Aspect, Signal, signals_at }
import ../line { Switch, Track, station_of, switch_count, switch_post }
import ../railroad { Railroad }
import ../words
import ./control { Control }

pub view Levers(railroad: Railroad) {
  obstacles = railroad.cuts.filter_map(cut => crew.waiting_for(railroad, cut))

  for switch in 0..switch_count {
    <Lever
      switch={switch}
      lie={railroad.interlocking.lies[switch]}
      is_held={
        railroad.is_occupied(:switch(switch)) or railroad.interlocking.is_locked(:switch(switch))
      }
    />
    for index, signal in signals_at(switch) key index {
      <Lamp
        signal={signal}
        aspect={railroad.interlocking.aspect(signal)}
        is_awaited={obstacles.has(:signal(signal))}
      />
    }
  }
}

// The lever's face is a little picture of its switch.
view Lever(switch: Switch, lie: Track, is_held: Bool) {
  faces_south = switch == station_of(switch).north_switch

  <Control
    order={:throw(switch)}
    label={words.switch_name(switch)}
    transform={beside(F64(switch_post(switch)), -29.0).transform()}
    data-tip="Switch, set for the {lie.name}{if is_held { " and locked" } else { "" }}"
  >
    <g class="lever" class.held={is_held} transform="scale({if faces_south { 1 } else { -1 }} 1)">
      <circle r="13.5"/>
      <path class="legs" d="M-8 3H8M-2 3L6 -5"/>
      <path class="blade" d={if lie == :main { "M-8 3H8" } else { "M-8 3H-2L6 -5" }}/>
    </g>
  </Control>
}

// The plate points the way that the signal's trains go. The lamp has a semaphore arm across it, so
// that it can be read without its color.
view Lamp(signal: Signal, aspect: Aspect, is_awaited: Bool) {
  step = signal.direction.step
  post = F64(switch_post(signal.switch)) - 1.05 * F64(step)

  <Control
    order={:signal(signal)}
    label={words.signal_name(signal)}
    transform={
      beside(post, if signal.track == :main { -29.0 } else { siding_offset + 28.0 }).transform()
    }
    data-tip="Signal for {signal.direction.bound} trains: {aspect.name}"
  >
    <g class="signal {aspect.name}" transform="scale({step} 1)">
      if is_awaited { <circle class="awaited" cx="1" r="21"/> }
      <path class="plate" d="M-11 -10H7L18 0L7 10H-11Z"/>
      <circle class="lamp" r="8.5"/>
      <path class="arm" d="M-5 0H5"/>
    </g>
  </Control>
}
