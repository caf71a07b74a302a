// The time-and-distance diagram. Time runs across, and the line runs down from north to south.
import ../line { Station, line_length, switch_post }
import ../livery { color_of }
import ../run { Mark, Run }
import ../shift { Shift }
import ../story { describe_delay, describe_meeting }
import ../train { Train, ticks_per_minute }
import ../words { clock_time }

const half_hour = 30 * ticks_per_minute

// The ticks that the diagram covers.
pub data Period { from: Int, to: Int }

// Positions are percentages, so that the diagram fills any box without stretching its lettering.
fn Period.across(self, tick: Int) -> Text { percent(tick - @from, @to - @from) }

fn down(post: Int) -> Text { percent(post + 1, line_length + 1) }

fn percent(part: Int, whole: Int) -> Text { "{(100.0 * F64(part) / F64(whole)).to_fixed(2)}%" }

fn Period.has(self, tick: Int) -> Bool { @from <= tick <= @to }

fn points(marks: [Mark]) -> Text { marks.map(mark => "{mark.tick},{mark.post}").join(" ") }

// If a train is picked, everything that doesn't concern it fades. The marks need no tab stops where
// there's a table that says the same.
pub view Diagram(
  shift: Shift,
  period: Period,
  cursor: Int,
  picked: Train? = none,
  has_tab_stops: Bool = true,
) {
  tabindex = if has_tab_stops { some(0) } else { none }

  <div class="diagram" class.picking={picked is not none}>
    <svg class="plot" role="group" aria-label="Time-and-distance diagram">
      <Grid period={period}/>
      <line class="now" x1={period.across(cursor)} x2={period.across(cursor)} y2="100%"/>
      for run in shift.runs key run.train.number {
        <g class="trip" class.picked={run.train == picked} style.color={color_of(run.train)}>
          <Trip run={run} period={period}/>
        </g>
      }
      <DelayMarks shift={shift} period={period} picked={picked} tabindex={tabindex}/>
      <MeetingMarks shift={shift} period={period} picked={picked} tabindex={tabindex}/>
    </svg>
  </div>
}

view Grid(period: Period) {
  for station in Station.all {
    (north, south) = (switch_post(station.north_switch), switch_post(station.south_switch))
    <rect
      class="station"
      y={down(north)}
      width="100%"
      height={percent(south - north, line_length + 1)}
    />
    <text class="place" x="-8" y={down((north + south + 1) / 2)}>{station.title}</text>
  }
  for half in period.from.ceil_div(half_hour)..=period.to / half_hour {
    x = period.across(half * half_hour)
    <line class="rule" x1={x} x2={x} y2="100%"/>
    if half % 2 == 0 {
      <text class="hour" x={x} y="100%" dy="27">{clock_time(half * half_hour)}</text>
    }
  }
}

view Trip(run: Run, period: Period) {
  (start, finish) = run.plan()

  <svg
    viewBox="{period.from} -1 {period.to - period.from} {line_length + 1}"
    preserveAspectRatio="none"
  >
    <polyline class="plan" points={points([start, finish])}/>
    <polyline class="path" data-path={run.train.number} points={points(run.marks)}/>
  </svg>

  entry = run.marks.first() else start

  if period.has(entry.tick) {
    <text
      class="label"
      x={period.across(entry.tick)}
      y={down(entry.post)}
      dy={if entry.post < 0 { -7 } else { 15 }}
    >
      {run.train.number}
    </text>
  }
}

view DelayMarks(shift: Shift, period: Period, picked: Train?, tabindex: Int?) {
  for delay in shift.delays() key (delay.train.number, delay.began.tick) {
    if not period.has(delay.began.tick) { continue }
    <circle
      class="delay"
      class.picked={delay.train == picked}
      cx={period.across(delay.began.tick)}
      cy={down(delay.began.post)}
      r={min(2.5 + 0.7 * F64(delay.minutes()).sqrt(), 8.0)}
      role="img"
      tabindex={tabindex}
      aria-label={describe_delay(delay)}
      data-tip={describe_delay(delay)}
    />
  }
}

view MeetingMarks(shift: Shift, period: Period, picked: Train?, tabindex: Int?) {
  for index, meeting in shift.meetings.all key index {
    if not period.has(meeting.at.tick) { continue }
    <svg class="anchor" x={period.across(meeting.at.tick)} y={down(meeting.at.post)}>
      <path
        class="meeting"
        class.saw-by={meeting.kind() == :saw_by}
        class.picked={meeting.first == picked or meeting.second == picked}
        d={diamond}
        role="img"
        tabindex={tabindex}
        aria-label={describe_meeting(meeting)}
        data-tip={describe_meeting(meeting)}
      />
    </svg>
  }
}

const diamond = "M0 -6L6 0L0 6L-6 0Z"

pub view Legend() {
  <ul class="legend">
    <Key label="As run"><path class="path" d="M-8 6L8 -6"/></Key>
    <Key label="As planned"><path class="plan" d="M-8 6L8 -6"/></Key>
    <Key label="Meeting"><path class="meeting" d={diamond}/></Key>
    <Key label="Saw-by"><path class="meeting saw-by" d={diamond}/></Key>
    <Key label="A delay began"><circle class="delay" r="5"/></Key>
  </ul>
}

view Key(label: Str, children: view()) {
  <li><svg viewBox="-10 -10 20 20" width="20" aria-hidden="true">children()</svg>{label}</li>
}
