// The diagram's contents again, as tables.
import fields { Fields }
import extra/data_table { Column, Width }
import widgets/tabs
import ../desk
import ../run { Progress }
import ../shift { Shift }
import ../story { place_name, reason_for }
import ../words { clock_time }

table Sheet | title: Str {
  delays    | "Delays"
  meetings  | "Meetings"
  trains    | "Trains"
}

pub view Ledger(shift: Shift) {
  var sheet = Sheet.delays

  <div>
    <tabs.Tabs
      id="ledger"
      aria-label="Records"
      items={Sheet.all}
      selected={@sheet}
      on.select={@sheet = value}
    >
      view label(tab) { {tab.title} }
    </tabs.Tabs>
    <tabs.Panel id="ledger">
      match @sheet {
        :delays => <DelayTable shift={shift}/>
        :meetings => <MeetingTable shift={shift}/>
        :trains => <TrainTable shift={shift}/>
      }
    </tabs.Panel>
  </div>
}

// A plain column would cut its words short where they don't fit.
fn wrapping(field: Str, label: Str, width: Width? = none, numeric: Bool = false) -> Column {
  data_table.column(field, label, width: width, numeric: numeric, cell_class: "wrap")
}

data DelayRow {
  tick: Int,
  began: Text,
  train: Text,
  place: Text,
  reason: Text,
  minutes: Int,
  retry: Int,
}

DelayRow is Fields

view DelayTable(shift: Shift) {
  live rows = shift.delays().map(delay => DelayRow {
    tick: delay.began.tick,
    began: clock_time(delay.began.tick),
    train: delay.train.title(),
    place: place_name(delay.began.post),
    reason: reason_for(delay),
    minutes: delay.minutes(),
    retry: delay.minute_to_retry(),
  })

  live columns = [
    wrapping("train", "Train", width: 108),
    wrapping("began", "Began", width: 98),
    wrapping("place", "Where"),
    wrapping("reason", "Why", width: 188),
    wrapping("minutes", "Minutes", width: 106, numeric: true),
    data_table.actions_column("Try again", width: 92),
  ].filter(it => not it.is_actions or desk.may_go_back)
  live table = data_table.table(@rows, row => "{row.train} {row.tick}", @columns, is_paged: false)

  <data_table.Table
    table={@table}
    label="Delays"
    empty="No train was held up for as much as a minute."
  >
    view cell(row, field) {
      if field == "actions" {
        <button class="small" on.click={desk.work_from(row.retry)}>"Go back"</button>
      } else {
        {@table.cell_text(row, field)}
      }
    }
  </data_table.Table>
}

data MeetingRow { time: Text, station: Text, kind: Text, trains: Text }
MeetingRow is Fields

view MeetingTable(shift: Shift) {
  live rows = shift.meetings.all.map(meeting => MeetingRow {
    time: clock_time(meeting.at.tick),
    station: meeting.station.title,
    kind: meeting.kind().title,
    trains: "{meeting.first.title()} and {meeting.second.title()}",
  })

  live columns = [
    wrapping("trains", "Between", width: 260),
    wrapping("time", "Time"),
    wrapping("station", "Where"),
    wrapping("kind", "Kind"),
  ]
  live table =
    data_table.table(@rows, row => "{row.trains} {row.station}", @columns, is_paged: false)

  <data_table.Table table={@table} label="Meetings" empty="No two trains got past each other."/>
}

data TrainRow { train: Text, outcome: Text, minutes_late: Int, points: Int }
TrainRow is Fields

table outcome(progress: Progress) -> Str {
  :expected     => "Not yet due"
  :held_outside => "Left in the tunnel"
  :on_line      => "Left on the line"
  :delivered    => "Delivered"
  :written_off  => "Written off"
}

view TrainTable(shift: Shift) {
  live rows = shift.runs.map(run => TrainRow {
    train: run.train.title(),
    outcome: outcome(run.progress),
    minutes_late: run.minutes_late(),
    points: run.points(),
  })

  live columns = [
    wrapping("train", "Train"),
    wrapping("outcome", "Outcome"),
    wrapping("minutes_late", "Minutes late", numeric: true),
    wrapping("points", "Points", numeric: true),
  ]
  live table = data_table.table(@rows, row => row.train, @columns, is_paged: false)

  <data_table.Table table={@table} label="Trains"/>
}
