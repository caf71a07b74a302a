// The report at the end of a shift, and how its tables fit the window.
import random
import test_tabs { css, open_blank_tab, role, wait }
import ../timetable { Duty }
import ./playing {
  arrange_a_meeting, busy_7, clear_through, end_shift, go_on_with, into_alder, meet_at_cedar,
  quiet_1, rows, run_to, start_paused, start_running, with_half_of_11_at_the_tunnel,
  worked_carelessly,
}

with test_tabs

test "the report adds up the shift, and says where each delay began" {
  set_time_limit(120s)
  tab = start_running(quiet_1)
  meet_at_cedar(tab)
  tab.click("Cedar south switch")
  tab.click("Cedar southbound siding exit signal")
  wait(14.5s)
  end_shift(tab)
  expect tab.texts(css(".stats dd")) == ["94 of 600", "1 of 6", "22 min", "1"]
  expect tab.count(css(".plot .delay")) == 2 and tab.count(css(".plot .meeting")) == 1
  expect rows(tab, "Delays") == [
    "Freight 42 | 06:23 | Cedar | Signal left at stop | 16 | Go back",
    "Passenger 11 | 06:24 | Cedar | Signal left at stop | 6 | Go back",
  ]
  expect rows(tab, "Meetings") == ["Passenger 11 and Freight 42 | 06:23 | Cedar | Meet"]
  expect rows(tab, "Trains")[..3] == [
    "Passenger 11 | Delivered | 6 | 94",
    "Freight 42 | Left on the line | 16 | 0",
    "Freight 44 | Not yet due | 0 | 0",
  ]

  // By the end only the freight is left. Early on, there was only the passenger train.
  expect tab.texts(css(".car")) == ["42", "1", "2", "3", "4", "5"]
  tab.type("Replay", "5")
  expect tab.is_visible("The line at 06:05") and tab.texts(css(".car")) == ["3", "2", "1", "11"]
  tab.hover(css(".plot .meeting"))
  wait(1s)
  expect tab.is_visible("06:23, Cedar: Meet of Passenger 11 and Freight 42.")
  tab.click("Pick out Freight 42")
  expect tab.count(css(".picking .picked [data-path='42']")) == 1 and tab.count(css(".picked")) == 3
}

test "the report of a full shift marks every meeting and delay, from first to last" {
  set_time_limit(300s)
  tab = start_running(quiet_1)
  tab.click("Alder north switch")
  tab.click(into_alder)
  tab.click("4×")
  wait(4s)

  // Passenger 11 stays in Alder's siding, while Freight 42 and then Freight 44 go by.
  tab.click("Alder north switch")
  for _ in 0..2 {
    clear_through(tab, "northbound", ["Cedar", "Birch", "Alder"])
    wait(20s)
  }

  // Passenger 16 stops at Cedar at tick 1604. It's now about 1619.
  wait(16.75s)
  expect tab.count(css(".delay[data-tip*='Passenger 16 lost 1 min.']")) == 1
  wait(2m)
  meetings = [
    "06:47, Alder: Meet of Passenger 11 and Freight 42.",
    "07:43, Alder: Meet of Passenger 11 and Freight 44.",
  ]

  // At 5 ticks a post, 42 is within 27 posts of 11 from tick 335 to 495, and 44 from 895 to 1080.
  delays = [
    "06:08, Alder: Passenger 11 lost 25 min. Signal left at stop.",
    "06:33, Alder: Passenger 11 lost 16 min. Waited for Freight 42.",
    "06:49, Alder: Passenger 11 lost 40 min. Signal left at stop.",
    "07:10, North tunnel: Freight 43 lost 32 min. Kept off the line.",
    "07:29, Alder: Passenger 11 lost 18 min. Waited for Freight 44.",
    "07:42, North tunnel: Freight 43 lost 18 min. Waited for Freight 44.",
    "07:48, Alder: Passenger 11 lost 372 min. Signal left at stop.",
    "08:09, North of Alder: Freight 43 lost 350 min. Signal left at stop.",
    "08:18, North tunnel: Passenger 15 lost 342 min. Waited for Freight 43.",
    "08:40, South of Cedar: Passenger 16 lost 319 min. Signal left at stop.",
  ]
  expect tab.texts(css(".stats dd")) == ["200 of 600", "2 of 6", "1533 min", "2"]
  expect tab.count(css(".plot .meeting")) == 2 and tab.count(css(".plot .delay")) == 10
  for tip in meetings[..] + delays { expect tab.count(css(".plot [data-tip='{tip}']")) == 1 }
  expect rows(tab, "Meetings").size == 2 and rows(tab, "Delays").size == 10
}

test "a shift that's ended at once has an empty report, and can be worked again" {
  set_time_limit(120s)
  tab = start_running(quiet_1)
  tab.click(into_alder)
  end_shift(tab)
  expect tab.is_visible("No train was held up for as much as a minute.")
  tab.click("Work it again")
  wait(4s)
  expect tab.texts(css(".clock")) == ["06:02"] and tab.count(css(".route")) == 0
}

test "the report says what became of trains that weren't delivered, and that none met" {
  set_time_limit(180s)
  tab = with_half_of_11_at_the_tunnel()
  tab.click("Write off")
  tab.click("Send it away")
  run_to(tab, "07:05")
  end_shift(tab)
  trains = rows(tab, "Trains")
  for outcome in [
    "Passenger 11 | Written off |",
    "Freight 42 | Left on the line |",
    "Freight 43 | Left in the tunnel |",
    "Freight 44 | Left in the tunnel |",
  ] {
    expect trains.any(row => row.starts_with(outcome))
  }

  tab.click(role(:tab, "Meetings"))
  expect tab.is_visible("No two trains got past each other.")
}

test "the table of meetings lists an overtake" {
  set_time_limit(180s)
  tab = start_paused(busy_7)
  tab.click("Cedar south switch")
  tab.click("Cedar northbound home signal")
  run_to(tab, "06:30")
  tab.click("Cedar south switch")
  clear_through(tab, "northbound", ["Cedar"])
  run_to(tab, "07:20")
  end_shift(tab)
  expect rows(tab, "Meetings") == ["Freight 42 and Freight 44 | 07:17 | Cedar | Overtake"]
}

// All that holds a table's words, and the box that it would scroll sideways in.
const cells = css("tbody :is(th, td), table button, table button *, :has(> table)")

test "the table of meetings names both trains in full" {
  set_time_limit(240s)
  tab = start_paused(busy_7)
  arrange_a_meeting(tab)
  run_to(tab, "06:40")
  end_shift(tab)
  tab.click(role(:tab, "Meetings"))
  for width in [320, 800, 1200, 1366, 2560] {
    tab.resize(width, 768)
    wait(250ms)
    expect tab.texts(css("tbody :is(th, td)"))
      == ["Passenger 11 and Freight 42", "06:35", "Birch", "Meet"]
    expect not tab.overflows_horizontally(cells)
  }
}

test "no words in the report's tables are cut short, in any window and however they're sorted" {
  set_time_limit(300s)

  // This shift has 51 delays, of every reason and at all sorts of places.
  duty = Duty { traffic: :rush, seed: 3 }
  var rng = random.new(4)
  tab = open_blank_tab()

  // A touch screen has larger lettering.
  if each(false, true) { tab.add_touch_screen() }
  tab.visit("/")
  tab.set_frame_rate(4)
  go_on_with(tab, duty, worked_carelessly(edit rng, duty, 4800))
  for (sheet, rows) in [("Delays", 51), ("Meetings", 2), ("Trains", 14)] {
    tab.click(role(:tab, sheet))
    expect tab.count(css("tbody tr")) == rows

    // The layout changes at some of these, and the rest are drawn.
    edges = [320, 640, 641, 767, 768, 769, 1199, 1200, 2560]
    for width in List.filled_by(8, _ => 320 + rng.below(1200)) + edges {
      tab.resize(width, 768)
      wait(250ms)
      expect not tab.overflows_horizontally(cells) and not tab.overflows_horizontally(css("html"))
    }

    tab.key_down("shift")
    for heading in tab.texts(css("thead button")) {
      tab.click(css("thead button", text: heading))
      expect not tab.overflows_horizontally(cells)
    }

    tab.key_up("shift")
  }
}

test "a delay's button is in sight without scrolling its table" {
  set_time_limit(120s)
  tab = start_paused(busy_7)
  run_to(tab, "06:08")
  end_shift(tab)
  for width in [390, 800, 1200, 1280, 1600] {
    tab.resize(width, 800)
    wait(250ms)
    button = tab.bounding_box("Go back")
    expect button.x + button.width <= F64(width) - 8.0
  }
}
