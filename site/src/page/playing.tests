// The steps that the page's tests share.
import random
import test_tabs { BoundingBox, BrowserTab, css, open_tab, wait }
import ../attempt { Attempt }
import ../helpers { careless_order }
import ../saved_shift
import ../timetable { Duty, timetable }

pub const into_alder = "Alder southbound home signal"
pub const out_of_alder = "Alder southbound main exit signal"
pub const north_into_birch = "Birch northbound home signal"
pub const out_of_birch_siding = "Birch southbound siding exit signal"
pub const north_out_of_birch = "Birch northbound main exit signal"

pub const quiet_1 = Duty { traffic: :quiet, seed: 1 }
pub const busy_7 = Duty { traffic: :busy, seed: 7 }

pub fn address_of(duty: Duty) -> Text { "/?traffic={duty.traffic.name}&timetable={duty.seed}" }

// Every frame of a wait has to be run, so the tab draws only a few.
pub fn first_screen(address: Str = "/") -> BrowserTab {
  tab = open_tab(address)
  tab.set_frame_rate(4)
  tab
}

// It's 06:00, and the clock is running at normal speed.
pub fn start_running(duty: Duty) -> BrowserTab {
  tab = first_screen(address: address_of(duty))
  tab.click("Start the shift")
  tab
}

pub fn start_paused(duty: Duty) -> BrowserTab {
  tab = start_running(duty)
  tab.click("Pause")
  tab
}

// The tab is at the first screen.
pub fn begin_lesson(tab: BrowserTab) { tab.click("Learn how, step by step") }

pub fn open_lesson() -> BrowserTab {
  tab = first_screen()
  begin_lesson(tab)
  tab
}

pub fn wait_for_ring(tab: BrowserTab) {
  while tab.count(css(".marker")) != 1 { wait(1s) }
}

pub fn text(tab: BrowserTab, selector: Str) -> Text { tab.texts(css(selector)).join(" | ") }

pub fn answer(tab: BrowserTab) -> Text { text(tab, ".answer") }

// Runs a paused shift, and pauses it just as this minute begins.
pub fn run_to(tab: BrowserTab, time: Str) {
  tab.click("4×")
  wait(375ms * (minutes(time) - minutes(text(tab, ".clock")) - 1))
  tab.set_frame_rate(10)
  tab.click("1×")
  while text(tab, ".clock") != time { wait(100ms) }
  tab.click("Pause")
  tab.set_frame_rate(4)
}

fn minutes(time: Str) -> Int {
  (some(hour), some(minute)) = (time[..2].to_int(), time[3..].to_int()) else panic("It's no time.")
  60 * hour + minute
}

pub fn is_paused_at(tab: BrowserTab, time: Str) -> Bool {
  wait(3s)
  text(tab, ".clock") == time and tab.attribute("Pause", "aria-pressed") == "true"
}

pub fn status(tab: BrowserTab, number: Int) -> Text {
  text(tab, "[data-train='{number}'] :is(.late, .doing, .problem)")
}

// The status, without the minutes late.
pub fn doing(tab: BrowserTab, number: Int) -> Text {
  text(tab, "[data-train='{number}'] :is(.doing, .problem)")
}

// How a switch lies, or what a signal shows.
pub fn setting(tab: BrowserTab, control: Str) -> Text {
  tip = tab.attribute(control, "data-tip") else panic("Every control has a tip.")
  tip.cut_last(' ').1 else panic("Its tip ends with its setting.")
}

// The switches that lie for the siding, whether or not they're locked. The others lie for the main.
pub fn set_for_siding(tab: BrowserTab) -> List<Text> {
  ["Alder", "Birch", "Cedar"]
    .flat_map(station => ["{station} north switch", "{station} south switch"])
    .filter(switch => tab.attribute(switch, "data-tip")?.contains("set for the siding") == true)
}

pub fn clear_through(tab: BrowserTab, bound: Str, stations: [Str]) {
  for station in stations {
    tab.click("{station} {bound} home signal")
    tab.click("{station} {bound} main exit signal")
  }
}

pub fn end_shift(tab: BrowserTab) {
  tab.click("End shift")
  tab.click("End it")
  wait(1s)
}

// Opens one of the report's tables, and reads it.
pub fn rows(tab: BrowserTab, sheet: Str) -> List<Text> {
  tab.click(css("[role=tab]", text: sheet))
  tab.texts(css("tbody :is(th, td)")).chunks(tab.count(css("thead th"))).map(row => row.join(" | "))
}

pub fn work_from_minute(tab: BrowserTab, minute: Int) {
  tab.type("Replay", "{minute}")
  tab.click("Work from here")
}

pub fn saved_text(tab: BrowserTab) -> Text {
  tab.stored(:local, "shift") else panic("Nothing's saved.")
}

// In Busy 7, routes 11 into Birch's siding, and 42 into its main.
pub fn arrange_a_meeting(tab: BrowserTab) {
  clear_through(tab, "southbound", ["Alder"])
  tab.click("Birch north switch")
  tab.click("Birch southbound home signal")
  clear_through(tab, "northbound", ["Cedar"])
  tab.click(north_into_birch)
}

// In Quiet 1, Passenger 11 waits in Cedar's siding until Freight 42 has come in beside it.
pub fn meet_at_cedar(tab: BrowserTab) {
  clear_through(tab, "southbound", ["Birch", "Alder"])
  tab.click("Cedar north switch")
  tab.click("Cedar southbound home signal")
  tab.click("Cedar northbound home signal")

  // This ends at about tick 304, which is well inside a minute.
  wait(45.75s)
}

// It's 06:15 in Busy 7, paused. A fourth order was refused.
pub fn after_three_orders() -> BrowserTab {
  tab = start_paused(busy_7)
  tab.click(into_alder)
  run_to(tab, "06:10")
  tab.click("Birch north switch")
  run_to(tab, "06:12")
  tab.click(out_of_alder)
  run_to(tab, "06:13")
  tab.click("Alder south switch")
  expect tab.count(css(".refusal")) == 1
  run_to(tab, "06:15")
  tab
}

pub fn expect_third_order_taken_back(tab: BrowserTab) {
  expect is_paused_at(tab, "06:12") and tab.is_visible("Practice")
  expect status(tab, 11) == "+3 min | Waiting to leave Alder"
  expect setting(tab, out_of_alder) == "stop" and setting(tab, "Birch north switch") == "siding"
  expect answer(tab) == "Took back the order of 06:12 to clear {out_of_alder}."
}

// It's 06:32 in Busy 7, paused. 11 has left two cars north of Alder, and can be written off.
pub fn with_half_of_11_at_the_tunnel() -> BrowserTab {
  tab = start_paused(busy_7)
  run_to(tab, "06:07")
  tab.click("Uncouple car 2 of 11 from car 1 of 11")
  clear_through(tab, "southbound", ["Alder", "Birch", "Cedar"])
  run_to(tab, "06:32")
  tab
}

// The report of Busy 7, in which only 11 was delivered.
pub fn after_earning_100() -> BrowserTab {
  tab = start_paused(busy_7)
  clear_through(tab, "southbound", ["Alder", "Birch", "Cedar"])
  run_to(tab, "06:35")
  end_shift(tab)
  expect text(tab, ".tally") == "Busy timetable 7 · your best is 100"
  tab
}

// Once they've been let out of Birch at 06:40, 11 is delivered during 06:53, and 42 during 07:02.
pub fn expect_deliveries_after_the_meeting(tab: BrowserTab) {
  for (time, number, expected) in [
    ("06:53", 11, "+23 min | Running"),
    ("06:54", 11, "+23 min | Delivered, 77 points"),
    ("07:02", 42, "+2 min | Running"),
    ("07:03", 42, "+2 min | Delivered, 100 points"),
  ] {
    run_to(tab, time)
    expect status(tab, number) == expected
  }
}

pub fn middle(box: BoundingBox) -> (F64, F64) {
  (box.x + box.width / 2.0, box.y + box.height / 2.0)
}

pub fn is_within(box: BoundingBox, outer: BoundingBox) -> Bool {
  outer.x <= box.x
    and box.x + box.width <= outer.x + outer.width
    and outer.y <= box.y
    and box.y + box.height <= outer.y + outer.height
}

// Loads the page with this shift saved, and goes on with it.
pub fn go_on_with(tab: BrowserTab, duty: Duty, attempt: Attempt) {
  tab.store(:local, "shift", saved_shift.text_of(duty, attempt))
  tab.reload()
  tab.click(css(".offer"))
}

// A shift that has been worked at random until this tick, or until it's over.
pub fn worked_carelessly(edit rng: random.Rng, duty: Duty, until: Int) -> Attempt {
  trains = timetable(duty.traffic, duty.seed)
  var attempt = Attempt(trains)
  while attempt.history.shift.now < until and not attempt.is_over() {
    if careless_order(edit rng, attempt.history.shift, trains) is some(order) {
      attempt.give(order) catch _ {}
    }

    attempt.tick()
  }

  attempt
}
