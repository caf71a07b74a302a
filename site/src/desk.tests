// Going back and going on, as the page shows them.
import test_tabs { BrowserTab, css, open_tab, wait }

with test_tabs

const into_alder = "Alder southbound home signal"
const out_of_alder = "Alder southbound main exit signal"

fn start() -> BrowserTab {
  tab = open_tab("/?traffic=busy&timetable=7")
  tab.set_frame_rate(4)
  tab.click("Start the shift")
  tab.click("Pause")
  tab
}

fn text(tab: BrowserTab, selector: Str) -> Text { tab.texts(css(selector)).join(" | ") }

// Runs a paused shift, and pauses it just as this minute begins.
fn run_to(tab: BrowserTab, time: Str) {
  tab.click("4×")
  while minutes(text(tab, ".clock")) < minutes(time) - 2 { wait(250ms) }
  tab.set_frame_rate(10)
  tab.click("1×")
  while text(tab, ".clock") != time { wait(100ms) }
  tab.click("Pause")
  tab.set_frame_rate(4)
}

fn minutes(time: Str) -> Int {
  (some(hour), some(minute)) = (time[..2].to_int(), time[3..].to_int()) else panic("It's no time.")
  60 * hour + minute
}

fn is_paused_at(tab: BrowserTab, time: Str) -> Bool {
  wait(3s)
  text(tab, ".clock") == time and tab.attribute("Pause", "aria-pressed") == "true"
}

fn status(tab: BrowserTab, number: Int) -> Text {
  text(tab, "[data-train='{number}'] :is(.late, .doing, .problem)")
}

// How a switch lies, or what a signal shows.
fn setting(tab: BrowserTab, control: Str) -> Text {
  tip = tab.attribute(control, "data-tip") else panic("Every control has a tip.")
  tip.cut_last(' ').1 else panic("Its tip ends with its setting.")
}

fn clear_through(tab: BrowserTab, bound: Str, stations: [Str]) {
  for station in stations {
    tab.click("{station} {bound} home signal")
    tab.click("{station} {bound} main exit signal")
  }
}

fn end_shift(tab: BrowserTab) {
  tab.click("End shift")
  tab.click("End it")
  wait(1s)
}

// It's 06:15, paused.
fn after_three_orders() -> BrowserTab {
  tab = start()
  tab.click(into_alder)
  run_to(tab, "06:10")
  tab.click("Birch north switch")
  run_to(tab, "06:12")
  tab.click(out_of_alder)
  run_to(tab, "06:13")
  tab.click("Alder south switch")
  expect tab.count(css(".refusal")) == 1
  run_to(tab, "06:15")
  tab
}

fn expect_third_order_taken_back(tab: BrowserTab) {
  expect is_paused_at(tab, "06:12") and tab.is_visible("Practice")
  expect status(tab, 11) == "+3 min | Waiting to leave Alder"
  expect setting(tab, out_of_alder) == "stop" and setting(tab, "Birch north switch") == "siding"
  expect text(tab, ".answer") == "Took back the order of 06:12 to clear {out_of_alder}."
}

test "orders are taken back one by one, and only the first time asks" {
  tab = after_three_orders()
  tab.click("Take back")
  expect tab.has_text(css("dialog"), "never becomes a best score")
  tab.click("Cancel")
  expect is_paused_at(tab, "06:15") and not tab.is_visible("Practice")
  tab.click("Take back")
  tab.click("Make it practice")
  expect_third_order_taken_back(tab)
  tab.press("z")
  expect is_paused_at(tab, "06:10") and setting(tab, "Birch north switch") == "main"
  expect text(tab, ".answer") == "Took back the order of 06:10 to throw Birch north switch."
  tab.click("Take back")
  expect is_paused_at(tab, "06:00") and tab.is_disabled("Take back")
  expect tab.count(css(".car")) == 0 and tab.count(css(".signal.stop")) == 18
  tab.press("z")
  expect text(tab, ".answer") == "Took back the order of 06:00 to clear {into_alder}."
}

test "a running shift waits for the answer, runs on if that's no, and is paused if it's yes" {
  tab = start()
  tab.click(into_alder)
  tab.click("1×")
  tab.press("z")
  wait(30s)
  tab.press("escape")
  wait(4s)
  expect text(tab, ".clock") == "06:02"
  tab.press("z")
  tab.click("Make it practice")
  expect is_paused_at(tab, "06:00")
}

test "a write-off can be taken back, and so can the uncoupling that led to it" {
  coupler = "Uncouple car 2 of 11 from car 1 of 11"
  tab = start()
  run_to(tab, "06:07")
  tab.click(coupler)
  clear_through(tab, "southbound", ["Alder", "Birch", "Cedar"])
  run_to(tab, "06:32")
  tab.click("Write off")
  tab.click("Send it away")
  run_to(tab, "06:35")
  expect status(tab, 11).ends_with("Written off")
  tab.click("Take back")
  tab.click("Make it practice")
  expect is_paused_at(tab, "06:32")
  expect text(tab, ".answer") == "Took back the order of 06:32 to write off Passenger 11."
  expect status(tab, 11).ends_with("Can't be delivered like this | 2 cars missing")
  tab.click("Write off")
  tab.click("Send it away")
  expect text(tab, ".answer") == "Passenger 11 is written off."
  for _ in 0..8 { tab.click("Take back") }
  expect is_paused_at(tab, "06:07") and tab.is_disabled("Take back")
  expect status(tab, 11) == "Waiting to enter Alder" and tab.is_visible(coupler)
  expect text(tab, ".answer")
    == "Took back the order of 06:07 to uncouple car 2 of 11 from car 1 of 11."
}

test "the answer line names each of the other kinds of order as it's taken back" {
  tab = start()
  run_to(tab, "06:03")
  for control in [into_alder, into_alder, "Stop 11", "Back 11", "Ahead 11", "Ahead 11"] {
    tab.click(control)
  }

  tab.click("Take back")
  tab.click("Make it practice")
  for order in [
    "send Passenger 11 ahead",
    "back Passenger 11 up",
    "stop Passenger 11",
    "put {into_alder} back to stop",
  ] {
    tab.click("Take back")
    expect text(tab, ".answer") == "Took back the order of 06:03 to {order}."
  }
}

test "a shift that has taken an order back is practice, and sets no best score" {
  set_time_limit(120s)
  tab = start()
  clear_through(tab, "southbound", ["Alder", "Birch", "Cedar"])
  tab.click("Cedar southbound main exit signal")
  tab.click("Take back")
  tab.click("Make it practice")
  run_to(tab, "06:35")
  end_shift(tab)
  expect tab.texts(css(".stats dd"))[0] == "100 of 1000" and tab.is_visible("Practice")
  expect text(tab, ".tally") == "Busy timetable 7 · your best is 0"

  // The key does nothing once the shift is over.
  tab.press("z")
  expect tab.count(css(".report")) == 1 and tab.stored(:local, "scores") is none
}
