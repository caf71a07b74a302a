// Giving orders, going back and going on, as the page shows them.
import test_tabs { BrowserTab, css, in_row, open_tab, role, wait }
import ./page/playing {
  address_of, answer, arrange_a_meeting, begin_lesson, busy_7, clear_through, end_shift,
  first_screen, into_alder, is_paused_at, north_out_of_birch, out_of_alder, out_of_birch_siding,
  run_to, saved_text, set_for_siding, setting, start_paused, status, text,
}

with test_tabs

// It's 06:15, paused.
fn after_three_orders() -> BrowserTab {
  tab = start_paused(busy_7)
  tab.click(into_alder)
  run_to(tab, "06:10")
  tab.click("Birch north switch")
  run_to(tab, "06:12")
  tab.click(out_of_alder)
  run_to(tab, "06:13")
  tab.click("Alder south switch")
  expect tab.count(css(".refusal")) == 1
  run_to(tab, "06:15")
  tab
}

fn expect_third_order_taken_back(tab: BrowserTab) {
  expect is_paused_at(tab, "06:12") and tab.is_visible("Practice")
  expect status(tab, 11) == "+3 min | Waiting to leave Alder"
  expect setting(tab, out_of_alder) == "stop" and setting(tab, "Birch north switch") == "siding"
  expect answer(tab) == "Took back the order of 06:12 to clear {out_of_alder}."
}

test "orders are taken back one by one, and only the first time asks" {
  set_time_limit(120s)
  tab = after_three_orders()
  tab.click("Take back")
  expect tab.has_text(css("dialog"), "never becomes a best score")
  tab.click("Cancel")
  expect is_paused_at(tab, "06:15") and not tab.is_visible("Practice")
  tab.click("Take back")
  tab.click("Make it practice")
  expect_third_order_taken_back(tab)
  tab.press("z")
  expect is_paused_at(tab, "06:10") and setting(tab, "Birch north switch") == "main"
  expect answer(tab) == "Took back the order of 06:10 to throw Birch north switch."
  tab.click("Take back")
  expect is_paused_at(tab, "06:00") and tab.is_disabled("Take back")
  expect tab.count(css(".car")) == 0 and tab.count(css(".signal.stop")) == 18
  tab.press("z")
  expect answer(tab) == "Took back the order of 06:00 to clear {into_alder}."
}

test "a running shift waits for the answer, runs on if that's no, and is paused if it's yes" {
  tab = start_paused(busy_7)
  tab.click(into_alder)
  tab.click("1×")
  tab.press("z")
  wait(30s)
  tab.press("escape")
  wait(4s)
  expect text(tab, ".clock") == "06:02"
  tab.press("z")
  tab.click("Make it practice")
  expect is_paused_at(tab, "06:00")
}

test "a write-off can be taken back, and so can the uncoupling that led to it" {
  set_time_limit(120s)
  coupler = "Uncouple car 2 of 11 from car 1 of 11"
  tab = start_paused(busy_7)
  run_to(tab, "06:07")
  tab.click(coupler)
  clear_through(tab, "southbound", ["Alder", "Birch", "Cedar"])
  run_to(tab, "06:32")
  tab.click("Write off")
  tab.click("Send it away")
  run_to(tab, "06:35")
  expect status(tab, 11).ends_with("Written off")
  tab.click("Take back")
  tab.click("Make it practice")
  expect is_paused_at(tab, "06:32")
  expect answer(tab) == "Took back the order of 06:32 to write off Passenger 11."
  expect status(tab, 11).ends_with("Can't be delivered like this | 2 cars missing")
  tab.click("Write off")
  tab.click("Send it away")
  expect answer(tab) == "Passenger 11 is written off."
  for _ in 0..8 { tab.click("Take back") }
  expect is_paused_at(tab, "06:07") and tab.is_disabled("Take back")
  expect status(tab, 11) == "Waiting to enter Alder" and tab.is_visible(coupler)
  expect answer(tab) == "Took back the order of 06:07 to uncouple car 2 of 11 from car 1 of 11."
}

test "the answer line names each of the other kinds of order as it's taken back" {
  tab = start_paused(busy_7)
  run_to(tab, "06:03")
  for control in [into_alder, into_alder, "Stop 11", "Back 11", "Ahead 11", "Ahead 11"] {
    tab.click(control)
  }

  tab.click("Take back")
  tab.click("Make it practice")
  for order in [
    "send Passenger 11 ahead",
    "back Passenger 11 up",
    "stop Passenger 11",
    "put {into_alder} back to stop",
  ] {
    tab.click("Take back")
    expect answer(tab) == "Took back the order of 06:03 to {order}."
  }
}

test "a shift that has taken an order back is practice, and sets no best score" {
  set_time_limit(120s)
  tab = start_paused(busy_7)
  clear_through(tab, "southbound", ["Alder", "Birch", "Cedar"])
  tab.click("Cedar southbound main exit signal")
  tab.click("Take back")
  tab.click("Make it practice")
  run_to(tab, "06:35")
  end_shift(tab)
  expect tab.texts(css(".stats dd"))[0] == "100 of 1000" and tab.is_visible("Practice")
  expect text(tab, ".tally") == "Busy timetable 7 · your best is 0"

  // The key does nothing once the shift is over.
  tab.press("z")
  expect tab.count(css(".report")) == 1 and tab.stored(:local, "scores") is none
}

fn work_from_minute(tab: BrowserTab, minute: Int) {
  tab.type("Replay", "{minute}")
  tab.click("Work from here")
}

fn delays(tab: BrowserTab) -> List<Text> {
  tab.texts(css("tbody :is(th, td)")).chunks(6).map(row => row[..5].join(" | "))
}

test "a rewind forgets a meeting, which is then recorded once as it happens again" {
  set_time_limit(180s)
  into_birch = "Birch northbound home signal"
  tab = start_paused(busy_7)
  clear_through(tab, "southbound", ["Alder"])
  tab.click("Birch north switch")
  tab.click("Birch southbound home signal")
  clear_through(tab, "northbound", ["Cedar"])
  run_to(tab, "06:20")
  tab.click(into_birch)
  run_to(tab, "06:50")
  meeting = "06:35, Birch: Meet of Passenger 11 and Freight 42."
  expect tab.attribute(css(".plot .meeting"), "data-tip") == meeting
  tab.click("Rewind")
  work_from_minute(tab, 30)
  tab.click("Make it practice")
  expect is_paused_at(tab, "06:30") and tab.count(css(".plot .meeting")) == 0
  run_to(tab, "06:50")
  end_shift(tab)
  expect tab.attribute(css(".plot .meeting"), "data-tip") == meeting
  expect tab.texts(css(".stats dd"))[3] == "1"
  expect delays(tab) == [
    "Passenger 11 | 06:16 | Birch | Waited for Freight 42 | 20",
    "Passenger 11 | 06:37 | Birch | Signal left at stop | 13",
    "Freight 42 | 06:37 | Birch | Signal left at stop | 12",
  ]
  work_from_minute(tab, 21)
  expect is_paused_at(tab, "06:21") and setting(tab, into_birch) == "clear"
  tab.click("Rewind")
  work_from_minute(tab, 20)
  expect is_paused_at(tab, "06:20") and setting(tab, into_birch) == "stop"
}

test "the clock stops for a rewind, and closing it or declining changes nothing" {
  tab = start_paused(busy_7)
  tab.click("1×")
  wait(8s)
  tab.click("Rewind")
  wait(30s)
  expect tab.is_visible("The line at 06:05") and tab.count(css("dialog .car")) == 4
  work_from_minute(tab, 0)
  tab.click("Cancel")
  wait(30s)
  expect tab.is_visible("The line at 06:00") and tab.count(css("dialog .car")) == 0
  tab.click("Close")
  expect text(tab, ".clock") == "06:05"
  wait(3s)
  expect text(tab, ".clock") == "06:07" and not tab.is_visible("Practice")
}

test "going back from a delay leaves five minutes to put it right, for no best score" {
  set_time_limit(180s)
  tab = start_paused(busy_7)
  tab.click(into_alder)
  run_to(tab, "06:30")
  end_shift(tab)
  tab.click(in_row("06:08", "Go back"))
  tab.click("Make it practice")
  expect is_paused_at(tab, "06:03")
  tab.click(out_of_alder)
  clear_through(tab, "southbound", ["Birch", "Cedar"])
  run_to(tab, "06:35")
  end_shift(tab)

  // It ran at one speed, and was delivered at tick 298, which is 06:29.
  expect tab.attribute(css("[data-path='11']"), "points") == "10,-1 298,95"
  expect not delays(tab).any(row => row.starts_with("Passenger 11"))
  expect tab.texts(css(".stats dd"))[0] == "100 of 1000" and tab.is_visible("Practice")
  expect text(tab, ".tally") == "Busy timetable 7 · your best is 0"
  report = text(tab, "header, .report")
  tab.reload()
  expect text(tab, ".outlook") == "10 trains. Same number, same trains."
  tab.click("See the last report")
  wait(1s)
  expect text(tab, "header, .report") == report and tab.stored(:local, "scores") is none
}

test "going back from a delay in the first five minutes gives the start of the shift" {
  set_time_limit(120s)
  tab = start_paused(busy_7)
  run_to(tab, "06:03")
  tab.click("Stop 11")
  run_to(tab, "06:06")
  end_shift(tab)
  tab.click(in_row("06:03", "Go back"))
  tab.click("Make it practice")
  expect is_paused_at(tab, "06:00") and tab.is_disabled("Take back")
}

fn after_earning_100() -> BrowserTab {
  tab = start_paused(busy_7)
  clear_through(tab, "southbound", ["Alder", "Birch", "Cedar"])
  run_to(tab, "06:35")
  end_shift(tab)
  expect text(tab, ".tally") == "Busy timetable 7 · your best is 100"
  tab
}

test "going back forgets the points that came after, but a best that was earned stands" {
  set_time_limit(180s)
  tab = after_earning_100()
  work_from_minute(tab, 20)
  tab.click("Make it practice")
  expect text(tab, ".tally") == "0 of 10 delivered · 0 points" and status(tab, 11) == "Running"
  end_shift(tab)
  expect tab.texts(css(".stats dd"))[0] == "0 of 1000" and tab.is_visible("Practice")
  expect text(tab, ".tally") == "Busy timetable 7 · your best is 100"
  tab.click("Work it again")
  expect text(tab, ".clock") == "06:00" and not tab.is_visible("Practice")
}

test "every way of going back works by keyboard, and Help explains them" {
  set_time_limit(120s)
  tab = start_paused(busy_7)
  tab.press("?")
  for words in ["“Take back”", "“Rewind”", "“Work from here”", "“Go back”", "the latest order"] {
    expect tab.has_text(css("dialog"), words)
  }

  tab.press("escape")
  tab.click(into_alder)
  run_to(tab, "06:12")
  tab.press_in("Rewind", "enter")
  for key in ["left", "tab", "enter"] { tab.press(key) }
  tab.press_in("Make it practice", "enter")
  expect is_paused_at(tab, "06:11") and tab.is_focused("Rewind")
  end_shift(tab)
  tab.press_in(in_row("06:08", "Go back"), "enter")
  expect is_paused_at(tab, "06:03")

  // The keys still work once the button that had the focus is disabled.
  tab.press_in("Take back", "enter")
  expect is_paused_at(tab, "06:00")
  tab.press("2")
  expect tab.attribute("2×", "aria-pressed") == "true"
}

// All that the map, the roster and the diagram say, and where 11's engine is.
fn desk_as_seen(tab: BrowserTab) -> List<Text?> {
  [
    text(tab, "header, .roster, .diagram"),
    tab.attribute(css(".car", text: "11"), "transform"),
    tab.attribute(css("[data-path='11']"), "points"),
    tab.attribute(css(".now"), "x1"),
    tab.attribute(css(".plot .delay"), "data-tip"),
    setting(tab, "Birch north switch"),
  ]
}

test "a shift survives a reload, the lesson and another address, and can still go back" {
  set_time_limit(120s)
  offer = "Go on with Busy timetable 7, 06:15"
  tab = after_three_orders()
  seen = desk_as_seen(tab)
  tab.reload()
  expect tab.browser_messages().is_empty()
  begin_lesson(tab)
  tab.click("Do it for me")
  wait(3s)
  tab.click("Pause")
  tab.click("Leave lesson")
  tab.visit("/?traffic=quiet&timetable=3")
  wait(5s)
  tab.click("Start the shift")
  expect tab.has_text(css("dialog"), "Replace the saved shift?")
  tab.click("Cancel")
  tab.click(offer)
  expect is_paused_at(tab, "06:15") and not tab.is_visible("Practice")
  expect desk_as_seen(tab) == seen and tab.address() == "/?traffic=busy&timetable=7"
  tab.click("Take back")
  tab.click("Make it practice")
  expect_third_order_taken_back(tab)
  tab.reload()
  tab.click("Go on with Busy timetable 7, 06:12")
  expect tab.is_visible("Practice")
  for _ in 0..2 { tab.press("z") }
  expect is_paused_at(tab, "06:00") and tab.is_disabled("Take back")
}

test "a shift is saved as it starts, at each minute and order, and on going back" {
  tab = first_screen(address: address_of(busy_7))
  onlooker = first_screen()
  expect onlooker.count(css(".offer, .alert")) == 0
  tab.click("Start the shift")
  expect text(onlooker, ".offer") == "Go on with Busy timetable 7, 06:00"
  wait(5.5s)
  expect text(onlooker, ".offer") == "Go on with Busy timetable 7, 06:03"
  tab.click("Rewind")
  work_from_minute(tab, 2)
  tab.click("Make it practice")
  expect text(onlooker, ".offer") == "Go on with Busy timetable 7, 06:02"
  tab.click(into_alder)
  onlooker.click(css(".offer"))
  expect setting(onlooker, into_alder) == "clear" and onlooker.is_visible("Practice")
}

test "a shift that's paused in the middle of a minute comes back at that instant" {
  tab = start_paused(busy_7)
  tab.click("1×")
  wait(5.5s)
  tab.click("Pause")

  // At 150 ms a tick, it's now tick 36.
  path = tab.attribute(css("[data-path='11']"), "points")
  expect path == "10,-1 36,7"
  tab.reload()
  tab.click("Go on with Busy timetable 7, 06:03")
  expect tab.attribute(css("[data-path='11']"), "points") == path
}

test "with two tabs, the last to save wins whole, and neither changes the other's desk" {
  first = start_paused(busy_7)
  first.click(into_alder)
  second = first_screen(address: "/?traffic=quiet&timetable=3")
  second.click("Start the shift")
  second.click("Replace it")
  second.click("Cedar north switch")
  first.click("1×")
  wait(4s)
  second.click("Pause")
  wait(4s)
  first.click("Pause")
  expect text(first, ".clock") == "06:05" and setting(first, "Cedar north switch") == "main"
  expect text(second, ".clock") == "06:02" and setting(second, into_alder) == "stop"
  third = open_tab("/")
  expect text(third, ".offer") == "Go on with Busy timetable 7, 06:05"
  second.click("Birch north switch")
  third.click("Go on with Quiet timetable 3, 06:02")
  expect third.count(css(".entry")) == 6 and setting(third, into_alder) == "stop"
  expect ["Birch", "Cedar"].all(name => setting(third, "{name} north switch") == "siding")
}

test "two tabs that go on with one saved shift are two shifts, and only one that goes back is practice" {
  set_time_limit(180s)
  first = start_paused(busy_7)
  clear_through(first, "southbound", ["Alder", "Birch", "Cedar"])
  first.reload()
  second = open_tab("/")
  for tab in [first, second] { tab.click("Go on with Busy timetable 7, 06:00") }
  first.click("Take back")
  first.click("Make it practice")
  expect first.is_visible("Practice") and not second.is_visible("Practice")
  run_to(second, "06:35")
  end_shift(second)
  expect text(second, ".tally") == "Busy timetable 7 · your best is 100"
  expect first.is_visible("Practice") and not second.is_visible("Practice")
}

test "starting again only asks if the saved shift is unfinished, as another tab's may be" {
  set_time_limit(120s)
  tab = start_paused(busy_7)
  end_shift(tab)
  other = start_paused(busy_7)
  tab.click("Work it again")
  tab.click("Cancel")
  expect tab.count(css(".report")) == 1
  end_shift(other)
  tab.click("Work it again")
  expect tab.count(css("dialog")) == 0 and text(tab, ".clock") == "06:00"
}

test "a shift that ends by itself is saved, and can't be worked from its last instant" {
  set_time_limit(120s)
  tab = start_paused(busy_7)
  tab.store(:local, "shift", saved_text(tab).replace(`"now":0`, `"now":4790`))
  tab.reload()
  tab.click("Go on with Busy timetable 7, 13:59")
  tab.click("1×")
  wait(3s)
  tab.reload()
  tab.click("See the last report")
  expect tab.is_visible("The line at 14:00") and tab.is_disabled("Work from here")
  work_from_minute(tab, 479)
  tab.click("Make it practice")
  expect is_paused_at(tab, "13:59")
}

test "a saved shift that's damaged isn't offered, and costs no best score" {
  set_time_limit(180s)
  tab = after_earning_100()
  for damage in 0..3 {
    tab.click(if damage == 0 { "Work it again" } else { "Start the shift" })
    wait(4s)
    tab.click("Stop 11")
    tab.reload()
    expect text(tab, ".offer") == "Go on with Busy timetable 7, 06:02"
    saved = saved_text(tab)
    damaged = [
      saved.first_bytes(saved.size / 2),
      saved.replace(`"number":11`, `"number":13`),
      saved.replace(`"now":`, `"now":48`),
    ]
    tab.store(:local, "shift", damaged[damage])
    tab.reload()
    expect text(tab, ".offer, .alert") == "The saved shift couldn't be read."
    expect text(tab, ".outlook") == "10 trains. Your best is 100 points."
  }
}

fn warnings(tab: BrowserTab) -> Int { tab.screen().split_text("won't save").count(_ => true) - 1 }

test "if the browser won't save, the game plays on and says so once" {
  set_time_limit(180s)
  tab = start_paused(busy_7)
  tab.set_storage_full(true)
  expect warnings(tab) == 0
  clear_through(tab, "southbound", ["Alder", "Birch", "Cedar"])
  expect warnings(tab) == 1
  run_to(tab, "06:35")
  expect warnings(tab) == 0 and status(tab, 11) == "Delivered, 100 points"
  tab.set_storage_full(false)
  tab.click("Alder north switch")
  tab.set_storage_full(true)
  end_shift(tab)
  expect warnings(tab) == 0 and tab.count(role(:alert)) == 0
  expect tab.texts(css(".stats dd"))[0] == "100 of 1000"
}

test "the browser stops asking before a reload once it saves again" {
  tab = start_paused(busy_7)
  tab.set_storage_full(true)
  run_to(tab, "06:02")
  tab.set_storage_full(false)
  run_to(tab, "06:03")
  tab.reload()
  expect tab.browser_messages().is_empty() and tab.is_visible("Go on with Busy timetable 7, 06:03")
}

// The page wrote this before exit signals set their switches. Passenger 11 and Freight 42 have met
// at Birch, and each was let out at 06:40 by a lever and then a signal.
const saved_with_levers = `{"duty":{"traffic":"busy","seed":7},"log":{"moves":[`
  + `{"tick":0,"order":{"signal":{"switch":0,"direction":"south","track":"main"}}},`
  + `{"tick":0,"order":{"signal":{"switch":1,"direction":"south","track":"main"}}},`
  + `{"tick":0,"order":{"throw":2}},`
  + `{"tick":0,"order":{"signal":{"switch":2,"direction":"south","track":"main"}}},`
  + `{"tick":0,"order":{"signal":{"switch":5,"direction":"north","track":"main"}}},`
  + `{"tick":0,"order":{"signal":{"switch":4,"direction":"north","track":"main"}}},`
  + `{"tick":0,"order":{"signal":{"switch":3,"direction":"north","track":"main"}}},`
  + `{"tick":400,"order":{"throw":3}},`
  + `{"tick":400,"order":{"signal":{"switch":3,"direction":"south","track":"siding"}}},`
  + `{"tick":400,"order":{"throw":2}},`
  + `{"tick":400,"order":{"signal":{"switch":2,"direction":"north","track":"main"}}},`
  + `{"tick":400,"order":{"signal":{"switch":4,"direction":"south","track":"main"}}},`
  + `{"tick":400,"order":{"signal":{"switch":5,"direction":"south","track":"main"}}},`
  + `{"tick":400,"order":{"signal":{"switch":1,"direction":"north","track":"main"}}},`
  + `{"tick":400,"order":{"signal":{"switch":0,"direction":"north","track":"main"}}}`
  + `],"now":450,"is_practice":false,"is_over":false}}`

// Passenger 11 is delivered during 06:53, and Freight 42 during 07:02.
fn expect_deliveries_after_the_meeting(tab: BrowserTab) {
  for (time, number, expected) in [
    ("06:53", 11, "+23 min | Running"),
    ("06:54", 11, "+23 min | Delivered, 77 points"),
    ("07:02", 42, "+2 min | Running"),
    ("07:03", 42, "+2 min | Delivered, 100 points"),
  ] {
    run_to(tab, time)
    expect status(tab, number) == expected
  }
}

test "a shift that was saved with a lever before each exit signal comes back as it was" {
  set_time_limit(180s)
  tab = first_screen()
  tab.store(:local, "shift", saved_with_levers)
  tab.reload()
  tab.click("Go on with Busy timetable 7, 06:45")
  expect_deliveries_after_the_meeting(tab)
}

test "an exit signal sets its own switch as it clears, and leaves it as it goes back to stop" {
  main_exit = "Birch southbound main exit signal"
  tab = start_paused(busy_7)
  tab.click(out_of_birch_siding)
  expect setting(tab, out_of_birch_siding) == "clear"
  expect set_for_siding(tab) == ["Birch south switch"]
  expect answer(tab) == "{out_of_birch_siding} is clear, and its route is locked."
  tab.click(out_of_birch_siding)
  expect setting(tab, out_of_birch_siding) == "stop"
  expect set_for_siding(tab) == ["Birch south switch"]
  tab.click(main_exit)
  expect setting(tab, main_exit) == "clear" and set_for_siding(tab).is_empty()
}

test "an exit signal that's refused says why, moves no switch, and is no order" {
  (earlier, reason) = each(
    ("Birch northbound home signal", "That switch is locked in a route. Put its signal"),
    ("Cedar northbound main exit signal", "Another signal has that track locked. Put it"),
  )
  tab = start_paused(busy_7)
  tab.click(earlier)
  saved = saved_text(tab)
  tab.click(out_of_birch_siding)
  expect answer(tab) == "{reason} back to stop first."
  expect setting(tab, out_of_birch_siding) == "stop" and set_for_siding(tab).is_empty()
  expect saved_text(tab) == saved
}

// It's 06:40, paused. 11 is in Birch's siding and 42 on its main, and one click has let each out.
fn after_a_meeting() -> BrowserTab {
  tab = start_paused(busy_7)
  arrange_a_meeting(tab)
  run_to(tab, "06:40")
  expect [11, 42].all(number => status(tab, number).ends_with("Waiting to leave Birch"))
  expect set_for_siding(tab) == ["Birch north switch"]
  tab.click(out_of_birch_siding)
  tab.click(north_out_of_birch)
  tab
}

fn expect_both_let_out(tab: BrowserTab) {
  expect [out_of_birch_siding, north_out_of_birch].all(signal => setting(tab, signal) == "clear")
  expect set_for_siding(tab) == ["Birch south switch"]
}

test "after a meeting, each train is let out with one click and no lever" {
  set_time_limit(180s)
  tab = after_a_meeting()
  expect_both_let_out(tab)
  clear_through(tab, "southbound", ["Cedar"])
  clear_through(tab, "northbound", ["Alder"])
  expect_deliveries_after_the_meeting(tab)
}

test "a click that sets a switch and clears a signal is saved, and taken back, as one order" {
  set_time_limit(180s)
  tab = after_a_meeting()
  tab.reload()
  tab.click("Go on with Busy timetable 7, 06:40")
  expect is_paused_at(tab, "06:40")
  expect_both_let_out(tab)
  tab.click("Take back")
  tab.click("Make it practice")
  expect answer(tab) == "Took back the order of 06:40 to clear {north_out_of_birch}."
  expect setting(tab, north_out_of_birch) == "stop" and setting(tab, out_of_birch_siding) == "clear"
  expect set_for_siding(tab) == ["Birch north switch", "Birch south switch"]
  tab.click("Take back")
  expect setting(tab, out_of_birch_siding) == "stop"
  expect set_for_siding(tab) == ["Birch north switch"]
}

test "a home signal follows its switch, and an exit signal that sets its own starts a halted train" {
  set_time_limit(120s)
  tab = start_paused(busy_7)
  tab.click("Alder north switch")
  tab.click(into_alder)
  expect set_for_siding(tab) == ["Alder north switch"]
  run_to(tab, "06:10")
  tab.click("Stop 11")
  run_to(tab, "06:15")
  expect status(tab, 11).ends_with("Waiting for orders")
  tab.click("Alder southbound siding exit signal")
  expect set_for_siding(tab) == ["Alder north switch", "Alder south switch"]
  run_to(tab, "06:21")
  expect status(tab, 11).ends_with("Waiting to enter Birch")
}

test "an exit signal that sets its switch shows yellow if cars are standing on its route" {
  set_time_limit(120s)
  tab = start_paused(busy_7)
  clear_through(tab, "southbound", ["Alder", "Birch"])
  run_to(tab, "06:30")
  expect status(tab, 11).ends_with("Waiting to enter Cedar")
  tab.click(out_of_birch_siding)
  expect set_for_siding(tab) == ["Birch south switch"]
  expect setting(tab, out_of_birch_siding) == "slow"
}
