// Taking an order back, rewinding, and the practice that a shift then is.
import test_tabs { css, in_row, wait }
import ./playing {
  after_earning_100, after_three_orders, answer, busy_7, clear_through, end_shift,
  expect_third_order_taken_back, into_alder, is_paused_at, north_into_birch, out_of_alder, rows,
  run_to, setting, start_paused, status, text, with_half_of_11_at_the_tunnel, work_from_minute,
}

with test_tabs

test "orders are taken back one by one, and only the first time asks" {
  set_time_limit(120s)
  tab = after_three_orders()
  tab.click("Take back")
  expect tab.has_text(css("dialog"), "never becomes a best score")
  tab.click("Cancel")
  expect is_paused_at(tab, "06:15") and not tab.is_visible("Practice")
  tab.click("Take back")
  tab.click("Make it practice")
  expect_third_order_taken_back(tab)
  tab.press("z")
  expect is_paused_at(tab, "06:10") and setting(tab, "Birch north switch") == "main"
  expect answer(tab) == "Took back the order of 06:10 to throw Birch north switch."
  tab.click("Take back")
  expect is_paused_at(tab, "06:00") and tab.is_disabled("Take back")
  expect tab.count(css(".car")) == 0 and tab.count(css(".signal.stop")) == 18
  tab.press("z")
  expect answer(tab) == "Took back the order of 06:00 to clear {into_alder}."
}

test "a running shift waits for the answer, runs on if that's no, and is paused if it's yes" {
  tab = start_paused(busy_7)
  tab.click(into_alder)
  tab.click("1×")
  tab.press("z")
  wait(30s)
  tab.press("escape")
  wait(4s)
  expect text(tab, ".clock") == "06:02"
  tab.press("z")
  tab.click("Make it practice")
  expect is_paused_at(tab, "06:00")
}

test "a write-off can be taken back, and so can the uncoupling that led to it" {
  set_time_limit(120s)
  coupler = "Uncouple car 2 of 11 from car 1 of 11"
  tab = with_half_of_11_at_the_tunnel()
  tab.click("Write off")
  tab.click("Send it away")
  run_to(tab, "06:35")
  expect status(tab, 11).ends_with("Written off")
  tab.click("Take back")
  tab.click("Make it practice")
  expect is_paused_at(tab, "06:32")
  expect answer(tab) == "Took back the order of 06:32 to write off Passenger 11."
  expect status(tab, 11).ends_with("Can't be delivered like this | 2 cars missing")
  tab.click("Write off")
  tab.click("Send it away")
  expect answer(tab) == "Passenger 11 is written off."
  for _ in 0..8 { tab.click("Take back") }
  expect is_paused_at(tab, "06:07") and tab.is_disabled("Take back")
  expect status(tab, 11) == "Waiting to enter Alder" and tab.is_visible(coupler)
  expect answer(tab) == "Took back the order of 06:07 to uncouple car 2 of 11 from car 1 of 11."
}

test "the answer line names each of the other kinds of order as it's taken back" {
  tab = start_paused(busy_7)
  run_to(tab, "06:03")
  for control in [into_alder, into_alder, "Stop 11", "Back 11", "Ahead 11", "Ahead 11"] {
    tab.click(control)
  }

  tab.click("Take back")
  tab.click("Make it practice")
  for order in [
    "send Passenger 11 ahead",
    "back Passenger 11 up",
    "stop Passenger 11",
    "put {into_alder} back to stop",
  ] {
    tab.click("Take back")
    expect answer(tab) == "Took back the order of 06:03 to {order}."
  }
}

test "a shift that has taken an order back is practice, and sets no best score" {
  set_time_limit(120s)
  tab = start_paused(busy_7)
  clear_through(tab, "southbound", ["Alder", "Birch", "Cedar"])
  tab.click("Cedar southbound main exit signal")
  tab.click("Take back")
  tab.click("Make it practice")
  run_to(tab, "06:35")
  end_shift(tab)
  expect tab.texts(css(".stats dd"))[0] == "100 of 1000" and tab.is_visible("Practice")
  expect text(tab, ".tally") == "Busy timetable 7 · your best is 0"

  // The key does nothing once the shift is over.
  tab.press("z")
  expect tab.count(css(".report")) == 1 and tab.stored(:local, "scores") is none
}

test "a rewind forgets a meeting, which is then recorded once as it happens again" {
  set_time_limit(180s)
  tab = start_paused(busy_7)
  clear_through(tab, "southbound", ["Alder"])
  tab.click("Birch north switch")
  tab.click("Birch southbound home signal")
  clear_through(tab, "northbound", ["Cedar"])
  run_to(tab, "06:20")
  tab.click(north_into_birch)
  run_to(tab, "06:50")
  meeting = "06:35, Birch: Meet of Passenger 11 and Freight 42."
  expect tab.attribute(css(".plot .meeting"), "data-tip") == meeting
  tab.click("Rewind")
  work_from_minute(tab, 30)
  tab.click("Make it practice")
  expect is_paused_at(tab, "06:30") and tab.count(css(".plot .meeting")) == 0
  run_to(tab, "06:50")
  end_shift(tab)
  expect tab.attribute(css(".plot .meeting"), "data-tip") == meeting
  expect tab.texts(css(".stats dd"))[3] == "1"
  expect rows(tab, "Delays") == [
    "Passenger 11 | 06:16 | Birch | Waited for Freight 42 | 20 | Go back",
    "Passenger 11 | 06:37 | Birch | Signal left at stop | 13 | Go back",
    "Freight 42 | 06:37 | Birch | Signal left at stop | 12 | Go back",
  ]
  work_from_minute(tab, 21)
  expect is_paused_at(tab, "06:21") and setting(tab, north_into_birch) == "clear"
  tab.click("Rewind")
  work_from_minute(tab, 20)
  expect is_paused_at(tab, "06:20") and setting(tab, north_into_birch) == "stop"
}

test "the clock stops for a rewind, and closing it or declining changes nothing" {
  tab = start_paused(busy_7)
  tab.click("1×")
  wait(8s)
  tab.click("Rewind")
  wait(30s)
  expect tab.is_visible("The line at 06:05") and tab.count(css("dialog .car")) == 4
  work_from_minute(tab, 0)
  tab.click("Cancel")
  wait(30s)
  expect tab.is_visible("The line at 06:00") and tab.count(css("dialog .car")) == 0
  tab.click("Close")
  expect text(tab, ".clock") == "06:05"
  wait(3s)
  expect text(tab, ".clock") == "06:07" and not tab.is_visible("Practice")
}

test "going back from a delay leaves five minutes to put it right, for no best score" {
  set_time_limit(180s)
  tab = start_paused(busy_7)
  tab.click(into_alder)
  run_to(tab, "06:30")
  end_shift(tab)
  tab.click(in_row("06:08", "Go back"))
  tab.click("Make it practice")
  expect is_paused_at(tab, "06:03")
  tab.click(out_of_alder)
  clear_through(tab, "southbound", ["Birch", "Cedar"])
  run_to(tab, "06:35")
  end_shift(tab)

  // It ran at one speed, and was delivered at tick 298, which is 06:29.
  expect tab.attribute(css("[data-path='11']"), "points") == "10,-1 298,95"
  expect not rows(tab, "Delays").any(row => row.starts_with("Passenger 11"))
  expect tab.texts(css(".stats dd"))[0] == "100 of 1000" and tab.is_visible("Practice")
  expect text(tab, ".tally") == "Busy timetable 7 · your best is 0"
  report = text(tab, "header, .report")
  tab.reload()
  expect text(tab, ".outlook") == "10 trains. Same number, same trains."
  tab.click("See the last report")
  wait(1s)
  expect text(tab, "header, .report") == report and tab.stored(:local, "scores") is none
}

test "going back from a delay in the first five minutes gives the start of the shift" {
  set_time_limit(120s)
  tab = start_paused(busy_7)
  run_to(tab, "06:03")
  tab.click("Stop 11")
  run_to(tab, "06:06")
  end_shift(tab)
  tab.click(in_row("06:03", "Go back"))
  tab.click("Make it practice")
  expect is_paused_at(tab, "06:00") and tab.is_disabled("Take back")
}

test "going back forgets the points that came after, but a best that was earned stands" {
  set_time_limit(180s)
  tab = after_earning_100()
  work_from_minute(tab, 20)
  tab.click("Make it practice")
  expect text(tab, ".tally") == "0 of 10 delivered · 0 points" and status(tab, 11) == "Running"
  end_shift(tab)
  expect tab.texts(css(".stats dd"))[0] == "0 of 1000" and tab.is_visible("Practice")
  expect text(tab, ".tally") == "Busy timetable 7 · your best is 100"
  tab.click("Work it again")
  expect text(tab, ".clock") == "06:00" and not tab.is_visible("Practice")
}
