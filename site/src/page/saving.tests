// The saved shift: reloads, other tabs, damage, and a browser that won't save.
import test_tabs { BrowserTab, css, open_tab, role, wait }
import ./playing {
  address_of, after_earning_100, after_three_orders, begin_lesson, busy_7, clear_through, end_shift,
  expect_deliveries_after_the_meeting, expect_third_order_taken_back, first_screen, into_alder,
  is_paused_at, quiet_1, run_to, saved_text, setting, start_paused, start_running, status, text,
  work_from_minute,
}

with test_tabs

// All that the map, the roster and the diagram say, and where 11's engine is.
fn desk_as_seen(tab: BrowserTab) -> List<Text?> {
  [
    text(tab, "header, .roster, .diagram"),
    tab.attribute(css(".car", text: "11"), "transform"),
    tab.attribute(css("[data-path='11']"), "points"),
    tab.attribute(css(".now"), "x1"),
    tab.attribute(css(".plot .delay"), "data-tip"),
    setting(tab, "Birch north switch"),
  ]
}

test "a shift survives a reload, the lesson and another address, and can still go back" {
  set_time_limit(120s)
  offer = "Go on with Busy timetable 7, 06:15"
  tab = after_three_orders()
  seen = desk_as_seen(tab)
  tab.reload()
  expect tab.browser_messages().is_empty()
  begin_lesson(tab)
  tab.click("Do it for me")
  wait(3s)
  tab.click("Pause")
  tab.click("Leave lesson")
  tab.visit("/?traffic=quiet&timetable=3")
  wait(5s)
  tab.click("Start the shift")
  expect tab.has_text(css("dialog"), "Replace the saved shift?")
  tab.click("Cancel")
  tab.click(offer)
  expect is_paused_at(tab, "06:15") and not tab.is_visible("Practice")
  expect desk_as_seen(tab) == seen and tab.address() == "/?traffic=busy&timetable=7"
  tab.click("Take back")
  tab.click("Make it practice")
  expect_third_order_taken_back(tab)
  tab.reload()
  tab.click("Go on with Busy timetable 7, 06:12")
  expect tab.is_visible("Practice")
  for _ in 0..2 { tab.press("z") }
  expect is_paused_at(tab, "06:00") and tab.is_disabled("Take back")
}

test "a shift is saved as it starts, at each minute and order, and on going back" {
  tab = first_screen(address: address_of(busy_7))
  onlooker = first_screen()
  expect onlooker.count(css(".offer, .alert")) == 0
  tab.click("Start the shift")
  expect text(onlooker, ".offer") == "Go on with Busy timetable 7, 06:00"
  wait(5.5s)
  expect text(onlooker, ".offer") == "Go on with Busy timetable 7, 06:03"
  tab.click("Rewind")
  work_from_minute(tab, 2)
  tab.click("Make it practice")
  expect text(onlooker, ".offer") == "Go on with Busy timetable 7, 06:02"
  tab.click(into_alder)
  onlooker.click(css(".offer"))
  expect setting(onlooker, into_alder) == "clear" and onlooker.is_visible("Practice")
}

test "a shift that's paused in the middle of a minute comes back at that instant" {
  tab = start_paused(busy_7)
  tab.click("1×")
  wait(5.5s)
  tab.click("Pause")

  // At 150 ms a tick, it's now tick 36.
  path = tab.attribute(css("[data-path='11']"), "points")
  expect path == "10,-1 36,7"
  tab.reload()
  tab.click("Go on with Busy timetable 7, 06:03")
  expect tab.attribute(css("[data-path='11']"), "points") == path
}

test "a shift that ends by itself is saved, and can't be worked from its last instant" {
  set_time_limit(120s)
  tab = start_paused(busy_7)
  tab.store(:local, "shift", saved_text(tab).replace(`"now":0`, `"now":4790`))
  tab.reload()
  tab.click("Go on with Busy timetable 7, 13:59")
  tab.click("1×")
  wait(3s)
  tab.reload()
  tab.click("See the last report")
  expect tab.is_visible("The line at 14:00") and tab.is_disabled("Work from here")
  work_from_minute(tab, 479)
  tab.click("Make it practice")
  expect is_paused_at(tab, "13:59")
}

// The page wrote this before exit signals set their switches. Passenger 11 and Freight 42 have met
// at Birch, and each was let out at 06:40 by a lever and then a signal.
const saved_with_levers = `{"duty":{"traffic":"busy","seed":7},"log":{"moves":[`
  + `{"tick":0,"order":{"signal":{"switch":0,"direction":"south","track":"main"}}},`
  + `{"tick":0,"order":{"signal":{"switch":1,"direction":"south","track":"main"}}},`
  + `{"tick":0,"order":{"throw":2}},`
  + `{"tick":0,"order":{"signal":{"switch":2,"direction":"south","track":"main"}}},`
  + `{"tick":0,"order":{"signal":{"switch":5,"direction":"north","track":"main"}}},`
  + `{"tick":0,"order":{"signal":{"switch":4,"direction":"north","track":"main"}}},`
  + `{"tick":0,"order":{"signal":{"switch":3,"direction":"north","track":"main"}}},`
  + `{"tick":400,"order":{"throw":3}},`
  + `{"tick":400,"order":{"signal":{"switch":3,"direction":"south","track":"siding"}}},`
  + `{"tick":400,"order":{"throw":2}},`
  + `{"tick":400,"order":{"signal":{"switch":2,"direction":"north","track":"main"}}},`
  + `{"tick":400,"order":{"signal":{"switch":4,"direction":"south","track":"main"}}},`
  + `{"tick":400,"order":{"signal":{"switch":5,"direction":"south","track":"main"}}},`
  + `{"tick":400,"order":{"signal":{"switch":1,"direction":"north","track":"main"}}},`
  + `{"tick":400,"order":{"signal":{"switch":0,"direction":"north","track":"main"}}}`
  + `],"now":450,"is_practice":false,"is_over":false}}`

test "a shift that was saved with a lever before each exit signal comes back as it was" {
  set_time_limit(180s)
  tab = first_screen()
  tab.store(:local, "shift", saved_with_levers)
  tab.reload()
  tab.click("Go on with Busy timetable 7, 06:45")
  expect_deliveries_after_the_meeting(tab)
}

test "with two tabs, the last to save wins whole, and neither changes the other's desk" {
  first = start_paused(busy_7)
  first.click(into_alder)
  second = first_screen(address: "/?traffic=quiet&timetable=3")
  second.click("Start the shift")
  second.click("Replace it")
  second.click("Cedar north switch")
  first.click("1×")
  wait(4s)
  second.click("Pause")
  wait(4s)
  first.click("Pause")
  expect text(first, ".clock") == "06:05" and setting(first, "Cedar north switch") == "main"
  expect text(second, ".clock") == "06:02" and setting(second, into_alder) == "stop"
  third = open_tab("/")
  expect text(third, ".offer") == "Go on with Busy timetable 7, 06:05"
  second.click("Birch north switch")
  third.click("Go on with Quiet timetable 3, 06:02")
  expect third.count(css(".entry")) == 6 and setting(third, into_alder) == "stop"
  expect ["Birch", "Cedar"].all(name => setting(third, "{name} north switch") == "siding")
}

test "two tabs that go on with one saved shift are two shifts, and only one that goes back is practice" {
  set_time_limit(180s)
  first = start_paused(busy_7)
  clear_through(first, "southbound", ["Alder", "Birch", "Cedar"])
  first.reload()
  second = open_tab("/")
  for tab in [first, second] { tab.click("Go on with Busy timetable 7, 06:00") }
  first.click("Take back")
  first.click("Make it practice")
  expect first.is_visible("Practice") and not second.is_visible("Practice")
  run_to(second, "06:35")
  end_shift(second)
  expect text(second, ".tally") == "Busy timetable 7 · your best is 100"
  expect first.is_visible("Practice") and not second.is_visible("Practice")
}

test "starting again only asks if the saved shift is unfinished, as another tab's may be" {
  set_time_limit(120s)
  tab = start_paused(busy_7)
  end_shift(tab)
  other = start_paused(busy_7)
  tab.click("Work it again")
  tab.click("Cancel")
  expect tab.count(css(".report")) == 1
  end_shift(other)
  tab.click("Work it again")
  expect tab.count(css("dialog")) == 0 and text(tab, ".clock") == "06:00"
}

test "a saved shift that's damaged isn't offered, and costs no best score" {
  set_time_limit(180s)
  tab = after_earning_100()
  for damage in 0..3 {
    tab.click(if damage == 0 { "Work it again" } else { "Start the shift" })
    wait(4s)
    tab.click("Stop 11")
    tab.reload()
    expect text(tab, ".offer") == "Go on with Busy timetable 7, 06:02"
    saved = saved_text(tab)
    damaged = [
      saved.first_bytes(saved.size / 2),
      saved.replace(`"number":11`, `"number":13`),
      saved.replace(`"now":`, `"now":48`),
    ]
    tab.store(:local, "shift", damaged[damage])
    tab.reload()
    expect text(tab, ".offer, .alert") == "The saved shift couldn't be read."
    expect text(tab, ".outlook") == "10 trains. Your best is 100 points."
  }
}

fn warnings(tab: BrowserTab) -> Int { tab.screen().split_text("won't save").count(_ => true) - 1 }

test "if the browser won't save, the game plays on and says so once" {
  set_time_limit(180s)
  tab = start_paused(busy_7)
  tab.set_storage_full(true)
  expect warnings(tab) == 0
  clear_through(tab, "southbound", ["Alder", "Birch", "Cedar"])
  expect warnings(tab) == 1
  run_to(tab, "06:35")
  expect warnings(tab) == 0 and status(tab, 11) == "Delivered, 100 points"
  tab.set_storage_full(false)
  tab.click("Alder north switch")
  tab.set_storage_full(true)
  end_shift(tab)
  expect warnings(tab) == 0 and tab.count(role(:alert)) == 0
  expect tab.texts(css(".stats dd"))[0] == "100 of 1000"
}

test "the browser asks before a reload throws a shift away" {
  tab = start_running(quiet_1)
  tab.set_storage_full(true)
  tab.click(into_alder)
  wait(5s)
  tab.reload()
  expect tab.browser_messages() == ["Leave site?"]
}

test "the browser asks at every stage of a shift that it won't save, and at no other time" {
  set_time_limit(180s)
  is_full = each(false, true)
  (clicks, is_at_work) = each(
    ("Shuffle", false),
    ("Learn how, step by step", false),
    ("Start the shift/Pause", true),
    ("Start the shift/Help", true),
    ("Start the shift/End shift", true),
    ("Start the shift/End shift/End it", false),
    ("Start the shift/End shift/End it/Work it again", true),
  )
  tab = first_screen()
  tab.set_storage_full(is_full)
  for button in clicks.split('/') {
    tab.click(button)
    wait(1s)
  }

  tab.reload()
  expect tab.browser_messages().has("Leave site?") == (is_at_work and is_full)
}

test "the browser stops asking before a reload once it saves again" {
  tab = start_paused(busy_7)
  tab.set_storage_full(true)
  run_to(tab, "06:02")
  tab.set_storage_full(false)
  run_to(tab, "06:03")
  tab.reload()
  expect tab.browser_messages().is_empty() and tab.is_visible("Go on with Busy timetable 7, 06:03")
}
