// Signals and switches.
import test_tabs { BrowserTab, css, wait }
import ./playing {
  answer, arrange_a_meeting, busy_7, clear_through, doing, end_shift,
  expect_deliveries_after_the_meeting, into_alder, is_paused_at, north_into_birch,
  north_out_of_birch, out_of_birch_siding, quiet_1, rows, run_to, saved_text, set_for_siding,
  setting, start_paused, start_running, status,
}

with test_tabs

test "a signal locks its switch, and a second click frees it" {
  tab = start_running(quiet_1)
  tab.click(into_alder)
  expect tab.count(css(".signal.clear")) == 1 and tab.count(css(".route")) == 1
  tab.click("Alder north switch")
  expect answer(tab).starts_with("That switch is locked in a route.")
  tab.press_in(into_alder, "enter")
  tab.click("Alder north switch")
  expect tab.attribute("Alder north switch", "data-tip") == "Switch, set for the siding"
  expect tab.count(css(".signal.clear")) == 0 and tab.count(css(".route")) == 0
}

test "each lamp shows its own signal's aspect, which is yellow for a route with cars on it" {
  from_the_south = "Alder northbound home signal"
  tab = start_running(quiet_1)
  tab.click(into_alder)
  expect tab.attribute(css(".control:has(.signal.clear)"), "aria-label") == into_alder
  wait(14s)
  tab.click(from_the_south)
  expect tab.attribute(css(".control:has(.signal.slow)"), "aria-label") == from_the_south
  expect tab.count(css(".signal.stop")) == 17 and tab.count(css(".route.slow")) == 1
}

test "a lever says that it's locked, and neither it nor its signal works under a passing train" {
  lever = "Alder north switch"
  tab = start_paused(busy_7)
  tab.click(lever)
  expect answer(tab) == "Alder north switch is set for the siding."
  tab.press_in(into_alder, "space")
  expect setting(tab, into_alder) == "clear"
  expect tab.attribute(lever, "data-tip") == "Switch, set for the siding and locked"
  run_to(tab, "06:07")
  tab.click(lever)
  expect answer(tab) == "A switch can't move while there's a car on it."
  tab.click(into_alder)
  expect answer(tab) == "There's a train across that signal."
}

test "a signal is refused while a train moves on its route, and lets one couple once it stands" {
  set_time_limit(120s)
  tab = start_paused(busy_7)
  clear_through(tab, "southbound", ["Alder"])
  clear_through(tab, "northbound", ["Cedar"])
  tab.click(north_into_birch)
  run_to(tab, "06:11")
  tab.click(north_out_of_birch)
  expect answer(tab) == "A train is moving on the route ahead."
  run_to(tab, "06:20")
  tab.click(north_out_of_birch)
  expect setting(tab, north_out_of_birch) == "slow"
  run_to(tab, "06:36")
  expect doing(tab, 42) == "Creeping up to couple"
  run_to(tab, "06:42")
  expect doing(tab, 42) == "Waiting for orders | 4 cars too many"
}

test "an exit signal sets its own switch as it clears, and leaves it as it goes back to stop" {
  main_exit = "Birch southbound main exit signal"
  tab = start_paused(busy_7)
  tab.click(out_of_birch_siding)
  expect setting(tab, out_of_birch_siding) == "clear"
  expect set_for_siding(tab) == ["Birch south switch"]
  expect answer(tab) == "{out_of_birch_siding} is clear, and its route is locked."
  tab.click(out_of_birch_siding)
  expect setting(tab, out_of_birch_siding) == "stop"
  expect set_for_siding(tab) == ["Birch south switch"]
  tab.click(main_exit)
  expect setting(tab, main_exit) == "clear" and set_for_siding(tab).is_empty()
}

test "an exit signal that's refused says why, moves no switch, and is no order" {
  (earlier, reason) = each(
    ("Birch northbound home signal", "That switch is locked in a route. Put its signal"),
    ("Cedar northbound main exit signal", "Another signal has that track locked. Put it"),
  )
  tab = start_paused(busy_7)
  tab.click(earlier)
  saved = saved_text(tab)
  tab.click(out_of_birch_siding)
  expect answer(tab) == "{reason} back to stop first."
  expect setting(tab, out_of_birch_siding) == "stop" and set_for_siding(tab).is_empty()
  expect saved_text(tab) == saved
}

// It's 06:40, paused. 11 is in Birch's siding and 42 on its main, and one click has let each out.
fn after_a_meeting() -> BrowserTab {
  tab = start_paused(busy_7)
  arrange_a_meeting(tab)
  run_to(tab, "06:40")
  expect [11, 42].all(number => status(tab, number).ends_with("Waiting to leave Birch"))
  expect set_for_siding(tab) == ["Birch north switch"]
  tab.click(out_of_birch_siding)
  tab.click(north_out_of_birch)
  tab
}

fn expect_both_let_out(tab: BrowserTab) {
  expect [out_of_birch_siding, north_out_of_birch].all(signal => setting(tab, signal) == "clear")
  expect set_for_siding(tab) == ["Birch south switch"]
}

// This is the example in README.md.
test "after a meeting, each train is let out with one click and no lever" {
  set_time_limit(180s)
  tab = after_a_meeting()
  expect_both_let_out(tab)
  clear_through(tab, "southbound", ["Cedar"])
  clear_through(tab, "northbound", ["Alder"])
  expect_deliveries_after_the_meeting(tab)
  end_shift(tab)
  expect rows(tab, "Meetings") == ["Passenger 11 and Freight 42 | 06:35 | Birch | Meet"]
}

test "a click that sets a switch and clears a signal is saved, and taken back, as one order" {
  set_time_limit(180s)
  tab = after_a_meeting()
  tab.reload()
  tab.click("Go on with Busy timetable 7, 06:40")
  expect is_paused_at(tab, "06:40")
  expect_both_let_out(tab)
  tab.click("Take back")
  tab.click("Make it practice")
  expect answer(tab) == "Took back the order of 06:40 to clear {north_out_of_birch}."
  expect setting(tab, north_out_of_birch) == "stop" and setting(tab, out_of_birch_siding) == "clear"
  expect set_for_siding(tab) == ["Birch north switch", "Birch south switch"]
  tab.click("Take back")
  expect setting(tab, out_of_birch_siding) == "stop"
  expect set_for_siding(tab) == ["Birch north switch"]
}

test "a home signal follows its switch, and an exit signal that sets its own starts a halted train" {
  set_time_limit(120s)
  tab = start_paused(busy_7)
  tab.click("Alder north switch")
  tab.click(into_alder)
  expect set_for_siding(tab) == ["Alder north switch"]
  run_to(tab, "06:10")
  tab.click("Stop 11")
  run_to(tab, "06:15")
  expect status(tab, 11).ends_with("Waiting for orders")
  tab.click("Alder southbound siding exit signal")
  expect set_for_siding(tab) == ["Alder north switch", "Alder south switch"]
  run_to(tab, "06:21")
  expect status(tab, 11).ends_with("Waiting to enter Birch")
}

test "an exit signal that sets its switch shows yellow if cars are standing on its route" {
  set_time_limit(120s)
  tab = start_paused(busy_7)
  clear_through(tab, "southbound", ["Alder", "Birch"])
  run_to(tab, "06:30")
  expect status(tab, 11).ends_with("Waiting to enter Cedar")
  tab.click(out_of_birch_siding)
  expect set_for_siding(tab) == ["Birch south switch"]
  expect setting(tab, out_of_birch_siding) == "slow"
}
