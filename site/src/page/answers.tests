// What the answer line says of a signal, a move and a pause.
import test_tabs { BrowserTab, css, wait }
import ./playing {
  answer, arrange_a_meeting, busy_7, clear_through, end_shift, into_alder, north_into_birch,
  north_out_of_birch, open_lesson, run_to, setting, start_paused, start_running, status,
  work_from_minute,
}

with test_tabs

test "the answer line stops saying that a signal is clear once a train has passed it" {
  tab = start_running(busy_7)
  tab.click(into_alder)
  wait(6s)
  expect answer(tab) == "{into_alder} is clear, and its route is locked."
  wait(18.5s)
  expect tab.texts(css(".clock")) == ["06:16"] and answer(tab) == "{into_alder} is at stop."
}

table wording(aspect: Str) -> Str {
  "clear" => "is clear"
  "slow"  => "allows a slow move"
  else    => "is at stop"
}

test "all through a saw-by, what the answer line says of a signal is what its lamp shows" {
  set_time_limit(180s)
  tab = open_lesson()
  var seen = Set<(Text, Text)>()
  for _ in 0..21 {
    tab.click("Do it for me")
    var at_click: Text? = none
    loop {
      if answer(tab).cut_text(" signal ") is (name, some(said)) {
        aspect = setting(tab, "{name} signal")
        expect said.starts_with(wording(aspect))
        if at_click is some(first) { _ = seen.add((first, aspect)) } else { at_click = aspect }
      }

      if not tab.is_visible("The trains are moving…") { break }
      wait(250ms)
    }
  }

  expect seen.has(("clear", "stop")) and seen.has(("slow", "stop"))
}

test "a train that's coupled tail to tail is told that it'll be hauled back, and won't stop" {
  set_time_limit(240s)
  backing = "Passenger 11 will back up, and stop when it's clear of a switch."
  tab = start_paused(busy_7)
  arrange_a_meeting(tab)
  run_to(tab, "06:40")
  tab.click("Birch southbound siding exit signal")
  run_to(tab, "06:46")
  for control in ["Birch south switch", north_into_birch, "Back 11"] { tab.click(control) }
  expect answer(tab) == backing
  run_to(tab, "07:05")
  expect status(tab, 11).ends_with("Waiting for orders | 5 cars too many")
  expect answer(tab) == backing
  tab.click(north_out_of_birch)
  tab.click("Back 11")
  expect answer(tab) == "Passenger 11 will be hauled back by engine 42, and won't stop at a switch."
  run_to(tab, "07:15")
  expect [11, 42].all(number => status(tab, number).contains("Waiting to enter Alder"))
}

test "an engine that's coupled nose to nose is told that it'll push ahead, and stop" {
  set_time_limit(240s)
  tab = start_paused(busy_7)
  clear_through(tab, "southbound", ["Alder"])
  tab.click("Birch southbound home signal")
  clear_through(tab, "northbound", ["Cedar"])
  run_to(tab, "06:40")
  tab.click(north_into_birch)
  run_to(tab, "06:48")
  tab.click(north_out_of_birch)
  tab.click("Ahead 42")
  expect answer(tab) == "Freight 42 will push ahead, and stop when it's clear of a switch."
  run_to(tab, "07:16")
  expect [11, 42].all(number => status(tab, number).contains("Waiting for orders"))
}

const greeting = "Click a signal to clear it, or a round lever to throw its switch."

test "the answer line stops saying that the shift is paused once the clock is started" {
  set_time_limit(120s)
  tab = start_paused(busy_7)
  run_to(tab, "06:02")
  tab.reload()
  tab.click("Go on with Busy timetable 7, 06:02")
  expect answer(tab) == "Here's your shift as it was at 06:02. It's paused."
  tab.click("1×")
  expect answer(tab) == greeting
  run_to(tab, "06:05")
  expect answer(tab) == greeting
  tab.click("Rewind")
  work_from_minute(tab, 3)
  tab.click("Make it practice")
  expect answer(tab) == "Back at 06:03, and paused. Later orders are forgotten."
  tab.press("p")
  expect answer(tab) == greeting
}

type Return = go_on | rewind | from_the_report | take_back | go_on_and_give_an_order

// Each of these leaves the shift paused.
fn come_back(tab: BrowserTab, way: Return) {
  match way {
    :go_on | :go_on_and_give_an_order => {
      tab.reload()
      tab.click(css(".offer"))
      if way != :go_on { tab.click(into_alder) }
    }
    :rewind | :from_the_report => {
      if way == :rewind { tab.click("Rewind") } else { end_shift(tab) }
      tab.click("Work from here")
    }
    :take_back => {
      tab.click(into_alder)
      tab.click("Take back")
    }
  }

  if tab.is_visible("Make it practice") { tab.click("Make it practice") }
}

test "however the clock is started, an answer that speaks of a pause gives way, and no other" {
  set_time_limit(180s)
  way = each(Return.all)
  tab = start_paused(busy_7)
  for starter in ["Pause", "1×", "2×", "4×", "p", "1", "2", "4"] {
    come_back(tab, way)
    said = answer(tab)
    expected = if said.contains("paused") { greeting } else { said }
    if starter.size == 1 { tab.press(starter) } else { tab.click(starter) }
    expect tab.attribute("Pause", "aria-pressed") == "false" and answer(tab) == expected
    tab.click("Pause")
    expect answer(tab) == expected
  }
}
