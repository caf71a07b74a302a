// What can be done, and found out, with keys alone.
import test_tabs { css, in_row, wait }
import ./playing {
  busy_7, end_shift, into_alder, is_paused_at, meet_at_cedar, quiet_1, run_to, start_paused,
  start_running,
}

with test_tabs

test "keys pause the shift and open the help, and orders work during a pause" {
  tab = start_running(quiet_1)
  tab.press("?")
  wait(10s)
  tab.click("Back to work")
  tab.press("p")
  wait(10s)
  tab.click(into_alder)
  expect tab.texts(css(".clock")) == ["06:00"] and tab.count(css(".route")) == 1
  tab.press("2")
  expect tab.attribute("2×", "aria-pressed") == "true"
}

test "every way of going back works by keyboard, and Help explains them" {
  set_time_limit(120s)
  tab = start_paused(busy_7)
  tab.press("?")
  for words in ["“Take back”", "“Rewind”", "“Work from here”", "“Go back”", "the latest order"] {
    expect tab.has_text(css("dialog"), words)
  }

  tab.press("escape")
  tab.click(into_alder)
  run_to(tab, "06:12")
  tab.press_in("Rewind", "enter")
  for key in ["left", "tab", "enter"] { tab.press(key) }
  tab.press_in("Make it practice", "enter")
  expect is_paused_at(tab, "06:11") and tab.is_focused("Rewind")
  end_shift(tab)
  tab.press_in(in_row("06:08", "Go back"), "enter")
  expect is_paused_at(tab, "06:03")

  // The keys still work once the button that had the focus is disabled.
  tab.press_in("Take back", "enter")
  expect is_paused_at(tab, "06:00")
  tab.press("2")
  expect tab.attribute("2×", "aria-pressed") == "true"
}

test "during a shift, the keyboard can find out why a train is late" {
  set_time_limit(120s)
  tab = start_running(quiet_1)
  wait(12s)
  tab.click("Pause")
  tab.press_in("Ahead 11", "tab")
  wait(1s)
  expect tab.is_visible("06:06, North of Alder: Passenger 11 lost 1 min. Signal left at stop.")
}

test "everything on the desk that has a tooltip can be reached by the keyboard" {
  tab = start_running(quiet_1)
  meet_at_cedar(tab)
  expect tab.count(css(".plot [data-tip]")) == 3
  expect tab.count(css("[data-tip]:not(button, [tabindex='0'])")) == 0
}
