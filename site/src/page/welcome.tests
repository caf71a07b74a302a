// The first screen: choosing a timetable, and its best score.
import test_tabs { css, open_tab, wait }
import ./playing { clear_through, end_shift, quiet_1, start_running, status }

with test_tabs

test "a shift needs a timetable number, and its address brings the same trains again" {
  tab = open_tab("/?traffic=nonsense&timetable=-3")
  tab.click("Rush")
  for mistake in ["", "0", "seven"] {
    tab.type("Timetable number", mistake)
    tab.press_in("Timetable number", "enter")
    expect tab.is_disabled("Start the shift")
  }

  tab.type("Timetable number", "77")
  tab.click("Start the shift")
  expect tab.address() == "/?traffic=rush&timetable=77" and tab.count(css(".entry")) == 14
  friend = open_tab(tab.address(), browser: "friend")
  friend.click("Start the shift")
  expect friend.texts(css(".entry")) == tab.texts(css(".entry"))

  // The page draws the same random numbers as timetable.tests does, right up to the last train.
  expect status(friend, 53) == "Due at 10:19"
}

test "a timetable's best score is kept, and a worse one doesn't replace it" {
  set_time_limit(120s)
  tab = start_running(quiet_1)
  clear_through(tab, "southbound", ["Cedar", "Birch", "Alder"])
  tab.click("4×")
  wait(13s)
  end_shift(tab)
  tab.click("Work it again")
  end_shift(tab)
  expect tab.texts(css(".tally")) == ["Quiet timetable 1 · your best is 100"]
  tab.reload()
  expect tab.texts(css(".outlook")) == ["6 trains. Your best is 100 points."]
  tab.type("Timetable number", "2")
  expect tab.texts(css(".outlook")) == ["6 trains. Same number, same trains."]
  tab.type("Timetable number", "1")
  tab.click("Busy")
  expect tab.texts(css(".outlook")) == ["10 trains. Same number, same trains."]
}

test "a best score that was saved by an earlier version of the page is still found" {
  tab = open_tab("/?traffic=rush&timetable=77")
  tab.store(:local, "scores", `{"best":{"rush 77":1234}}`)
  tab.reload()
  expect tab.texts(css(".outlook")) == ["14 trains. Your best is 1234 points."]
}
