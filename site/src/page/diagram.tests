// The diagram under the map, during a shift.
import test_tabs { css, wait }
import ./playing { meet_at_cedar, quiet_1, start_running }

with test_tabs

test "the diagram draws each path, where the trains met and where they began to wait" {
  tab = start_running(quiet_1)
  meet_at_cedar(tab)

  // 11 is due at tick 10 and takes 3 ticks a post. 42 is due at 110 and takes 5.
  expect tab.attribute(css("[data-path='11']"), "points")?.starts_with("10,-1 241,76 ") == true
  expect tab.attribute(css("[data-path='42']"), "points")?.starts_with("110,96 235,71 ") == true
  expect tab.attribute(css(".plot .meeting"), "data-tip")
    == "06:23, Cedar: Meet of Passenger 11 and Freight 42."

  // 11 gets beyond 42 at post 73. That's tick 232 of the 1800 shown, and 74 posts down out of 97.
  expect tab.attribute(css(".anchor"), "x") == "12.89%"
    and tab.attribute(css(".anchor"), "y") == "76.29%"
  expect tab.count(css(".plot .delay")) == 2
  expect tab.attribute(css(".delay[cx='13.39%'][cy='79.38%']"), "data-tip")
    == "06:24, Cedar: Passenger 11 lost 6 min. Signal left at stop."
}

test "after an hour and a half, the diagram scrolls to keep the present central" {
  tab = start_running(quiet_1)
  tab.click("4×")
  wait(40s)
  expect tab.attribute(css(".now"), "x1") == "50.00%"
  expect tab.texts(css(".hour")) == ["07:00", "08:00", "09:00"]
}
