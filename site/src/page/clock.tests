// The shift's clock.
import test_tabs { css, wait }
import ./playing { quiet_1, start_running }

with test_tabs

// At normal speed, a minute on the railroad takes a second and a half.
test "the clock keeps to the chosen speed, and stops for a pause" {
  tab = start_running(quiet_1)
  wait(4s)
  expect tab.texts(css(".clock")) == ["06:02"]
  tab.click("Pause")
  wait(10s)
  expect tab.texts(css(".clock")) == ["06:02"]
  tab.click("4×")
  wait(4s)
  expect tab.texts(css(".clock")) == ["06:13"]
}

test "time stands still while the page asks, and goes on if the answer is no" {
  tab = start_running(quiet_1)
  tab.click("End shift")
  wait(30s)
  tab.click("Cancel")
  wait(4s)
  expect tab.texts(css(".clock")) == ["06:02"]
}
