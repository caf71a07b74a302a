// Presses on a train, which moves on while the button or the finger is down.
import test_tabs { BrowserTab, css, wait }
import ./playing { middle, run_to, start, status, text }

with test_tabs

// The shift is running at this speed, and the minute has just begun.
fn running_at(time: Str, speed: Int, size: (Int, Int) = (1280, 800)) -> BrowserTab {
  tab = start()
  tab.resize(size.0, size.1)
  run_to(tab, time)
  tab.click("{speed}×")
  tab.set_frame_rate(20)
  tab
}

fn car(number: Str) -> Text { css(".car", text: number) }

// The middle of the target, measured from the corner of the map's frame.
fn place_of(tab: BrowserTab, target: Str) -> (F64, F64) {
  (frame, (x, y)) = (tab.bounding_box(css(".frame")), middle(tab.bounding_box(target)))
  (x - frame.x, y - frame.y)
}

fn press_mouse(tab: BrowserTab, place: (F64, F64)) {
  tab.point_at(css(".frame"), place.0, place.1)
  tab.pointer_down()
}

fn expect_stopped_whole(tab: BrowserTab) {
  expect status(tab, 11).ends_with("Waiting for orders") and tab.count(css(".coupler")) == 3
}

test "an ordinary click on a train that's running at 4× stops it, and is one order" {
  set_time_limit(120s)
  (number, held) = each(("1", 100ms), ("3", 300ms))
  tab = running_at("06:03", 4)
  press_mouse(tab, place_of(tab, car(number)))
  wait(held)
  tab.pointer_up()
  expect text(tab, ".answer") == "Passenger 11 will stop."
  wait(375ms)
  expect_stopped_whole(tab)
  tab.click("Take back")
  tab.click("Make it practice")
  expect text(tab, ".answer").ends_with("to stop Passenger 11.") and tab.is_disabled("Take back")
}

test "a press that's held for three minutes stops the train, and uncouples nothing" {
  set_time_limit(120s)
  tab = running_at("06:05", 1)
  press_mouse(tab, place_of(tab, car("1")))
  wait(4.5s)
  expect text(tab, ".clock") == "06:08"
  tab.pointer_up()
  wait(1.5s)
  expect_stopped_whole(tab)
}

test "a finger that scrolls the page from a running train gives no order" {
  set_time_limit(120s)
  tab = running_at("06:03", 1, size: (390, 800))
  (x, y) = place_of(tab, car("11"))
  top = tab.bounding_box(css(".frame")).y
  tab.finger_down(css(".frame"), x, y)
  tab.finger_move(css(".frame"), x, y - 120.0)
  tab.finger_up()
  expect tab.bounding_box(css(".frame")).y < top
  run_to(tab, "06:07")
  expect status(tab, 11) == "Waiting to enter Alder" and tab.is_disabled("Take back")
}
