// Clicks on a train, which may move on while the button or the finger is down.
import random
import test_tabs { BrowserTab, css, open_tab, wait }
import ../attempt { Attempt }
import ../cut { Cut }
import ../geometry { Spot, beside, offset_of }
import ../line { line_length }
import ../orders { Order }
import ./playing {
  answer, busy_7, go_on_with, middle, quiet_1, run_to, saved_text, start_paused, start_running,
  status, text, worked_carelessly,
}
import ../saved_shift
import ../timetable { Duty, timetable }
import ../views/cars { track_under, travel }

with test_tabs

test "a click between two cars uncouples them, and backing up couples them again" {
  coupler = "Uncouple car 2 of 11 from car 1 of 11"
  tab = start_running(quiet_1)
  wait(12s)
  tab.click(coupler)
  expect not tab.is_visible(coupler) and tab.count(css(".coupler")) == 2
  tab.click("Reverse engine 11")
  wait(1s)
  expect tab.is_visible(coupler)
}

test "a click on a moving train stops it" {
  tab = start_running(quiet_1)
  wait(5s)
  expect tab.count(css(".coupler")) == 0
  tab.click(css(".car", text: "11"))
  wait(1s)
  expect tab.count(css(".coupler")) == 3
}

// The shift is running at this speed, and the minute has just begun.
fn running_at(time: Str, speed: Int, size: (Int, Int) = (1280, 800)) -> BrowserTab {
  tab = start_paused(busy_7)
  tab.resize(size.0, size.1)
  run_to(tab, time)
  tab.click("{speed}×")
  tab.set_frame_rate(20)
  tab
}

fn car(number: Str) -> Text { css(".car", text: number) }

// The middle of the target, measured from the corner of the map's frame.
fn place_of(tab: BrowserTab, target: Str) -> (F64, F64) {
  (frame, (x, y)) = (tab.bounding_box(css(".frame")), middle(tab.bounding_box(target)))
  (x - frame.x, y - frame.y)
}

fn press_mouse(tab: BrowserTab, place: (F64, F64)) {
  tab.point_at(css(".frame"), place.0, place.1)
  tab.pointer_down()
}

fn expect_stopped_whole(tab: BrowserTab) {
  expect status(tab, 11).ends_with("Waiting for orders") and tab.count(css(".coupler")) == 3
}

test "an ordinary click on a train that's running at 4× stops it, and is one order" {
  set_time_limit(120s)
  (number, held) = each(("1", 100ms), ("3", 300ms))
  tab = running_at("06:03", 4)
  press_mouse(tab, place_of(tab, car(number)))
  wait(held)
  tab.pointer_up()
  expect answer(tab) == "Passenger 11 will stop."
  wait(375ms)
  expect_stopped_whole(tab)
  tab.click("Take back")
  tab.click("Make it practice")
  expect answer(tab).ends_with("to stop Passenger 11.") and tab.is_disabled("Take back")
}

test "a press that's held for three minutes stops the train, and uncouples nothing" {
  set_time_limit(120s)
  tab = running_at("06:05", 1)
  press_mouse(tab, place_of(tab, car("1")))
  wait(4.5s)
  expect text(tab, ".clock") == "06:08"
  tab.pointer_up()
  wait(1.5s)
  expect_stopped_whole(tab)
}

test "a finger that scrolls the page from a running train gives no order" {
  set_time_limit(120s)
  tab = running_at("06:03", 1, size: (390, 800))
  (x, y) = place_of(tab, car("11"))
  top = tab.bounding_box(css(".frame")).y
  tab.finger_down(css(".frame"), x, y)
  tab.finger_move(css(".frame"), x, y - 120.0)
  tab.finger_up()
  expect tab.bounding_box(css(".frame")).y < top
  run_to(tab, "06:07")
  expect status(tab, 11) == "Waiting to enter Alder" and tab.is_disabled("Take back")
}

test "a click that begins on a standing train only stops it if it has set off by the end" {
  set_time_limit(120s)
  tab = start_paused(busy_7)
  run_to(tab, "06:03")
  tab.click("Stop 11")
  run_to(tab, "06:04")
  tab.click("Ahead 11")
  press_mouse(tab, place_of(tab, car("11")))
  tab.pointer_up()
  tab.pointer_down()
  expect answer(tab) == "Passenger 11 will go ahead."
  tab.set_frame_rate(20)
  tab.press("1")
  wait(300ms)
  tab.pointer_up()
  expect answer(tab) == "Passenger 11 will stop."
}

const duty = Duty { traffic: :rush, seed: 3 }
const map = css("[aria-label='Map of the line']")

// A moment of a shift, and a cut that's moving then. It's too far from the tunnels to be out of
// reach by the end of a press.
fn on_the_move(edit rng: random.Rng) -> (Attempt, Cut) {
  loop {
    attempt = worked_carelessly(edit rng, duty, 20 + rng.below(600))
    cut = rng.choice(attempt.history.shift.railroad.cuts) else continue
    if cut.is_rolling() and cut.cells.all(cell => 8 <= cell.post < line_length - 8) {
      return (attempt, cut)
    }
  }
}

// Anywhere on any of its cars, right up to the couplings.
fn spot_on(edit rng: random.Rng, attempt: Attempt, cut: Cut) -> Spot {
  cell = cut.cell_of(rng.below(cut.cars.size))
  post = F64(cell.post) + travel(cut, 0.0) + 0.9 * (rng.float() - 0.5)
  track = track_under(attempt.history.shift.railroad, cell)
  beside(post, offset_of(track, post) + 12.0 * (rng.float() - 0.5))
}

fn orders_since(tab: BrowserTab, before: Attempt) -> List<Order> {
  :shift(_, after) = saved_shift.read(saved_text(tab)) else panic("The shift can't be read.")
  after.history.moves[before.history.moves.size..].map(move => move.order)
}

type Gesture = click | drag_to_a_signal | drag_off_the_map | tap | swipe | right_click

test "any click or tap that begins on a moving train gives the one order to stop it" {
  set_time_limit(300s)
  gesture = each(Gesture.all)
  var rng = random.new(Int(gesture))
  tab = open_tab("/")
  tab.set_frame_rate(10)
  for speed in ["paused", "1×", "2×", "4×", "4×", "4×"] {
    (attempt, cut) = on_the_move(edit rng)
    (spot, held) = (spot_on(edit rng, attempt, cut), 100ms * rng.below(8))
    go_on_with(tab, duty, attempt)
    if speed != "paused" { tab.click(speed) }
    tab.point_at(map, spot.x, spot.y)
    match gesture {
      :click | :drag_to_a_signal | :drag_off_the_map => {
        tab.pointer_down()
        wait(held)
        if gesture == :drag_to_a_signal { tab.hover("Birch southbound home signal") }
        if gesture == :drag_off_the_map { tab.hover("End shift") }
        tab.pointer_up()
      }
      :tap | :swipe => {
        tab.finger_down(map, spot.x, spot.y)
        wait(held)
        if gesture == :swipe { tab.finger_move(map, spot.x, spot.y - 80.0) }
        tab.finger_up()
      }
      :right_click => tab.right_click(map)
    }

    train = cut.driver() else panic("It's moving with no engine.")
    expected: List<Order> = if gesture is :swipe | :right_click { [] } else { [:halt(train)] }
    expect orders_since(tab, attempt) == expected
  }
}

// At 06:06, 11 is about to stop at Alder. Its couplers then come up along the whole train.
test "a press on a moving train never uncouples it, wherever along it the train comes to rest" {
  set_time_limit(300s)
  is_finger = each(true, false)
  var attempt = Attempt(timetable(busy_7.traffic, busy_7.seed))
  for _ in 0..60 { attempt.tick() }
  tab = open_tab("/")
  tab.set_frame_rate(10)

  // The last is between two cars, and beside their drawbars.
  for (post, offset) in [
    (13.5, 0.0), (14.0, 0.0), (14.5, 0.0), (15.0, 0.0), (15.5, 0.0), (15.17, 6.0),
  ] {
    spot = beside(post, offset)
    go_on_with(tab, busy_7, attempt)
    tab.click("4×")
    tab.point_at(map, spot.x, spot.y)
    if is_finger { tab.finger_down(map, spot.x, spot.y) } else { tab.pointer_down() }
    wait(300ms)
    expect tab.count(css(".coupler")) == 3
    if is_finger { tab.finger_up() } else { tab.pointer_up() }
    expect orders_since(tab, attempt) == [:halt(attempt.history.trains[0])]

    // The next one begins on a standing train.
    coupler = "Uncouple car 2 of 11 from car 1 of 11"
    if is_finger { tab.tap(coupler) } else { tab.click(coupler) }
    expect tab.count(css(".coupler")) == 2
  }
}
