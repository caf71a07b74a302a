// What can be seen of the page, in windows of many sizes.
import random
import test_tabs { BoundingBox, BrowserTab, css, open_blank_tab, role, wait }
import ./interlocking { signals_at }
import ./line { switch_count }
import ./page/playing {
  address_of, answer, arrange_a_meeting, begin_lesson, busy_7, clear_through, end_shift, go_on_with,
  middle, run_to, start_paused, text, wait_for_ring, worked_carelessly,
}
import ./timetable { Duty }
import ./words

with test_tabs

fn is_within(box: BoundingBox, outer: BoundingBox) -> Bool {
  outer.x <= box.x
    and box.x + box.width <= outer.x + outer.width
    and outer.y <= box.y
    and box.y + box.height <= outer.y + outer.height
}

fn is_in_dialog(tab: BrowserTab, target: Str) -> Bool {
  is_within(tab.bounding_box(target), tab.bounding_box(css("dialog")))
}

test "Help opens at its top every time, by the button or by the key" {
  set_time_limit(120s)
  (width, height) = each((1366, 650), (390, 800))
  signals = role(:heading, "Signals")
  tab = start_paused(busy_7)
  tab.resize(width, height)
  tab.click("Help")
  wait(1s)
  expect is_in_dialog(tab, signals)
  tab.scroll_by(css("dialog"), 0.0, 2000.0)
  wait(1s)
  expect not is_in_dialog(tab, signals)
  tab.click("Back to work")
  tab.press("?")
  wait(1s)
  expect is_in_dialog(tab, signals)
  tab.press("enter")
  wait(1s)
  expect tab.count(css("dialog")) == 0
}

test "in any window, every dialog of a shift opens at its top, with its first words in view" {
  set_time_limit(240s)
  texts = css("dialog :is(h2, h3, p, label)")
  tab = start_paused(busy_7)
  run_to(tab, "06:07")
  tab.click("Uncouple car 2 of 11 from car 1 of 11")
  clear_through(tab, "southbound", ["Alder", "Birch", "Cedar"])
  run_to(tab, "06:32")
  for (width, height) in [(320, 568), (568, 320), (667, 375), (844, 390), (1366, 650)] {
    tab.resize(width, height)
    for opener in ["Help", "Rewind", "Take back", "End shift", "Write off"] {
      tab.click(opener)
      wait(500ms)
      first_words = tab.bounding_boxes(texts)[0]
      expect is_within(first_words, tab.bounding_box(css("dialog")))
      tab.scroll_by(css("dialog"), 0.0, -500.0)
      expect tab.bounding_boxes(texts)[0] == first_words
      tab.press("escape")
      wait(500ms)
    }
  }
}

// All that holds a table's words, and the box that it would scroll sideways in.
const cells = css("tbody :is(th, td), table button, table button *, :has(> table)")

test "the table of meetings names both trains in full" {
  set_time_limit(240s)
  tab = start_paused(busy_7)
  arrange_a_meeting(tab)
  run_to(tab, "06:40")
  end_shift(tab)
  tab.click(role(:tab, "Meetings"))
  for width in [320, 800, 1200, 1366, 2560] {
    tab.resize(width, 768)
    wait(250ms)
    expect tab.texts(css("tbody :is(th, td)"))
      == ["Passenger 11 and Freight 42", "06:35", "Birch", "Meet"]
    expect not tab.overflows_horizontally(cells)
  }
}

test "no words in the report's tables are cut short, in any window and however they're sorted" {
  set_time_limit(300s)

  // This shift has 51 delays, of every reason and at all sorts of places.
  duty = Duty { traffic: :rush, seed: 3 }
  var rng = random.new(4)
  tab = open_blank_tab()

  // A touch screen has larger lettering.
  if each(false, true) { tab.add_touch_screen() }
  tab.visit("/")
  tab.set_frame_rate(4)
  go_on_with(tab, duty, worked_carelessly(edit rng, duty, 4800))
  for (sheet, rows) in [("Delays", 51), ("Meetings", 2), ("Trains", 14)] {
    tab.click(role(:tab, sheet))
    expect tab.count(css("tbody tr")) == rows

    // The layout changes at some of these, and the rest are drawn.
    edges = [320, 640, 641, 767, 768, 769, 1199, 1200, 2560]
    for width in List.filled_by(8, _ => 320 + rng.below(1200)) + edges {
      tab.resize(width, 768)
      wait(250ms)
      expect not tab.overflows_horizontally(cells) and not tab.overflows_horizontally(css("html"))
    }

    tab.key_down("shift")
    for heading in tab.texts(css("thead button")) {
      tab.click(css("thead button", text: heading))
      expect not tab.overflows_horizontally(cells)
    }

    tab.key_up("shift")
  }
}

const sideways = [(844, 390), (800, 390), (667, 375), (960, 540)]

// The first screen of a phone of this size, and its window.
fn phone(size: (Int, Int)) -> (BrowserTab, BoundingBox) {
  tab = open_blank_tab()
  tab.add_touch_screen()
  tab.resize(size.0, size.1)
  tab.visit(address_of(busy_7))
  tab.set_frame_rate(4)
  (tab, BoundingBox { x: 0.0, y: 0.0, width: F64(size.0), height: F64(size.1) })
}

// Unlike `tap`, this never scrolls to its target.
fn tap_where_it_is(tab: BrowserTab, target: Str, window: BoundingBox) {
  (box, frame) = (tab.bounding_box(target), tab.bounding_box(css(".frame")))
  expect is_within(box, window)
  (x, y) = middle(box)
  tab.finger_down(css(".frame"), x - frame.x, y - frame.y)
  tab.finger_up()
}

test "on a phone on its side, the whole line is in view, and every signal and lever can be tapped" {
  set_time_limit(240s)
  (tab, window) = phone(each(sideways))
  tab.click("Start the shift")
  tab.press("p")
  for target in [css(".portal"), "End shift", css(".answer")] {
    expect tab.bounding_boxes(target).all(box => is_within(box, window))
  }

  for switch in 0..switch_count {
    signals = signals_at(switch).map(signal => words.signal_name(signal))
    for control in signals.flat_map(name => [name, name]) + [words.switch_name(switch)] {
      tap_where_it_is(tab, control, window)
      expect answer(tab).starts_with("{control} is ")
    }
  }
}

fn expect_advice_in_view(tab: BrowserTab, window: BoundingBox) {
  advice = tab.bounding_box(css(".advice"))
  expect is_within(advice, window)
    and is_within(advice, tab.bounding_box(css("[aria-label='Lesson']")))
  expect not tab.bounding_boxes(css(".answer, .frame")).any(box => box.overlaps(advice))
}

test "on a phone on its side, each step of the lesson has its advice and its ring in view" {
  set_time_limit(300s)
  (tab, window) = phone(each(sideways))
  begin_lesson(tab)
  for step in 0..21 {
    wait_for_ring(tab)
    expect tab.attribute(css("progress"), "value") == "{step}"
    expect_advice_in_view(tab, window)
    ring = tab.bounding_box(css(".marker"))
    expect not tab.bounding_boxes(css(".answer, [aria-label='Lesson']"))
      .any(it => it.overlaps(ring))
    tap_where_it_is(tab, css(".marker"), window)
  }

  expect text(tab, ".advice").ends_with("signal each one to its tunnel.")
  expect_advice_in_view(tab, window)
}

// Gives the tab the shape of some phone on its side, or of a small window that's as low.
fn turn_sideways(edit rng: random.Rng, tab: BrowserTab) -> BoundingBox {
  width = 568 + rng.below(432)
  height = 320 + rng.below(min(width, 641) - 320)
  tab.resize(width, height)
  wait(250ms)
  BoundingBox { x: 0.0, y: 0.0, width: F64(width), height: F64(height) }
}

// The header, the map, the answer line and any advice are in view, and none covers another.
fn expect_desk_in_view(tab: BrowserTab, window: BoundingBox) {
  parts = tab.bounding_boxes(
    css("header > :not(h1), .frame, .answer, .advice, [aria-label='Lesson'] button")
  )
  for index, part in parts {
    expect is_within(part, window) and not parts[..index].any(other => other.overlaps(part))
  }

  frame = tab.bounding_box(css(".frame"))
  expect tab.bounding_boxes(css(".ballast, .portal, .halo")).all(box => is_within(box, frame))
  expect frame.height > 0.5 * window.height
  expect not tab.overflows_horizontally(css("html, header button, .answer, .advice"))
}

test "in any low window, the whole desk is in view, and no answer moves the map" {
  set_time_limit(300s)
  (tab, _) = phone((844, 390))
  tab.click("Start the shift")
  tab.click("Alder southbound home signal")
  run_to(tab, "06:10")
  var rng = random.new(1)
  for _ in 0..12 {
    window = turn_sideways(edit rng, tab)
    map = tab.bounding_boxes(css(".frame, .ballast, .answer"))

    // These give the longest answer, a refusal, and going back, which adds a badge to the header.
    for control in ["Alder northbound home signal", "Alder south switch", "Take back"] {
      tab.click(control)
      if tab.is_visible("Make it practice") { tab.click("Make it practice") }
      expect_desk_in_view(tab, window)
      expect tab.bounding_boxes(css(".frame, .ballast, .answer")) == map
    }
  }
}

test "in any low window, the whole desk is in view at each step of the lesson" {
  set_time_limit(300s)
  (tab, _) = phone((844, 390))
  begin_lesson(tab)
  var rng = random.new(2)
  for _ in 0..21 {
    wait_for_ring(tab)
    window = turn_sideways(edit rng, tab)
    expect_desk_in_view(tab, window)
    map = tab.bounding_box(css(".ballast"))
    tab.click("Do it for me")
    expect_desk_in_view(tab, window)
    expect tab.bounding_box(css(".ballast")) == map
  }
}
