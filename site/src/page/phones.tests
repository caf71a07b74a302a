// Phones, upright and on their sides, and other low windows.
import random
import test_tabs { BoundingBox, BrowserTab, css, open_blank_tab, wait }
import ../interlocking { signals_at }
import ../line { switch_count }
import ../words
import ./playing {
  address_of, answer, begin_lesson, busy_7, end_shift, first_screen, into_alder, is_within, middle,
  quiet_1, run_to, start_paused, start_running, text, wait_for_ring,
}

with test_tabs

test "the page fits a phone, where the map can still be tapped" {
  set_time_limit(120s)
  tab = start_running(quiet_1)
  tab.resize(390, 800)
  tab.click(into_alder)
  expect tab.count(css(".route")) == 1 and not tab.overflows_horizontally(css("html"))
  end_shift(tab)
  expect not tab.overflows_horizontally(css("html"))
}

// It's 06:16, and Passenger 11 stands at Alder.
fn upright_at_alder(size: (Int, Int)) -> BrowserTab {
  tab = start_running(busy_7)
  tab.resize(size.0, size.1)
  tab.click(into_alder)
  tab.click("4×")
  wait(6.25s)
  tab
}

test "on an upright phone, the stations' names and the cars' numbers are upright" {
  set_time_limit(120s)
  tab = upright_at_alder((390, 800))
  names = tab.bounding_boxes(css("text.name"))
  digits = tab.bounding_boxes(css(".car text:not(.engine)"))
  expect names.size == 3 and names.all(box => box.width > box.height)
  expect digits.size >= 3 and digits.all(box => box.width < box.height)
}

test "on an upright phone, the answer line doesn't hide the south tunnel" {
  set_time_limit(120s)
  tab = upright_at_alder((390, 800))
  (line, tunnel) = (tab.bounding_box(css(".answer")), tab.bounding_boxes(css(".portal"))[1])
  expect not line.overlaps(tunnel) and tunnel.y + tunnel.height <= 800.0
  expect 0.0 <= line.y and line.y + line.height <= 800.0
}

const upright = [(320, 568), (390, 800), (430, 932), (640, 700)]

test "on any upright phone, all the map's lettering is upright and in plain sight" {
  set_time_limit(180s)
  tab = upright_at_alder(each(upright))
  frame = tab.bounding_box(css(".frame"))
  covers = tab.bounding_boxes(css(".tag, .plate, .lever, .portal"))
  texts = tab.texts(css(".frame text"))
  for index, box in tab.bounding_boxes(css(".frame text")) {
    // Two digits are about square, whichever way they're turned.
    if texts[index].size != 2 { expect (box.width > box.height) == (texts[index].size > 1) }
    expect frame.x <= box.x and box.x + box.width <= frame.x + frame.width
    expect not covers.any(cover => cover.overlaps(box))
  }
}

test "on any upright phone, no answer covers the map or moves it, wherever it's scrolled" {
  set_time_limit(180s)
  tab = upright_at_alder(each(upright))
  height = tab.bounding_box(css(".answer")).height

  // These are the longest answer, a refusal, and a short one from far down the page.
  for control in ["Alder northbound home signal", "Alder south switch", "Stop 11"] {
    tab.click(control)
    (line, frame) = (tab.bounding_box(css(".answer")), tab.bounding_box(css(".frame")))
    expect not line.overlaps(frame) and line.height == height
    for track in tab.bounding_boxes(css(".ballast, .portal")) {
      expect frame.y <= track.y and track.y + track.height <= frame.y + frame.height
    }
  }
}

test "on any upright phone, going back neither covers nor moves the map" {
  set_time_limit(180s)
  (width, height) = each((320, 568), (360, 740), (390, 800), (430, 932), (640, 700))
  tab = start_paused(busy_7)
  tab.resize(width, height)
  tab.click(into_alder)
  tab.click("Rewind")
  wait(1s)
  frame = tab.bounding_box(css("dialog .frame"))
  expect frame.height > 0.7 * F64(height) and frame.y + frame.height <= F64(height)
  for box in tab.bounding_boxes(css("dialog :is(label, .row > button)")) {
    expect 0.0 <= box.y and box.y + box.height <= frame.y
  }

  for track in tab.bounding_boxes(css("dialog :is(.ballast, .portal)")) {
    expect frame.y <= track.y and track.y + track.height <= frame.y + frame.height
    expect frame.x <= track.x and track.x + track.width <= frame.x + frame.width
  }

  tab.click("Close")
  map = tab.bounding_box(css(".frame"))
  tab.click("Take back")
  tab.click("Make it practice")
  expect tab.bounding_box(css(".frame")) == map and not tab.overflows_horizontally(css("html"))
  expect tab.bounding_boxes(css("header :is(button, .badge)")).all(box => not box.overlaps(map))
}

test "on a phone, the lesson's ring isn't hidden by its advice" {
  set_time_limit(120s)
  tab = first_screen()
  tab.resize(390, 700)
  begin_lesson(tab)
  wait(1s)
  (ring, advice) =
    (tab.bounding_box(css("#marker")), tab.bounding_box(css("[aria-label='Lesson']")))
  expect 0.0 < ring.y and ring.y + ring.height < advice.y
}

test "the trees stand up again whenever a phone is turned" {
  set_time_limit(120s)
  tab = start_running(quiet_1)

  // Each tree is drawn from its tip, which on a map that's turned is to the left.
  for (width, height, tip) in [(390, 800, "m-9 0"), (800, 390, "m0 -9")] {
    tab.resize(width, height)
    wait(250ms)
    expect tab.count(css(".trees[d*='{tip}']")) == 1
  }
}

test "the map and the style sheet agree on which windows are upright phones" {
  set_time_limit(120s)
  tab = start_paused(busy_7)
  for (width, height, is_upright) in [
    (640, 640, true), (640, 639, false), (640, 900, true), (641, 900, false),
  ] {
    tab.resize(width, height)
    wait(250ms)
    (line, frame) = (tab.bounding_box(css(".answer")), tab.bounding_box(css(".frame")))
    expect (frame.height > frame.width) == is_upright and (line.y < frame.y) == is_upright
  }
}

const sideways = [(844, 390), (800, 390), (667, 375), (960, 540)]

// The first screen of a phone of this size, and its window.
fn touch_screen(size: (Int, Int)) -> (BrowserTab, BoundingBox) {
  tab = open_blank_tab()
  tab.add_touch_screen()
  tab.resize(size.0, size.1)
  tab.visit(address_of(busy_7))
  tab.set_frame_rate(4)
  (tab, BoundingBox { x: 0.0, y: 0.0, width: F64(size.0), height: F64(size.1) })
}

// Unlike `tap`, this never scrolls to its target.
fn tap_where_it_is(tab: BrowserTab, target: Str, window: BoundingBox) {
  (box, frame) = (tab.bounding_box(target), tab.bounding_box(css(".frame")))
  expect is_within(box, window)
  (x, y) = middle(box)
  tab.finger_down(css(".frame"), x - frame.x, y - frame.y)
  tab.finger_up()
}

test "on a phone on its side, the whole line is in view, and every signal and lever can be tapped" {
  set_time_limit(240s)
  (tab, window) = touch_screen(each(sideways))
  tab.click("Start the shift")
  tab.press("p")
  for target in [css(".portal"), "End shift", css(".answer")] {
    expect tab.bounding_boxes(target).all(box => is_within(box, window))
  }

  for switch in 0..switch_count {
    signals = signals_at(switch).map(signal => words.signal_name(signal))
    for control in signals.flat_map(name => [name, name]) + [words.switch_name(switch)] {
      tap_where_it_is(tab, control, window)
      expect answer(tab).starts_with("{control} is ")
    }
  }
}

fn expect_advice_in_view(tab: BrowserTab, window: BoundingBox) {
  advice = tab.bounding_box(css(".advice"))
  expect is_within(advice, window)
    and is_within(advice, tab.bounding_box(css("[aria-label='Lesson']")))
  expect not tab.bounding_boxes(css(".answer, .frame")).any(box => box.overlaps(advice))
}

test "on a phone on its side, each step of the lesson has its advice and its ring in view" {
  set_time_limit(300s)
  (tab, window) = touch_screen(each(sideways))
  begin_lesson(tab)
  for step in 0..21 {
    wait_for_ring(tab)
    expect tab.attribute(css("progress"), "value") == "{step}"
    expect_advice_in_view(tab, window)
    ring = tab.bounding_box(css(".marker"))
    expect not tab.bounding_boxes(css(".answer, [aria-label='Lesson']"))
      .any(it => it.overlaps(ring))
    tap_where_it_is(tab, css(".marker"), window)
  }

  expect text(tab, ".advice").ends_with("signal each one to its tunnel.")
  expect_advice_in_view(tab, window)
}

// Gives the tab the shape of some phone on its side, or of a small window that's as low.
fn turn_sideways(edit rng: random.Rng, tab: BrowserTab) -> BoundingBox {
  width = 568 + rng.below(432)
  height = 320 + rng.below(min(width, 641) - 320)
  tab.resize(width, height)
  wait(250ms)
  BoundingBox { x: 0.0, y: 0.0, width: F64(width), height: F64(height) }
}

// The header, the map, the answer line and any advice are in view, and none covers another.
fn expect_desk_in_view(tab: BrowserTab, window: BoundingBox) {
  parts = tab.bounding_boxes(
    css("header > :not(h1), .frame, .answer, .advice, [aria-label='Lesson'] button")
  )
  for index, part in parts {
    expect is_within(part, window) and not parts[..index].any(other => other.overlaps(part))
  }

  frame = tab.bounding_box(css(".frame"))
  expect tab.bounding_boxes(css(".ballast, .portal, .halo")).all(box => is_within(box, frame))
  expect frame.height > 0.5 * window.height
  expect not tab.overflows_horizontally(css("html, header button, .answer, .advice"))
}

test "in any low window, the whole desk is in view, and no answer moves the map" {
  set_time_limit(300s)
  (tab, _) = touch_screen((844, 390))
  tab.click("Start the shift")
  tab.click("Alder southbound home signal")
  run_to(tab, "06:10")
  var rng = random.new(1)
  for _ in 0..12 {
    window = turn_sideways(edit rng, tab)
    map = tab.bounding_boxes(css(".frame, .ballast, .answer"))

    // These give the longest answer, a refusal, and going back, which adds a badge to the header.
    for control in ["Alder northbound home signal", "Alder south switch", "Take back"] {
      tab.click(control)
      if tab.is_visible("Make it practice") { tab.click("Make it practice") }
      expect_desk_in_view(tab, window)
      expect tab.bounding_boxes(css(".frame, .ballast, .answer")) == map
    }
  }
}

test "in any low window, the whole desk is in view at each step of the lesson" {
  set_time_limit(300s)
  (tab, _) = touch_screen((844, 390))
  begin_lesson(tab)
  var rng = random.new(2)
  for _ in 0..21 {
    wait_for_ring(tab)
    window = turn_sideways(edit rng, tab)
    expect_desk_in_view(tab, window)
    map = tab.bounding_box(css(".ballast"))
    tab.click("Do it for me")
    expect_desk_in_view(tab, window)
    expect tab.bounding_box(css(".ballast")) == map
  }
}
