// What can be seen of the page, in windows of many sizes.
import random
import test_tabs { BrowserTab, css, open_blank_tab, role, wait }
import ./page/playing {
  arrange_a_meeting, busy_7, clear_through, end_shift, go_on_with, is_within, run_to, start_paused,
  worked_carelessly,
}
import ./timetable { Duty }

with test_tabs

fn is_in_dialog(tab: BrowserTab, target: Str) -> Bool {
  is_within(tab.bounding_box(target), tab.bounding_box(css("dialog")))
}

test "Help opens at its top every time, by the button or by the key" {
  set_time_limit(120s)
  (width, height) = each((1366, 650), (390, 800))
  signals = role(:heading, "Signals")
  tab = start_paused(busy_7)
  tab.resize(width, height)
  tab.click("Help")
  wait(1s)
  expect is_in_dialog(tab, signals)
  tab.scroll_by(css("dialog"), 0.0, 2000.0)
  wait(1s)
  expect not is_in_dialog(tab, signals)
  tab.click("Back to work")
  tab.press("?")
  wait(1s)
  expect is_in_dialog(tab, signals)
  tab.press("enter")
  wait(1s)
  expect tab.count(css("dialog")) == 0
}

test "in any window, every dialog of a shift opens at its top, with its first words in view" {
  set_time_limit(240s)
  texts = css("dialog :is(h2, h3, p, label)")
  tab = start_paused(busy_7)
  run_to(tab, "06:07")
  tab.click("Uncouple car 2 of 11 from car 1 of 11")
  clear_through(tab, "southbound", ["Alder", "Birch", "Cedar"])
  run_to(tab, "06:32")
  for (width, height) in [(320, 568), (568, 320), (667, 375), (844, 390), (1366, 650)] {
    tab.resize(width, height)
    for opener in ["Help", "Rewind", "Take back", "End shift", "Write off"] {
      tab.click(opener)
      wait(500ms)
      first_words = tab.bounding_boxes(texts)[0]
      expect is_within(first_words, tab.bounding_box(css("dialog")))
      tab.scroll_by(css("dialog"), 0.0, -500.0)
      expect tab.bounding_boxes(texts)[0] == first_words
      tab.press("escape")
      wait(500ms)
    }
  }
}

// All that holds a table's words, and the box that it would scroll sideways in.
const cells = css("tbody :is(th, td), table button, table button *, :has(> table)")

test "the table of meetings names both trains in full" {
  set_time_limit(240s)
  tab = start_paused(busy_7)
  arrange_a_meeting(tab)
  run_to(tab, "06:40")
  end_shift(tab)
  tab.click(role(:tab, "Meetings"))
  for width in [320, 800, 1200, 1366, 2560] {
    tab.resize(width, 768)
    wait(250ms)
    expect tab.texts(css("tbody :is(th, td)"))
      == ["Passenger 11 and Freight 42", "06:35", "Birch", "Meet"]
    expect not tab.overflows_horizontally(cells)
  }
}

test "no words in the report's tables are cut short, in any window and however they're sorted" {
  set_time_limit(300s)

  // This shift has 51 delays, of every reason and at all sorts of places.
  duty = Duty { traffic: :rush, seed: 3 }
  var rng = random.new(4)
  tab = open_blank_tab()

  // A touch screen has larger lettering.
  if each(false, true) { tab.add_touch_screen() }
  tab.visit("/")
  tab.set_frame_rate(4)
  go_on_with(tab, duty, worked_carelessly(edit rng, duty, 4800))
  for (sheet, rows) in [("Delays", 51), ("Meetings", 2), ("Trains", 14)] {
    tab.click(role(:tab, sheet))
    expect tab.count(css("tbody tr")) == rows

    // The layout changes at some of these, and the rest are drawn.
    edges = [320, 640, 641, 767, 768, 769, 1199, 1200, 2560]
    for width in List.filled_by(8, _ => 320 + rng.below(1200)) + edges {
      tab.resize(width, 768)
      wait(250ms)
      expect not tab.overflows_horizontally(cells) and not tab.overflows_horizontally(css("html"))
    }

    tab.key_down("shift")
    for heading in tab.texts(css("thead button")) {
      tab.click(css("thead button", text: heading))
      expect not tab.overflows_horizontally(cells)
    }

    tab.key_up("shift")
  }
}
