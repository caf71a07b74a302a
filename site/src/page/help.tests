// Help, the guide that it shares with the first screen, and how dialogs open.
import test_tabs { BrowserTab, css, open_tab, role, wait }
import ./playing {
  busy_7, first_screen, is_within, start_paused, text, with_half_of_11_at_the_tunnel,
}

with test_tabs

test "the first screen and Help both say that an exit signal sets its own switch" {
  rule = "An exit signal sets its own switch."
  tab = first_screen()
  expect tab.has_text(css(".guide"), rule)
  tab.click("Start the shift")
  tab.click("Help")
  expect tab.has_text(css("dialog"), rule)
}

test "the guide says which moves stop at a switch" {
  guide = text(open_tab("/"), ".guide")
  expect guide.contains("If an engine's nose is leading, it won't stop at a switch.")
  expect guide.contains("If not, backing up or pushing ahead, it stops by itself")
}

fn is_in_dialog(tab: BrowserTab, target: Str) -> Bool {
  is_within(tab.bounding_box(target), tab.bounding_box(css("dialog")))
}

test "Help opens at its top every time, by the button or by the key" {
  set_time_limit(120s)
  (width, height) = each((1366, 650), (390, 800))
  signals = role(:heading, "Signals")
  tab = start_paused(busy_7)
  tab.resize(width, height)
  tab.click("Help")
  wait(1s)
  expect is_in_dialog(tab, signals)
  tab.scroll_by(css("dialog"), 0.0, 2000.0)
  wait(1s)
  expect not is_in_dialog(tab, signals)
  tab.click("Back to work")
  tab.press("?")
  wait(1s)
  expect is_in_dialog(tab, signals)
  tab.press("enter")
  wait(1s)
  expect tab.count(css("dialog")) == 0
}

test "in any window, every dialog of a shift opens at its top, with its first words in view" {
  set_time_limit(240s)
  texts = css("dialog :is(h2, h3, p, label)")
  tab = with_half_of_11_at_the_tunnel()
  for (width, height) in [(320, 568), (568, 320), (667, 375), (844, 390), (1366, 650)] {
    tab.resize(width, height)
    for opener in ["Help", "Rewind", "Take back", "End shift", "Write off"] {
      tab.click(opener)
      wait(500ms)
      first_words = tab.bounding_boxes(texts)[0]
      expect is_within(first_words, tab.bounding_box(css("dialog")))
      tab.scroll_by(css("dialog"), 0.0, -500.0)
      expect tab.bounding_boxes(texts)[0] == first_words
      tab.press("escape")
      wait(500ms)
    }
  }
}
