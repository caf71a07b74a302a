// What can be seen of the page, in windows of many sizes.
import test_tabs { BoundingBox, BrowserTab, css, role, wait }
import ./playing { start }

with test_tabs

fn is_within(box: BoundingBox, outer: BoundingBox) -> Bool {
  outer.x <= box.x
    and box.x + box.width <= outer.x + outer.width
    and outer.y <= box.y
    and box.y + box.height <= outer.y + outer.height
}

fn is_in_dialog(tab: BrowserTab, target: Str) -> Bool {
  is_within(tab.bounding_box(target), tab.bounding_box(css("dialog")))
}

test "Help opens at its top every time, by the button or by the key" {
  set_time_limit(120s)
  (width, height) = each((1366, 650), (390, 800))
  signals = role(:heading, "Signals")
  tab = start()
  tab.resize(width, height)
  tab.click("Help")
  wait(1s)
  expect is_in_dialog(tab, signals)
  tab.scroll_by(css("dialog"), 0.0, 2000.0)
  wait(1s)
  expect not is_in_dialog(tab, signals)
  tab.click("Back to work")
  tab.press("?")
  wait(1s)
  expect is_in_dialog(tab, signals)
}
