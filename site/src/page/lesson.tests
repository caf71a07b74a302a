// The lesson. How it fits a phone is in phones.tests.
import test_tabs { becomes_true, css, wait }
import ./playing {
  answer, begin_lesson, clear_through, first_screen, north_out_of_birch, open_lesson, rows,
  set_for_siding, setting, text, wait_for_ring,
}

with test_tabs

test "following the lesson's ring gets both freights by, and the shift then ends" {
  set_time_limit(180s)
  tab = open_lesson()
  expect answer(tab) == "Click inside the blue ring."
  tab.click("Birch south switch")
  expect answer(tab).starts_with("In the lesson, wait for the blue ring")
  for _ in 0..21 {
    wait_for_ring(tab)
    tab.click(css(".control:has(.marker)"))
  }

  expect tab.has_text(css(".advice"), "They're past, and both are whole.")
  clear_through(tab, "southbound", ["Cedar"])
  clear_through(tab, "northbound", ["Alder"])
  wait(15s)
  expect tab.texts(css(".stats dd"))[1] == "2 of 2" and tab.count(css(".plot .saw-by")) == 1
  expect tab.count(css("tbody tr")) > 0
  expect not tab.is_visible("Go back") and not tab.is_visible("Work from here")

  // The replay opens at the saw-by, and not at the end of the shift.
  expect rows(tab, "Meetings") == ["Freight 43 and Freight 44 | 06:27 | Birch | Saw-by"]
  expect tab.is_visible("The line at 06:27")
    and tab.value("Replay") != tab.attribute("Replay", "max")
}

test "the demonstration leaves nothing behind when a lesson starts" {
  tab = first_screen()
  mixed = css("[aria-label='Uncouple car 6 of 43 from engine 44']")
  expect becomes_true(20s, () => tab.count(mixed) == 1)
  begin_lesson(tab)
  wait(3s)
  expect tab.count(css(".coupler")) == 15
  tab.click("Do it for me")
  expect tab.count(css(".coupler")) == 14 and tab.is_visible("Throw the switch for the siding.")
}

test "the lesson waits for a slow reader" {
  tab = open_lesson()
  wait(5m)
  expect tab.texts(css(".clock")) == ["06:22"] and tab.count(css(".marker")) == 1
}

test "the lesson has no going back" {
  tab = open_lesson()
  tab.click("Do it for me")
  tab.press("z")
  expect tab.count(css("dialog")) == 0 and tab.count(css(".coupler")) == 14
  expect not tab.is_visible("Take back") and not tab.is_visible("Rewind")
}

test "the lesson doesn't take an exit signal in place of the lever that it asks for" {
  set_time_limit(120s)
  tab = open_lesson()
  for step in 1..=4 {
    if step == 4 { expect text(tab, ".advice") == "Now let 44 in on the main." }
    tab.click("Do it for me")
    wait_for_ring(tab)
  }

  tab.click(north_out_of_birch)
  expect answer(tab) == "In the lesson, wait for the blue ring, and click what's inside it."
  expect text(tab, ".advice") == "Throw the switch back for the main."
  expect setting(tab, north_out_of_birch) == "stop"
  expect set_for_siding(tab) == ["Birch north switch"]
}
