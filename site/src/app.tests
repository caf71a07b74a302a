import test_tabs { BrowserTab, css, open_tab, wait }

const into_alder = "Alder southbound home signal"

fn start() -> BrowserTab {
  tab = open_tab("/")
  tab.set_frame_rate(4)
  tab
}

fn answer(tab: BrowserTab) -> Text { tab.texts(css(".answer")).join("") }

test "the map names its stations" with test_tabs {
  expect start().texts(css("text.name")) == ["Alder", "Birch", "Cedar"]
}

test "a signal locks its switch, and a second click frees it" with test_tabs {
  tab = start()
  tab.click(into_alder)
  expect tab.count(css(".signal.clear")) == 1 and tab.count(css(".route")) == 1
  tab.click("Alder north switch")
  expect answer(tab).starts_with("That switch is locked in a route.")
  tab.press_in(into_alder, "enter")
  tab.click("Alder north switch")
  expect tab.attribute("Alder north switch", "data-tip") == "Switch, set for the siding"
  expect tab.count(css(".signal.clear")) == 0 and tab.count(css(".route")) == 0
}

// At normal speed, a minute on the railroad takes a second and a half.
test "the clock keeps to the chosen speed, and stops for a pause" with test_tabs {
  tab = start()
  wait(4s)
  expect tab.texts(css(".clock")) == ["06:02"]
  tab.click("Pause")
  wait(10s)
  expect tab.texts(css(".clock")) == ["06:02"]
  tab.click("4×")
  wait(4s)
  expect tab.texts(css(".clock")) == ["06:13"]
}

test "a click between two cars uncouples them, and backing up couples them again" with test_tabs {
  coupler = "Uncouple car 2 of 11 from car 1 of 11"
  tab = start()
  wait(12s)
  tab.click(coupler)
  expect not tab.is_visible(coupler) and tab.count(css(".coupler")) == 2
  tab.click("Reverse engine 11")
  wait(1s)
  expect tab.is_visible(coupler)
}

test "a click on a moving train stops it" with test_tabs {
  tab = start()
  wait(5s)
  expect tab.count(css(".coupler")) == 0
  tab.click(css(".car", text: "11"))
  wait(1s)
  expect tab.count(css(".coupler")) == 3
}
