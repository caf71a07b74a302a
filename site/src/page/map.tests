// What the map draws, and where.
import test_tabs { css, wait }
import ./playing { into_alder, quiet_1, start_running }

with test_tabs

test "the map names its stations" {
  expect start_running(quiet_1).texts(css("text.name")) == ["Alder", "Birch", "Cedar"]
}

// On the top row, post p is at x = 38p - 550.8. The main is at y = -200, and the siding at -234.
test "the map draws a route, a switch and an engine where they are" {
  tab = start_running(quiet_1)
  wait(11s)
  expect tab.attribute(css(".car", text: "11"), "transform") == "translate(95.2 -200.0) rotate(0.0)"
  tab.click("Pause")
  tab.click("Alder south switch")
  tab.click(into_alder)
  expect tab.count(css(".route[d^='M114.2 -200.0'][d$='L380.2 -200.0']")) == 1
  expect tab.count(css(".blades[d$='L167.4 -200.0']")) == 1
  expect tab.count(css(".blades[d^='M365.0 -233.9']")) == 1
}

test "a northbound train glides north from each frame to the next" {
  tab = start_running(quiet_1)
  wait(18s)
  var last_x = 600.0
  for _ in 0..8 {
    wait(250ms)
    transform = tab.attribute(css(".car", text: "42"), "transform") else ""
    x = transform.cut(' ').0.strip_prefix("translate(")?.to_float() else panic("It has no x.")
    expect x < last_x
    last_x = x
  }
}
