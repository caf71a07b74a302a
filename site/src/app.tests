import test_tabs { css, open_tab, wait }
import ./page/playing {
  busy_7, clear_through, end_shift, into_alder, quiet_1, start_running, status,
}
import ./timetable { Duty }

test "the map names its stations" with test_tabs {
  expect start_running(quiet_1).texts(css("text.name")) == ["Alder", "Birch", "Cedar"]
}

// At normal speed, a minute on the railroad takes a second and a half.
test "the clock keeps to the chosen speed, and stops for a pause" with test_tabs {
  tab = start_running(quiet_1)
  wait(4s)
  expect tab.texts(css(".clock")) == ["06:02"]
  tab.click("Pause")
  wait(10s)
  expect tab.texts(css(".clock")) == ["06:02"]
  tab.click("4×")
  wait(4s)
  expect tab.texts(css(".clock")) == ["06:13"]
}

test "the roster follows a train from its tunnel to its delivery" with test_tabs {
  tab = start_running(quiet_1)
  expect status(tab, 11) == "Due at 06:01" and status(tab, 44) == "Due at 07:07"
  expect tab.texts(css("[data-train='44'] .consist")) == ["11 cars, too long"]
  wait(5s)
  expect status(tab, 11) == "Running"

  // It reaches Alder 9.6 seconds into the shift, and then loses a minute every 1.5.
  wait(10s)
  expect status(tab, 11) == "+3 min | Waiting to enter Alder"
  expect tab.attribute(css(".control:has(.awaited)"), "aria-label") == into_alder
  clear_through(tab, "southbound", ["Cedar", "Birch", "Alder"])
  wait(30s)
  expect status(tab, 42).ends_with("Waiting in the tunnel")
  wait(7s)
  expect status(tab, 11) == "+3 min | Delivered, 97 points"
  expect tab.is_visible("Passenger 11 is delivered, for 97 points.")
  expect tab.texts(css(".tally")) == ["1 of 6 delivered · 97 points"]
}

test "a train that has lost a car can only be written off, and the page asks first" with test_tabs {
  tab = start_running(quiet_1)
  wait(10.5s)
  tab.click("Uncouple car 3 of 11 from car 2 of 11")
  clear_through(tab, "southbound", ["Cedar", "Birch", "Alder"])
  wait(37s)
  tab.click("Write off")
  expect tab.has_text(
    css("dialog"),
    "1 car will be left north of Alder, and will block the track until another engine moves it.",
  )
  tab.click("Cancel")
  wait(1s)
  expect status(tab, 11).ends_with("Can't be delivered like this | 1 car missing")
  tab.click("Write off")
  tab.click("Send it away")
  wait(1s)
  expect status(tab, 11).ends_with("Written off")
  expect tab.texts(css(".tally")) == ["0 of 6 delivered · 0 points"]
}

test "the question says nothing of cars left if a train has all its own" with test_tabs {
  tab = start_running(quiet_1)
  wait(4s)
  tab.click("Back 11")
  wait(6s)
  tab.click("Write off")
  expect tab.has_text(css("dialog"), "It leaves with the cars that it has now")
  expect not tab.has_text(css("dialog"), "will be left")
}

test "the roster's buttons stop a train, back it up and send it on" with test_tabs {
  tab = start_running(quiet_1)
  wait(8s)
  for (button, doing) in [
    ("Stop 11", "Waiting for orders"), ("Back 11", "Backing up"), ("Ahead 11", "Running"),
  ] {
    tab.click(button)
    wait(1.5s)
    expect status(tab, 11).ends_with(doing) and tab.attribute(button, "aria-pressed") == "true"
  }
}

test "time stands still while the page asks, and goes on if the answer is no" with test_tabs {
  tab = start_running(quiet_1)
  tab.click("End shift")
  wait(30s)
  tab.click("Cancel")
  wait(4s)
  expect tab.texts(css(".clock")) == ["06:02"]
}

test "a shift needs a timetable number, and its address brings the same trains again"
    with test_tabs {
  tab = open_tab("/?traffic=nonsense&timetable=-3")
  tab.click("Rush")
  for mistake in ["", "0", "seven"] {
    tab.type("Timetable number", mistake)
    tab.press_in("Timetable number", "enter")
    expect tab.is_disabled("Start the shift")
  }

  tab.type("Timetable number", "77")
  tab.click("Start the shift")
  expect tab.address() == "/?traffic=rush&timetable=77" and tab.count(css(".entry")) == 14
  friend = open_tab(tab.address(), browser: "friend")
  friend.click("Start the shift")
  expect friend.texts(css(".entry")) == tab.texts(css(".entry"))

  // The page draws the same random numbers as timetable.tests does, right up to the last train.
  expect status(friend, 53) == "Due at 10:19"
}

test "a timetable's best score is kept, and a worse one doesn't replace it" with test_tabs {
  set_time_limit(120s)
  tab = start_running(quiet_1)
  clear_through(tab, "southbound", ["Cedar", "Birch", "Alder"])
  tab.click("4×")
  wait(13s)
  end_shift(tab)
  tab.click("Work it again")
  end_shift(tab)
  expect tab.texts(css(".tally")) == ["Quiet timetable 1 · your best is 100"]
  tab.reload()
  expect tab.texts(css(".outlook")) == ["6 trains. Your best is 100 points."]
  tab.type("Timetable number", "2")
  expect tab.texts(css(".outlook")) == ["6 trains. Same number, same trains."]
  tab.type("Timetable number", "1")
  tab.click("Busy")
  expect tab.texts(css(".outlook")) == ["10 trains. Same number, same trains."]
}

test "a best score that was saved by an earlier version of the page is still found" with test_tabs {
  tab = open_tab("/?traffic=rush&timetable=77")
  tab.store(:local, "scores", `{"best":{"rush 77":1234}}`)
  tab.reload()
  expect tab.texts(css(".outlook")) == ["14 trains. Your best is 1234 points."]
}

test "no run of clicks and keys breaks the page" with test_tabs {
  set_time_limit(180s)
  tab = start_running(quiet_1)
  wait(12s)
  tab.run_random_steps(30)
}

// On the top row, post p is at x = 38p - 550.8. The main is at y = -200, and the siding at -234.
test "the map draws a route, a switch and an engine where they are" with test_tabs {
  tab = start_running(quiet_1)
  wait(11s)
  expect tab.attribute(css(".car", text: "11"), "transform") == "translate(95.2 -200.0) rotate(0.0)"
  tab.click("Pause")
  tab.click("Alder south switch")
  tab.click(into_alder)
  expect tab.count(css(".route[d^='M114.2 -200.0'][d$='L380.2 -200.0']")) == 1
  expect tab.count(css(".blades[d$='L167.4 -200.0']")) == 1
  expect tab.count(css(".blades[d^='M365.0 -233.9']")) == 1
}

test "a northbound train glides north from each frame to the next" with test_tabs {
  tab = start_running(quiet_1)
  wait(18s)
  var last_x = 600.0
  for _ in 0..8 {
    wait(250ms)
    transform = tab.attribute(css(".car", text: "42"), "transform") else ""
    x = transform.cut(' ').0.strip_prefix("translate(")?.to_float() else panic("It has no x.")
    expect x < last_x
    last_x = x
  }
}

test "the roster paints each train in a color of its own" with test_tabs {
  (duty, trains) = each((busy_7, 10), (Duty { traffic: :rush, seed: 7 }, 14))
  tab = start_running(duty)
  colors = List.filled_by(trains, i => {
    tab.attribute(css(".entry:nth-child({i + 1}) .consist"), "style") else panic("It has no color.")
  })

  expect Set.of(colors).size == trains
}
