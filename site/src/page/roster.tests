// The roster: what it says of each train, its orders, and writing a train off.
import test_tabs { css, wait }
import ../timetable { Duty }
import ./playing {
  answer, busy_7, clear_through, doing, into_alder, quiet_1, run_to, start_paused, start_running,
  status,
}

with test_tabs

test "the roster follows a train from its tunnel to its delivery" {
  tab = start_running(quiet_1)
  expect status(tab, 11) == "Due at 06:01" and status(tab, 44) == "Due at 07:07"
  expect tab.texts(css("[data-train='44'] .consist")) == ["11 cars, too long"]
  wait(5s)
  expect status(tab, 11) == "Running"

  // It reaches Alder 9.6 seconds into the shift, and then loses a minute every 1.5.
  wait(10s)
  expect status(tab, 11) == "+3 min | Waiting to enter Alder"
  expect tab.attribute(css(".control:has(.awaited)"), "aria-label") == into_alder
  clear_through(tab, "southbound", ["Cedar", "Birch", "Alder"])
  wait(30s)
  expect status(tab, 42).ends_with("Waiting in the tunnel")
  wait(7s)
  expect status(tab, 11) == "+3 min | Delivered, 97 points"
  expect tab.is_visible("Passenger 11 is delivered, for 97 points.")
  expect tab.texts(css(".tally")) == ["1 of 6 delivered · 97 points"]
}

test "the roster paints each train in a color of its own" {
  (duty, trains) = each((busy_7, 10), (Duty { traffic: :rush, seed: 7 }, 14))
  tab = start_running(duty)
  colors = List.filled_by(trains, i => {
    tab.attribute(css(".entry:nth-child({i + 1}) .consist"), "style") else panic("It has no color.")
  })

  expect Set.of(colors).size == trains
}

test "the roster's buttons stop a train, back it up and send it on" {
  tab = start_running(quiet_1)
  wait(8s)
  for (button, activity) in [
    ("Stop 11", "Waiting for orders"), ("Back 11", "Backing up"), ("Ahead 11", "Running"),
  ] {
    tab.click(button)
    wait(1.5s)
    expect status(tab, 11).ends_with(activity) and tab.attribute(button, "aria-pressed") == "true"
  }
}

test "the roster follows a train that's stopped, uncoupled and driven by its arrows" {
  tab = start_paused(busy_7)
  run_to(tab, "06:03")
  tab.click("Stop 11")
  expect doing(tab, 11) == "Stopping"
  run_to(tab, "06:04")
  tab.click("Uncouple car 2 of 11 from car 1 of 11")
  expect answer(tab) == "Uncoupled. To couple again, drive one piece up to the other."
  tab.click("Drive engine 11")
  expect doing(tab, 11) == "Starting | 2 cars missing"
  tab.click("Stop engine 11")
  expect doing(tab, 11) == "Waiting for orders | 2 cars missing"
}

test "the roster says that a train on a switch is waiting for the track ahead" {
  set_time_limit(120s)
  from_the_north = "Cedar southbound home signal"
  tab = start_paused(busy_7)
  tab.click("Cedar northbound home signal")
  run_to(tab, "06:21")
  tab.click("Stop 42")
  run_to(tab, "06:22")
  tab.click(from_the_north)
  tab.click("Ahead 42")
  run_to(tab, "06:23")
  expect doing(tab, 42) == "Waiting: the track ahead is taken"
  tab.click(from_the_north)
  run_to(tab, "06:27")
  expect doing(tab, 42) == "Waiting to leave Cedar"
}

test "a delivered train is last in the roster, and out of reach while it's still in sight" {
  set_time_limit(120s)
  tab = start_paused(busy_7)
  clear_through(tab, "southbound", ["Alder", "Birch", "Cedar"])
  run_to(tab, "06:30")
  expect doing(tab, 11) == "Delivered, 100 points"
  titles = tab.texts(css(".entry strong"))
  expect titles.first() == "Freight 42" and titles.last() == "Passenger 11"
  tab.click(css(".car", text: "3"))
  expect answer(tab) == "That's out of reach, in the tunnel."
}

test "a train that has lost a car can only be written off, and the page asks first" {
  tab = start_running(quiet_1)
  wait(10.5s)
  tab.click("Uncouple car 3 of 11 from car 2 of 11")
  clear_through(tab, "southbound", ["Cedar", "Birch", "Alder"])
  wait(37s)
  tab.click("Write off")
  expect tab.has_text(
    css("dialog"),
    "1 car will be left north of Alder, and will block the track until another engine moves it.",
  )
  tab.click("Cancel")
  wait(1s)
  expect status(tab, 11).ends_with("Can't be delivered like this | 1 car missing")
  tab.click("Write off")
  tab.click("Send it away")
  wait(1s)
  expect status(tab, 11).ends_with("Written off")
  expect tab.texts(css(".tally")) == ["0 of 6 delivered · 0 points"]
}

test "the question says nothing of cars left if a train has all its own" {
  tab = start_running(quiet_1)
  wait(4s)
  tab.click("Back 11")
  wait(6s)
  tab.click("Write off")
  expect tab.has_text(css("dialog"), "It leaves with the cars that it has now")
  expect not tab.has_text(css("dialog"), "will be left")
}
