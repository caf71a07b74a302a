# Reviews

## 2027-01-08, at 90eeae0

Four bugs, all in the page's controls and words. None breaks a safety rule, a score or a saved shift.

### What was tried

- The built page in Chromium, by mouse, touch and keys, at six window sizes: a meeting with one-click exits, the lesson, trains coupled nose to nose and tail to tail, keys inside dialogs, odd timetable numbers, two tabs, damaged best scores, and storage that's full or blocked.
- Eight Rush shifts worked at random in Chromium, to 14:00. Each had the same totals and diagram after a reload, and went back in under 0.2 s.
- 400 random shifts through the rules, with 110,000 orders and 1,700 write-offs. Nothing panicked, each delivered train's delays added up, and the 80 that were saved came back the same.
- 150 more against the proved rules: no car under a moving switch or on a green route, no two cars in one place, only whole trains delivered, and 1,900 exit clicks that each left the line as the lever and then the signal did.

### Bugs, worst first

The cases use Busy timetable 7.

1. **A mouse click on a running train is often ignored.**
   - Input: give no orders. As Passenger 11 runs toward Alder, press the mouse on its car 1, hold it still for 100 ms as in an ordinary click, and let go while the train is still under the pointer.
   - Right: 11 stops. The guide says "Click a train to stop it."
   - Seen: in 11 of 12 tries at 4×, 5 of 12 at 2× and 1 of 12 at 1×, the train ran on and the answer line said nothing. Each of those was pressed on car 1 and let go on car 2. A click that takes no time always worked, and so did a tap.

2. **"Back" promises to stop clear of the switch, and the train runs on at full speed.**
   - Input: at 06:00, route 11 through Alder into Birch's siding, and 42 through Cedar into Birch's main. At 06:40, let 11 out southbound. At 06:46, throw Birch's south switch, clear Birch's northbound home signal, and click "Back" for 11, which couples tail to tail with 42. At 07:05, clear Birch's northbound main exit signal, and click "Back" for 11 again.
   - Right: the train does what the answer line says, which is "Passenger 11 will back up, and stop when it's clear of a switch." README.md and the guide say the same of backing. If 42's engine is meant to lead it away, the answer shouldn't promise a stop.
   - Seen: it's "Running", clears Birch's north switch without stopping, and at 07:15 is "Waiting to enter Alder", with that answer still showing.

3. **Help opens scrolled to its end.**
   - Input: start a shift in a laptop's window of 1366 by 650, and click "Help".
   - Right: it opens at its top, where "Signals" says that an exit signal sets its own switch.
   - Seen: it opens 198 pixels down, with "Signals" and "Switches" out of sight. It's also at its end at 390 by 800, 320 by 568 and 844 by 390.

4. **The answer line says "It's paused" while the trains run.**
   - Input: go on with a shift that was saved at 06:02, and click "1×".
   - Right: it stops saying so, just as it stops saying that a signal is clear.
   - Seen: at 06:05, with the clock running, it says "Here's your shift as it was at 06:02. It's paused." "Back at 06:44, and paused" stays up in the same way.

### For the owner to decide

Each of these was seen. They may be deliberate, but could hurt a player.

- **An old tab replaces a newer shift without asking.** Leave a shift paused in one tab. In another, start Rush 3, work it to 06:30, and close that tab. Click "1×" in the first, and within two seconds the Rush shift is gone for good. "Go back" on an old tab's report does the same, and its question speaks only of practice. README.md says that the last to save wins. Should it ask first, as starting a shift does?
- **A click on a waiting train uncouples it.** The guide says "Click a train to stop it". With 11 waiting at Alder's home signal, a click three pixels off the middle of car 1 uncouples it, and the front keeps its order to go. A click on the very middle does nothing. Taking that back makes the shift practice.
- **Once saving fails, practice can be shed.** With storage full, take an order back and accept the question. The page warns that it won't save. The first screen then offers the last good save, which isn't practice.
- **Uncoupling can cancel an order.** With 11 waiting at a signal to back, uncouple its last car. It's then "Waiting for orders", and the answer line only says "Uncoupled".
- **An engine that's pushing is said to be "Backing up".** Couple 11 and 42 nose to nose at Birch, clear the way north, and click "Ahead" for 42. The answer is that it "will go ahead", but the roster says "Backing up", and it stops by itself past the switch.
- **One engine's arrows can hide another's.** With engines 11 and 42 uncoupled and standing nose to nose, 11's arrows cover 42's "Stop" and "Drive". The roster's buttons aren't covered.

## 2027-01-08, a second look, at adfd684

Four more bugs, all in what the page shows. None breaks a safety rule, a score or a saved shift. The code hasn't changed since the review above, so its four still stand.

### What was tried

- The report in Chromium, from 320 to 2,560 pixels wide: its three tables, "Go back" from a sorted table, zooming, swiping, and whether each mark of nine full shifts can be reached.
- All 21 steps of the lesson at seven window sizes, including phones on their sides.
- 280 loads of moments from saw-bys and jams, on a laptop and a phone, looking for a control that another covers. The only one was the pair of engines' arrows that's listed above.
- Held keys, double clicks, toasts, dark mode, and a processor slowed four times, on which a jammed Rush shift kept time at 4×.
- The robot on 900 more timetables, up to number 999999. It delivered every train by 12:47, and each one's delays added up.

### Bugs, worst first

The shifts use Busy timetable 7.

1. **On a laptop or a desktop, the table of meetings doesn't say which train was met.**
   - Input: in a window of 1366 by 768, at 06:00, route 11 through Alder into Birch's siding, and 42 through Cedar into Birch's main. End the shift at 06:40, and click "Meetings".
   - Right: "Passenger 11 and Freight 42", as narrower windows show. Naming the two trains is what the table is for.
   - Seen: "Passenger 11 and Freig…", beside three columns that are mostly empty. Hovering over it shows nothing more. In a full Rush shift, 15 of 17 rows were cut short, which was every one with a passenger train. That held at each width tried from 1,200 to 2,560.

2. **On a phone that's on its side, the lesson's advice is out of sight, and one step's ring is covered.**
   - Input: at 844 by 390, tap "Learn how, step by step", and tap inside each ring.
   - Right: each step's advice and ring can be seen, as on an upright phone. README.md says that the lesson "walks you through" the saw-by.
   - Seen: the advice is below the screen at all 21 steps, unless you scroll to look for it. So is the closing "signal each one to its tunnel". At step 20, "Back 43 up until it couples", the ring is behind the answer line, and a tap there does nothing. Both also happen at 667 by 375, and the advice is out of sight in a desktop window of 960 by 540.

3. **The answer line says "There are cars ahead" of an empty route.**
   - Input: at 06:00, clear Alder's southbound home signal. At 06:10, pause, clear Alder's southbound main exit signal, and then the home signal again, which turns yellow. Run on to 06:17.
   - Right: once 11 has left Alder, it stops saying that there are cars to couple to. The lamp may fairly stay yellow.
   - Seen: with 11 "Waiting to enter Birch" and Alder empty, it still says "There are cars ahead, and the train will couple to them."

4. **A train that's written off in a pause isn't reported as written off.**
   - Input: at 06:07, uncouple 11 behind car 1, and clear all six southbound signals on the main. At 06:40, pause, write 11 off, end the shift, and click "Trains".
   - Right: "Written off", since the answer line has said "Passenger 11 is written off."
   - Seen: the roster says "Starting", and the report says "Left on the line". It earns no points either way.

### For the owner to decide

Each of these was seen. They may be deliberate.

- **The saw-by can be skipped, and that paid better.** At 07:03, clear all six southbound signals on the main. That keeps Freight 44 in its tunnel while 43 runs through. They were delivered for 99 and 83 points with no uncoupling, and the robot's saw-by earns 76 and 77. It follows from README.md's rule for tunnels, but the spec builds the game on that meeting. Should holding a freight out cost more?
- **A whole train is offered for writing off.** Click "Back" for 11 at 06:01, while its tail is in the tunnel. The roster says "Can't be delivered like this" and offers "Write off", though it has all its cars and only needs "Ahead".
- **Holding Z takes back order after order.** In practice, holding it for under a second forgot 11 orders and 19 minutes, and nothing brings them back. Holding Enter on a signal likewise clears it and puts it back, over and over.
- **On some upright phones, a delivery's toast covers signals.** At 360 by 740 it's over both of Alder's southbound exit signals, and at 390 by 800 it takes the tap meant for Alder's northbound home signal. It goes after five seconds.
- **On a phone, one delay's mark can cover another's.** At 390 by 800, a freight's short wait was wholly under the mark for its shunting in two of nine shifts. Zooming enlarges the marks too, and a tap on a saw-by's mark showed no tooltip. The table has both delays.
