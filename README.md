# Too Long for the Loop

A dispatching game. One track runs between two tunnels, with three sidings that hold six cars each. Some of the freights are longer than that, so when two of them meet, you have to saw them past each other in pieces while the passenger trains keep coming.

Click a signal to clear it, a round lever to throw its switch, and between two cars to uncouple them. An exit signal sets its own switch. The arrows beside a standing train drive it either way. A lesson walks you through the double saw-by. Each shift ends with a time-and-distance diagram of its meetings and delays, and a replay. You can take an order back or rewind, for practice, and a reload doesn't lose the shift. A shift's address holds its timetable, so you can send a friend the same trains.

    stet run --watch    # serves the page, and needs Node 22.15 or later
    stet test           # some of the page's tests need Chromium
    stet prove
    stet release        # writes the site to site/dist

It's written in Stet, whose pages are experimental. This one has only been tried in Chromium.

## The rules that always hold

The proofs cover the game's rules, and not the page. That a click gives the right order, and that the page shows the result, are only tested. The proofs also say nothing about a call that panics, or that a train ever moves.

A route is the track from one signal to the next. A tick is a tenth of a minute, and posts are one car apart.

These are proved of a whole shift, for any orders in any sequence:

- While a signal is green, there's no car on its route. No signal can be cleared while a car is rolling on its route.
- A signal shows green or yellow only while its route is locked, and only a click on it locks that. A locked route has its switch lying for it, and shares no track with another.
- A route stays locked until its signal is clicked again or there's a car on its switch. A signal is at stop whenever there's a train across it.
- Clearing a signal never changes an order that a train has, and never gives one to back. It gives the order to go exactly when a train is standing with no order, and an engine's nose is at that signal.
- The front of a train never passes a signal at stop, whichever way it's going.
- Nothing couples while it's going faster than a creep.
- A switch never moves under a car. It moves only while it's empty and unlocked, and only for a click on its lever, or one that clears its exit signal for the other track.
- A click on an exit signal whose switch lies for the other track leaves the shift exactly as the lever and then the signal would, and is refused exactly if one of those would be.
- A click on a signal moves no switch but its own. One on a home signal moves none, and nor does putting a signal back to stop.
- One click turns an exit signal green, whichever way its switch lay, if its route is empty and unlocked, with no train rolling toward it over the far switch.
- Two cars are never in the same place, and no car is on the line twice. Coupled cars always stand on rails that join up, as the switches lie.
- A car only appears with a train that's due and hasn't come yet, and only goes by leaving through a tunnel. No click moves or loses one, and one that's refused leaves the shift as it was.
- A train counts as delivered exactly when it starts to leave by its own end of the line with all its own cars, in their original order, and no others. Only a delivered train earns points. Adding up a shift's deliveries and points is only tested.
- A meeting that's been recorded is never dropped or listed twice. Noticing it is only tested.
- A train's lost time is counted once: its delays add up to how late it is, whenever it's waiting in its tunnel or is right at a post. A delay never changes once another has followed it. That no time is lost before the first delay, and that each gets the right share, are only tested.
- Every recorded delay of a minute or more is listed, and no other, in the order that they began. Recording them is only tested.

These are proved of going back and saving:

- The same trains, with the same orders at the same times, always give exactly the same shift and record. So one that has gone back, or been read from its saved text, is exactly as it was at that moment. That a save from an earlier version of the game comes back the same is only tested.
- Taking back forgets just the latest order, and returns to its time. Working from a minute forgets just the orders from that minute on. Neither changes the trains.
- Going back makes a shift practice, and it stays so. Outside practice, no order is forgotten and the clock never runs back. That holds while the shift stays on the desk. A reload returns to the latest save that worked, which may be from before it went back.
- A shift that's read from its saved text has the timetable, orders and time that were saved, and is practice, or over, exactly if it was. That a good text is always accepted, and that the page saves at the right times, are only tested.
- A practice shift is never entered for a best score. That the page has no other way to change one, and keeps the higher score, are only tested.

Each of these is proved of the one function that decides it. That the rest of the game asks that function at the right time is only tested.

- A signal does turn green if its switch lies for it, and its route is empty and unlocked, with no train rolling toward it over the far switch.
- A train whose front is on a switch waits there while the track beyond is locked, or has a train that's rolling the other way along it, or onto it over the far switch.
- A train only drops its order by itself when it couples, or as it moves over a switch. Unless it's leaving by a tunnel, it does so there exactly if its last car is coming off the switch and no engine's nose is leading. Uncoupling it can also cancel its order.
- The answer to "Back" or "Ahead" ends by promising that stop exactly if no engine's nose is leading. The rest of its words are only tested.
- A train is kept in its tunnel for the reasons under "Other rules that you'll notice", and no others.
- A wait is blamed on the train that was found in the way for longest, and on nobody only if none was found. Finding which train is in the way, and settling a tie, are only tested.

The claims describe the track in their own words, in safety.stet, and the code is proved to agree with them. Both take as given where the switches are, how long the line is, and how slow a creep is.

These are checked at run time: that no two of a shift's trains have the same number, that a shift which is over takes no order or tick, and that each order is carried out again when a shift goes back.

These are only tested:

- Trains move when they may, at the right speed, and a signal gives yellow when the cars on its route are standing.
- A train creeps up to cars that it's going to couple to. If its signal turns yellow too late for that, it stops first, and then couples.
- A train that has passed a green signal has the route to itself until it stops or turns back, and a wait at a signal is blamed on a train that's in the way. Both are checked on 600 spells of random shunting.
- A siding holds six cars, two overlong freights can saw by at each station, and a robot delivers every train of twelve sample shifts.
- The meetings, the paths, and where each delay began and what it cost. Those are compared with a plain log of shifts that are worked at random, 202 for the meetings and 24 for the rest. The points have examples.
- How waits and shunting are divided into delays, and the reason for each. Those are compared with a slow model on 150 random shifts.
- An address keeps its trains, and a best score its meaning. The tests pin 2,000 timetables for each kind of traffic, three of the robot's scores, and how a score is saved.
- That going back never fails, on 30 random shifts, which are compared with a model that keeps a copy of every moment. Which saved shifts are refused, one that was saved before exit signals set their switches, the questions, two tabs, and a browser that won't save have examples.
- A train in a tunnel blames somebody at every tick that a train standing in the nearest station keeps it there, on the same 600 spells of shunting.
- The warning before a write-off, and that no two trains of a timetable look alike.
- A press on a moving train gives the one order to stop it, or none for a swipe or the right button. That's tried in Chromium on 36 random presses, and on 12 that end where the train has come to rest.
- The page shows the answer that was worded as the order was given. What that promises is also compared with what the train does, after the same 600 spells of shunting.
- All that the page draws, including on upright phones, phones on their sides and windows of random sizes, and which order each control gives.

## Other rules that you'll notice

- A route runs from one signal to the next, and its signal goes back to stop as a train passes it in either direction, or couples across it.
- One click on an exit signal that's at stop sets its switch for that signal's track, and clears it. It's one order, which "Take back" names as the order to clear that signal. A home signal leads to whichever track the switch lies for.
- If the lever or the signal would be refused, that click is refused in the same words, and the switch stays where it was.
- A slow move may go onto a route that isn't free whenever all the cars on it are standing. The same click then gives yellow in place of green.
- A click or tap that begins on a moving train stops it, wherever it ends, and gives no other order. A mouse stops it as the button goes down, and a finger as it lifts. A finger that scrolls gives no order, and nor does the right button.
- What the answer line says of a signal follows its lamp, so it changes to "is at stop" when the signal drops.
- Each train of a shift has a color of its own.
- A train's length counts its engine.
- A move that isn't led by an engine's nose is slow, and stops by itself once it's clear of a switch, whether its order was "Back" or "Ahead". One that is, as when another engine hauls a train back, won't stop at a switch. The answer to the order says which, as the cars stand when it's given. The roster calls the first kind "Backing up".
- A train waits in its tunnel while there's a car anywhere from there to the first switch, while a route to that tunnel is locked, or while a train that's bound for that tunnel is in the nearest station.
- A train that can't be put right stops at the tunnel, and you may write it off for no points. Cars that it leaves stay on the line, and block it until another engine moves them. The question before a write-off says how many and where, for every train whose engine is going.
- The diagram marks delays of a minute or more. Shorter ones still count toward a train's lateness.
- In a wait at a signal or in a tunnel, each unbroken stretch of ten minutes or more with no train in the way is a delay of its own: "Signal left at stop", or "Kept off the line". Each part before, between or after those is one delay too. It's blamed on the train that was in its way for longest, a tie going to the first, and on nobody only if no train ever was.
- A train is in the way if it's on the route ahead, as the switch lies, or on the switch at its far end. So is one that's bound the other way and no further off than the next station, unless it stands wholly between a station's switches, off that route. Each piece of a divided train is judged by itself, and the nearest train gets the blame.
- So a train that's parked at the next station isn't in the way of one that's waiting to leave this one. But a train that keeps another in its tunnel by standing in the nearest station is in its way on either track, however the switch lies.
- A train's shunting counts as one delay, until it's whole and at full speed again, or has stood whole for ten unbroken minutes, with no order or at a signal ahead. Such a stand is reported from its start, as if no shunting had come before it. A wait to back, or on a switch for the track beyond, is "Shunting", and a stand with no order is "Waited for orders".
- A meeting is two engines changing places at a station. If the same two do that there again, as in a saw-by, it's still one meeting, marked at the last time.
- A train's path on the diagram ends as it starts to leave. If it's written off, and passes another on its way out, that's still a meeting.
- A delivery earns 100 points, less one for each minute late, or each three for a freight, but at least 25.
- A shift starts at 06:00, and ends when its last train has gone, at 14:00, or when you say. Best scores are kept in the browser.
- In any window from 320 to 2,560 pixels wide, the words in the report's tables wrap, and none is cut short.
- Help always opens at its top.
- On an upright phone, the map is turned to fill the screen, with its lettering and trees upright, and the answer line above it.
- On a phone on its side, or in any window that's wider than it's high, under 1,000 pixels wide and at most 640 high, a shift shows the header's controls, the whole line, the answer line and the lesson's advice at once. No answer moves the map. The roster and the diagram are below, and under 760 pixels the title is left out.

## Going back, and going on

- "Take back", or Z, returns to the instant before the latest order that was carried out, of whatever kind, and the answer line names that order and its time.
- "Rewind" stops the clock and opens the replay so far. There, and in the report, "Work from here" returns to the minute shown, before any order given in it, unless the shift was already over by itself. A delay's "Go back" returns to five minutes before the time that it shows, or to 06:00.
- Going back leaves the shift paused, exactly as it was then, and forgets all that came after.
- Once the clock is started, an answer that says that the shift is paused gives way to the words that a shift opens with. Pausing again doesn't bring it back.
- A shift that has gone back is practice from then on, and never changes a best score. The page asks before the first time. "Work it again" starts a shift that isn't practice.
- The browser keeps one shift. It's saved as it starts, and at every order, whole minute, pause, going back and ending. The first screen offers it, or its report, and it comes back paused, at the tenth of a minute when it was saved.
- Starting another shift replaces the saved one, and asks first if that's unfinished. With two tabs, the last to save wins whole, and neither changes the other's desk.
- Two tabs that go on with one saved shift are two shifts from then on, so going back in one doesn't make the other practice.
- A saved shift that can't be read, or couldn't have been played, isn't offered, and the first screen says so. Best scores are kept apart from it.
- If the browser won't save, the game plays on and says so once in a visit. Only while the latest save has failed does the browser ask before you leave a shift that's under way.
- In a window under 1,200 pixels wide, "Take back" and "Rewind" show only their icons. On an upright phone, the rewind's replay fills the screen.
- The lesson has no going back, isn't saved, and leaves the saved shift alone.

## The code

It's all in site/src. The rules have no vars or views: `line`, `train`, `interlocking`, `cut`, `crew`, `railroad` and `orders` move the trains, and `shift`, `run`, `delay` and `meetings` keep the record. `history` pairs a shift with its orders, `attempt` goes back by playing them again from a bookmark, and `saved_shift` is their text. `story` and `leftovers` word the report and the write-off's warning. `safety` has the words for the rules' claims, and must never call the helpers that they decide by. The claims about a whole shift are on `Shift.give`, `Shift.tick`, `Shift.delays`, `Run.points` and the types that a shift holds, and those about going back are on `History` and `Attempt`. `desk` holds the page's state, `saves` and `scores` keep it in the browser, and views/ draws it.

A saved shift is only its orders, so a change to the timetables or to how trains move also changes the shifts that people have saved, or makes them unreadable.

The speed of going back is measured by hand. At 13:59 in a jammed Rush shift with 4,000 orders, Chromium took 0.1 s to go back, 0.2 s to go on, and 0.7 s to load the first screen, which plays the saved shift through to check it.

The page uses Stet's look, icons, dialog, toasts, tabs, tooltips, shortcuts, data_table and, for the report's diagram, zoomable. The map leaves zoomable out, since that zooms on a double click, and two quick clicks on a signal are how one that's cleared by mistake is put back to stop.
