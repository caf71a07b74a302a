# Too Long for the Loop

A dispatching game. One track runs between two tunnels, with three sidings that hold six cars each. Some of the freights are longer than that, so when two of them meet, you have to saw them past each other in pieces while the passenger trains keep coming.

Click a signal to clear it, a round lever to throw its switch, and between two cars to uncouple them. The arrows beside a standing train drive it either way. A lesson walks you through the double saw-by. Each shift ends with a time-and-distance diagram of its meetings and delays, and a replay. A shift's address holds its timetable, so you can send a friend the same trains.

    stet run --watch    # serves the page, and needs Node 22.15 or later
    stet test           # some of the page's tests need Chromium
    stet prove
    stet release        # writes the site to site/dist

It's written in Stet, whose pages are experimental. This one has only been tried in Chromium.

## Open questions about the spec

- **When may a slow move go onto a route that isn't free?** Here, whenever all the cars on it are standing. The same click then gives yellow in place of green.
- **What becomes of a train that can't be put right?** It stops at the tunnel, and you may write it off for no points. Cars that it leaves behind stay on the line.
- **How short a wait is a delay?** The diagram marks those of a minute or more. Shorter ones still count toward a train's lateness.

## The rules that always hold

These are proved, for any orders in any sequence:

- While a signal is green, there's no car on its route. No route is locked over a rolling car.
- A signal shows green or yellow only while its route is locked. A locked route has its switch lying for it, and shares no track with another route.
- A train that faces a signal at stop doesn't set off.
- A switch never moves under a car, and one that's empty and unlocked can always be thrown.
- Two cars are never in the same place, and coupling and uncoupling never lose or duplicate one.
- A train counts as delivered only if it leaves by its own end of the line with all its own cars, in their original order, and no others. Only a delivered train scores.

Those proofs take the plan of the line as given: which posts make up each block, which signal stands where, and which blocks a route covers. That those agree with each other is only tested. So are these:

- A signal does clear when its route is free, and a whole train that leaves is counted.
- Cars stay on the rails, and a train creeps up to cars that it's going to couple to. The exception is a signal that turns yellow just as a train draws up to it, with cars right behind it.
- Two overlong freights can saw by at each station, and a robot delivers every train of twelve sample shifts.
- The timetable, the times and causes of delays, the meetings, the points, and all that the page draws.

## Other rules that you'll notice

- A route runs from one signal to the next, and its signal goes back to stop as a train passes it. Clearing a signal starts a train that's standing at it.
- A train's length counts its engine. Backing is slow, and stops by itself once it's clear of a switch.
- A train waits in its tunnel while the track outside is taken or locked, or while a train that's bound for that tunnel is in the nearest station.
- A wait is blamed on the train that was in the way for longest. A train's whole saw-by counts as one delay.
- A delivery earns 100 points, less one for each minute late, or each three for a freight, but at least 25.
- A shift starts at 06:00, and ends when its last train has gone, at 14:00, or when you say. Best scores are kept in the browser, but a shift in progress doesn't survive a reload.

## The code

It's all in site/src. The rules have no vars or views: `line`, `train`, `interlocking`, `cut`, `crew`, `railroad` and `orders` move the trains, and `shift`, `run`, `delay` and `meetings` keep the record. `desk` holds the page's state, and views/ draws it.

The page uses Stet's look, icons, dialog, toasts, tabs, tooltips, shortcuts, data_table and, for the report's diagram, zoomable. The map leaves zoomable out, since that zooms on a double click, and two quick clicks on a signal are how a mistake is undone.
