# Too Long for the Loop

This is a game for railroad fans, in which you dispatch the trains on a single track. The track runs between two tunnels, and each of its three stations has a siding that holds six cars. Some freights are longer than that, so when two of them meet, you have to get them past each other in pieces, while the passenger trains keep coming. You earn points for each train that leaves whole, and the shift ends with a diagram of its meetings and delays.

The game is a web page, written in Stet. Stet's pages are experimental, and this one has only been tried in Chromium. To play it, run the first of these commands in this folder.

    stet run --watch    # serves the page, and needs Node 22.15 or later
    stet test           # runs the tests, some of which need Chromium
    stet prove          # proves the claims
    stet release        # writes the site to site/dist

## An example

Open <http://127.0.0.1:8080/?traffic=busy&timetable=7>. An address holds its timetable, so anyone who opens it gets the same trains. Click "Start the shift", and press P to pause.

Each signal points the way that its trains go. A *home* signal lets a train into a station, and an *exit* signal lets it out of the main track or the siding. A round lever throws a switch. The *answer line*, beside the map, names what you've clicked.

1. Bring Passenger 11 into Birch's siding. Click Alder's southbound home signal and its southbound main exit signal, then the lever at Birch's north end, and then Birch's southbound home signal. The three signals turn green.
2. Bring Freight 42 in beside it. Click Cedar's northbound home signal and its northbound main exit signal, and then Birch's northbound home signal.
3. Press P to run the clock, and pause again as it turns 06:40. The two trains stand side by side, and the roster says that each is "Waiting to leave Birch".
4. Click Birch's southbound siding exit signal, and its northbound main exit signal. Then click the home and main exit signals for going south through Cedar, and north through Alder.
5. Press P, and by 07:03 both trains are delivered. 42 earns 100 points, and 11 earns 77, or a little less if you were slow to pause.
6. Click "End shift", "End it" and "Meetings". The report says that Passenger 11 and Freight 42 met at Birch at 06:35.

Longer trains need a *saw-by*, in which you click between two cars to uncouple them, and drive an engine either way with the arrows beside it. "Learn how, step by step", on the first screen, walks you through one.

## What is proved

The proofs cover the game's rules, and not the page. They say nothing about a call that panics, or that a train ever moves. Their claims describe the track in their own words, but take as given where the switches are, how long the line is, and how slow a creep is.

A *route* is the track from one signal to the next. A *tick* is a tenth of a minute, and *posts* are one car apart.

These are proved of a whole shift, for any orders in any sequence:

- While a signal is green, there's no car on its route. No signal can be cleared while a car is rolling on its route.
- A signal shows green or yellow only while its route is locked, and only a click on it locks that. A locked route has its switch lying for it, shares no track with another, and stays locked until its signal is clicked again or there's a car on its switch.
- The front of a train never passes a signal at stop, whichever way it's going. A signal is at stop whenever there's a train across it.
- A switch moves only while it's empty and unlocked, and only for a click on its lever, or one that clears its own exit signal for the other track. So a home signal moves no switch, and nor does putting a signal back to stop.
- A click on an exit signal whose switch lies for the other track leaves the shift exactly as the lever and then the signal would, and is refused exactly if one of those would be.
- One click turns an exit signal green, whichever way its switch lay, if its route is *open*: empty and unlocked, with no train rolling toward it over the far switch.
- Clearing a signal never changes an order that a train has, and never gives one to back. It gives the order to go exactly when a train is standing with no order, and an engine's nose is at that signal.
- Nothing couples while it's going faster than a creep.
- Two cars are never in the same place, and no car is on the line twice. Coupled cars always stand on rails that join up, as the switches lie.
- A car only appears with a train that's due and hasn't come yet, and only goes by leaving through a tunnel. No click moves or loses one, and one that's refused leaves the shift as it was.
- A train counts as delivered exactly when it starts to leave by its own end of the line with all its own cars, in their original order, and no others. Only a delivered train earns points.
- A meeting that's been recorded is never dropped or listed twice.
- From a train's first delay on, its delays add up to how late it is, whenever it's waiting in its tunnel or is right at a post. A delay never changes once another has followed it.
- Every recorded delay of a minute or more is listed, and no other, in the order that they began.

These are proved of going back and saving:

- The same trains, with the same orders at the same times, always give exactly the same shift and record. So one that has gone back, or been read from its saved text, is exactly as it was at that moment.
- Taking back forgets just the latest order, and returns to its time. Working from a minute forgets just the orders from that minute on. Neither changes the trains.
- Going back makes a shift practice for as long as it stays on the desk, and a practice shift is never entered for a best score. Outside practice, no order is forgotten and the clock never runs back.
- A shift that's read from its saved text has the timetable, orders and time that were saved, and is practice, or over, exactly if it was.

Each of these is proved of the one function that decides it:

- Any signal turns green if its switch lies for it and its route is open.
- A train whose front is on a switch waits there while the track beyond is locked, or has a train that's rolling the other way along it, or onto it over the far switch.
- A train only drops its order by itself when it couples, or as it moves over a switch. Unless it's leaving by a tunnel, it does so there exactly if its last car is coming off the switch and no engine's nose is leading. The answer to "Back" or "Ahead" ends by promising that stop exactly if no engine's nose is leading.
- A train waits in its tunnel exactly while there's a car anywhere from there to the first switch, a route to that tunnel is locked, or a train that's bound for that tunnel is in the nearest station.
- A wait is blamed on the train that was found in the way for longest, and on nobody only if none was found.

Three things are checked as the game runs: that no two of a shift's trains have the same number, that a shift which is over takes no order or tick, and that each order is carried out again when a shift goes back.

## What is only tested

All the rules in the next section are only tested. So are these, which the proofs stop short of:

- **The page.** Each control gives the right order, and the page shows the result, with the answer that was worded for it, in windows of many sizes. Presses on moving trains are tried at random in Chromium.
- **Running trains.** The game asks each proved function at the right time, and trains move when they may, at the right speed. A train that has passed a green signal has the route to itself until it stops or turns back, and stops at a switch just when its answer said so. Those two are checked on 600 spells of random shunting. Two overlong freights can saw by at each station, and a robot delivers every train of twelve shifts.
- **The record.** The meetings, the paths, and where each delay began and what it cost are compared with a plain log of random shifts. Dividing lost time into delays is compared with a slow model, and finding the train that's in the way is checked on the spells of shunting. Settling a tie, and adding up deliveries and points, have examples.
- **Going back and saving.** Going back never fails, and is compared with a model that keeps a copy of every moment. The page saves at the right times, accepts a good save, even from an earlier version, and changes a best score only to raise it.
- **Timetables.** An address keeps its trains, and a best score its meaning. The tests pin 2,000 timetables for each kind of traffic, three of the robot's scores, and how a score is saved.

## The other rules

### Signals

- A home signal leads to whichever track its switch lies for. An exit signal sets its own switch as it clears, in one order, which "Take back" names as the order to clear it. If the lever or the signal would be refused, that click is refused in the same words.
- If all the cars on a route are standing, its signal gives yellow in place of green, for a slow move.
- A signal goes back to stop as a train passes it in either direction, or couples across it.

### Trains

- A train's length counts its engine. Each train of a shift has a color of its own.
- A click or tap that begins on a moving train stops it, wherever it ends, and gives no other order. A mouse stops it as the button goes down, and a finger as it lifts. A finger that scrolls gives no order, and nor does the right button.
- A move that isn't led by an engine's nose is slow, whether its order was "Back" or "Ahead", and the roster calls it "Backing up". It's the kind that stops once it's clear of a switch. A train that another engine hauls back runs on.
- A train creeps up to cars that it's going to couple to. If its signal turns yellow too late for that, it stops first, and then couples.
- A train that can't be put right stops at the tunnel, and you may write it off for no points. Cars that it leaves block the line until another engine moves them. The question before a write-off says how many and where, for every train whose engine is going.

### The answer line

- What it says of a signal follows the lamp, so it changes to "is at stop" when the signal drops. Any other order is answered once, as the cars stand when it's given.
- Once the clock is started, an answer that says that the shift is paused gives way to the words that a shift opens with. Pausing again doesn't bring it back.

### Delays

- Only delays of a minute or more are marked on the diagram, but all count toward a train's lateness.
- In a wait at a signal or in a tunnel, each unbroken *free stretch* of ten minutes or more, with no train in the way, is a delay of its own: "Signal left at stop", or "Kept off the line". Each part before, between or after those is one delay too.
- A train's shunting is one delay, until it's whole and at full speed again, or has stood whole for ten unbroken minutes, with no order or at a signal ahead. Such a *stand* is reported from its start, as if no shunting had come before it.
- A wait to back, or on a switch for the track beyond, is "Shunting", and a stand with no order is "Waited for orders".

### Blame

- A train is in the way if it's on the route ahead, as the switch lies, or on the switch at its far end.
- So is one that's bound the other way and no further off than the next station, unless it stands wholly between a station's switches, off that route. A train that's parked at the next station therefore isn't in the way of one that's waiting to leave this one.
- A train that keeps another in its tunnel by standing in the nearest station is in its way on either track, however the switch lies.
- Each piece of a divided train is judged by itself, and at each tick the nearest train is the one in the way. If two were in the way for equally long, the first gets the blame.

### Meetings and scores

- A meeting is two engines changing places at a station. If the same two do that there again, as in a saw-by, it's still one meeting, marked at the last time.
- A train's path on the diagram ends as it starts to leave. If it's written off, and passes another on its way out, that's still a meeting.
- A delivery earns 100 points, less one for each minute late, or each three for a freight, but at least 25.
- A shift starts at 06:00, and ends when its last train has gone, at 14:00, or when you say. The browser keeps each timetable's best score.

### Going back

- "Take back", or Z, returns to the instant before the latest order that was carried out, of whatever kind, and the answer line names that order and its time.
- "Rewind" stops the clock and opens the replay so far. There, and in the report, "Work from here" returns to the minute shown, before any order given in it, unless the shift was already over by itself. A delay's "Go back" returns to five minutes before the time that it shows, or to 06:00.
- Going back leaves the shift paused, and the page asks before it first makes a shift practice. "Work it again" starts one that isn't practice.
- The lesson has no going back, isn't saved, and leaves the saved shift alone.

### Saving

- The browser keeps one shift. It's saved as it starts, and at every order, whole minute, pause, going back and ending. The first screen offers it, or its report, and it comes back paused, at the tick of the latest save that worked.
- Starting another shift replaces the saved one, and asks first if that's unfinished.
- With two tabs, the last to save wins whole, and neither changes the other's desk. Two that go on with one saved shift are two shifts from then on, so going back in one doesn't make the other practice.
- A saved shift that can't be read, or couldn't have been played, isn't offered, and the first screen says so. Best scores are kept apart from it.
- If the browser won't save, the game plays on and says so once in a visit. Only while the latest save has failed does the browser ask before you leave a shift that's under way.

### Windows and phones

- Help always opens at its top.
- In any window from 320 to 2,560 pixels wide, the words in the report's tables wrap, and none is cut short. Under 1,200, "Take back" and "Rewind" show only their icons.
- On an upright phone, the map is turned to fill the screen, with its lettering and trees upright, and the answer line above it. The rewind's replay fills the screen too.
- On a phone on its side, or in any window that's wider than it's high, under 1,000 pixels wide and at most 640 high, a shift shows the header's controls, the whole line, the answer line and the lesson's advice at once. No answer moves the map. The roster and the diagram are below, and under 760 pixels the title is left out.

## Known limits

- A click on a standing car, unless it's on the very middle, uncouples it. Uncoupling can also cancel a train's order, and the answer line doesn't say so.
- An old tab's save replaces a newer shift without asking, as soon as its clock runs or it goes back.
- If saving fails, a reload can return to a save from before the shift became practice.
- Holding Z takes back order after order, and nothing brings them back. Holding Enter on a signal clears it and puts it back, over and over.
- While a signal stays yellow, the answer line says "There are cars ahead", even once they've gone.
- A whole train that's told to back into its tunnel is offered for writing off, though it only needs "Ahead". One that's written off in a pause is reported as "Left on the line" if the shift ends before the clock runs.
- A saw-by can be avoided by keeping one freight in its tunnel, which may score better.
- Some things cover others. One engine's arrows can hide another's, though the roster's buttons still work. On a phone, a delivery's toast can cover signals or the answer line for five seconds, and one delay's mark can hide another's.

## The code

It's all in site/src, and the rules have no vars or views.

| To find | Look in |
|-|-|
| How trains move | `line`, `train`, `interlocking`, `cut`, `crew`, `railroad` and `orders` |
| A shift's record | `shift`, `run` and `meetings`, with `lost_time` for delays and `delay` for blame |
| Going back and saving | `history`, `attempt` and `saved_shift` |
| What the page says | `answers`, `status`, `story`, `leftovers` and `words` |
| The page's state | `desk`, with `saves` and `scores` to keep it in the browser |
| What the page draws | views/, and phones.css |
| The page's tests | page/, which has a file for each subject, and their shared steps in playing.tests |
| The claims | `Shift`, `Run.points`, the types that a shift holds, `History` and `Attempt` |

`safety` has the words for the claims, and must never call the helpers that the rules decide by.

A saved shift is only its orders, so a change to the timetables or to how trains move also changes the shifts that people have saved, or makes them unreadable.

The speed of going back is measured by hand. At 13:59 in a jammed Rush shift with 4,000 orders, Chromium took 0.1 s to go back, 0.2 s to go on, and 0.7 s to load the first screen, which plays the saved shift through to check it.

The page uses Stet's look, icons, dialog, toasts, tabs, tooltips, shortcuts, data_table and, for the report's diagram, zoomable. The map leaves zoomable out, since that zooms on a double click, and two quick clicks on a signal are how one that's cleared by mistake is put back to stop.
