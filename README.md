# Elevator Ride Shaper

This web page is for an elevator's ride engineer, who has to trade comfort against time. Passengers notice *jerk*, the rate at which acceleration changes, more than speed itself. You draw how the car starts and stops, and enter the heights of the building's floors. The page fits that shape to the trip between every pair of floors, including the short hops that never reach full speed. It gives each trip's time, and the *last moment* at which a call could still stop the car at each floor that it passes.

## Try it

Run `stet run --watch` in this folder, and open http://127.0.0.1:8080. The page needs no server of its own, so to publish it, run `stet release` and serve the files in site/dist. It's written in Stet, whose pages are experimental, and it has been tried only in Chromium.

On your first visit, the page shows an office block and its trip from G to 6, which takes 14.119 s. To get back there later, choose Office block from Examples, and set From to G and To to 6.

1. **Shape the ride.** The two curves at the top show acceleration against time. Each has a ramp in, a plateau and a ramp out, and a ramp's slope is its jerk. You can drag them, but for exact figures, type 0.6 in the Plateau field under Stopping and press Enter. The car now brakes more gently, and takes 4.97 s to stop from full speed in place of 4.19 s.
2. **Read a trip's time.** The Trip panel now says 14.482 s. The table of trip times has every other pair of floors, and choosing a time there shows that trip. From G to M takes 6.02 s, and its color says that it's too short to reach full speed.
3. **Try a late call.** With G to 6 still on show, the table of late calls says to call 4 by 6.782 s. Choose that time. The clock goes there, and under the building the page says "Accepted. The call at 4 came with 0.000 s to spare." The car stands at 4 from 11.750 s to 19.250 s, and gets to 6 at 26.332 s.
4. **Try one that's too late.** Press 3 in the building. The page says "Refused. The call at 3 was 1.460 s late, so the car would overshoot by 3,650 mm."
5. **Change your mind.** Press 4. The page says "Canceled. The car won't stop at 4, which saves 11.850 s."

To press a floor at some other time, run the car or drag across its chart. The Download menu gives you every trip time and every last moment as CSV files, and the design itself to open later.

## What is proved, and what is only tested

These three rules are proved, for every shape and building that the page accepts.

1. **Every trip ends at rest at its floor's exact height.** Its ramps, plateaus and cruise, added up by the laws of motion, come to exactly that many millimeters, with no speed or acceleration left. The proof uses exact fractions, and has no tolerance.
2. **No trip exceeds the speed, acceleration or jerk limit,** however much it's shortened. Nor is it higher or steeper than the drawn curves.
3. **A late call is accepted only if the car can stop there within the limits.** The car changes to the ordinary trip to that floor, which keeps the first two rules.

So is each of the finer rules below that begins with **Proved**. The rest of what the page does is only tested. In particular, the proofs leave these gaps:

- **They stop at whole numbers.** They don't cover the text, tables and totals that are made from those numbers, or anything that's drawn or played back, which uses floating point. The one exception is the rule about formulas in CSV files.
- **They take a press of a floor's button as given.** It's only tested that the page supplies the right floor, time and journey, and that it forgets the presses when it should.
- **They don't cover the controls,** so dragging, scrolling, typing, saving and Undo are only tested. The tests use Chromium's touch input, and no real phone or pen has been tried.

To check it all, run `stet prove --thorough`, and then `stet test --thorough --scripts`. The test of Undo makes over 3,000 key presses, and takes about four minutes.

## The finer rules

A *trip* runs from rest to rest, and a *journey* is the trips and stops on the way to the destination. A *press* of a floor's button may be a call or a cancellation. The *design* is the curves, the limits, the floors and the door times.

### Curves and limits

- A speed can be from 0.1 to 20 m/s, an acceleration from 0.1 to 3 m/s², and a jerk from 0.1 to 10 m/s³.
- The area under a curve is the top speed, so a higher plateau is a shorter one.
- You can drag a ramp or a plateau by its line or its handle, with a mouse or a finger, or move the handle with the arrow keys. Escape gives up a drag, there or on a limit's slider.
- **Proved:** The curves stay inside the limits. A part that would be over a limit is held at it, and the other parts are kept.
- Raising a limit again brings a lowered part back only in the same drag of its slider, or the same streak of key presses on it. Each key's step is saved at once, and is one step to undo. Leaving the slider ends the streak, and so does any other change to the design, including Undo and another tab's. After that, only Undo brings the curves back.
- The trimmed curves in the editor are those of the trip that the car is on, or is about to set off on.

### Floors

- You enter a floor by its height, or by its rise from the floor below. Heights are measured from the lowest floor, so a basement's can't be negative, and removing the lowest floor changes them all. Floors are added only on top, so a new mezzanine means retyping the floors above it.
- **Proved:** A building has 2 to 40 floors, with different names of up to 4 characters. They're in order and at least 100 mm apart, the lowest is at 0, and none is over 1 km high. A height, a rise or a removal is refused only if it would break this rule.
- **Proved:** Changing a height or a rise gives just the heights that were asked for, and removing a floor keeps the distances between the others. Naming or adding a floor moves no floor. Which names are accepted is only tested, and so are a new floor's name and height.
- The trip on show stays between the same two floors while they're both there.

### Trips

- A short trip loses its cruise first, then its plateaus, and then the height of its peaks. The ramps keep their slopes.
- Up and down are alike, since speed, acceleration and jerk are measured the way that the car is going. A trip's time is for motion alone, and no time allows for leveling.
- **Proved:** There's always a trip, and planning one never fails or hangs. It's trimmed no more than it has to be, since one more millisecond on the starting ramp or plateau would overshoot or break the speed limit.
- **Proved:** "Reaches full speed" means that one more millisecond at the peak acceleration would pass the speed limit. Such a trip cruises within 3 mm/s of the limit, and within 1% of it.

### Rounding

- **Proved:** A trip follows the drawn curves, with each ramp and plateau rounded to whole milliseconds, toward a gentler ride. The rules about trimming and last moments mean these rounded curves.
  - A start climbs at the drawn slope. It levels off only when one more millisecond of climbing would pass the plateau, or force the car over the speed limit.
  - Its ramp out, and both ramps of a stop, last as long as the drawn slopes need, rounded up. A stop stays on its plateau no longer than it needs to.
  - No other stop made of two ramps and a plateau under the stopping curve, however finely it's timed, is shorter by more than the car cruises in 2 ms.
- **Proved:** A trip's time is rounded up to a whole millisecond, and a last moment is rounded down.
- The table of times shows each one to the nearest 0.01 s.
- A cruise of any length makes up the distance. So even a hop may cruise for an instant, and a start that's drawn with no plateau may hold its peak briefly to get to full speed.
- Rounding makes a trip a little slower than the drawn curves, though by no more than 20 ms in the examples. It costs most when the starting ramp in lasts only 10 or 20 ms, since one millisecond is then a large part of it. The worst that a search found is 10%, in a hop of 110 mm that takes 2.568 s in place of 2.339 s. With such lopsided ramps, a farther floor can even be reached sooner: 140 mm in 2.761 s, and 141 mm in 2.543 s.

### Stops and doors

- The doors' opening, dwell and closing times can each be from 0 to 60 s. A design that was saved without them gets 2.00, 3.00 and 2.50 s.
- **Proved:** The car stops once at every floor whose call was accepted and hasn't since been canceled, in the order that it meets them, then at its destination, and nowhere else. Between stops it makes the ordinary trip.
- **Proved:** The first trip sets off at 0. At each stop on the way the doors open, dwell and close, each for its own time, and the next trip sets off just as they shut. The car never moves unless they're fully shut.
- The car stands at a stop from the millisecond it arrives to the one it sets off, both included. There's no door time at either end of the journey, so there the doors are drawn open, and shut at once as the car sets off.
- The page lists the stops, and says what they cost.

### Pressing a floor

- With the clock at 0, or once the journey is over, pressing any floor but the one where the car stands sends it there, on a new trip.
- **Proved:** During a journey, presses are answered in turn, each by the journey that the one before it left. Those before the journey's end are all answered, and no others.
- **Proved:** The answers "the car is there", "it isn't on the way" and, for the destination, "it's already stopping there" are given just when they're true. A floor is *on the way* if it's between the last floor that the car stood at and the destination.
- **Proved:** A call or a cancellation that comes too late is told exactly how late it was. Only one that comes in time changes the journey.
- **Proved:** No press changes what the car or its doors have already done. Up to the press, the same trips have set off at the same times with the same motion, and the doors were at the same stage at every millisecond.
- The chart marks a call with a solid line and a cancellation with a dotted one, in red if it came too late.

**To call the car,** press a floor on the way that isn't yet a stop. The building shows each one's last moment.

- **Proved:** Every floor that a trip passes has a last moment, counted from when that trip sets off, and a call there is accepted at any time up to it. Any later, easing off and braking along the drawn curves would overshoot.
- **Proved:** The nearest place that the car can stop is right to the millimeter, once that's 100 mm or more into the trip. The overshoot that a refusal gives is only tested.
- A late stop follows the drawn curves, so that it feels like any other. If they're gentler than the limits, the page refuses some calls that a harsher stop could take. In the office block at full speed, braking at the limits would take calls 0.56 s later.
- Last moments allow nothing for the controller's reaction, for now. At 2.5 m/s, each 100 ms of delay is 250 mm.

**To cancel a stop** on the way, press its floor again. It can then be called and canceled again, any number of times.

- **Proved:** A stop can be canceled for just as long as the car has moved exactly as it would have without that stop. So the last moment to cancel is the one at which that floor could be called on the longer trip, which is before the car eases off or brakes for it. From G to 6 in the unchanged office block, a stop at 4 can be canceled until 7.194 s, though the car gets there at 11.387 s.
- **Proved:** The saving is the journey's time before the press, less its time after. That it's more than zero is only tested.

### Keeping and forgetting presses

- Winding the clock back takes back a press, until the clock gets there again. The chart and the clock keep room for the longest that the presses make the journey at any time, so their scale doesn't jump during a drag. That can leave room beyond the arrival.
- **Proved:** A press that adds or cancels a stop erases just the later presses. Any other press during a journey erases none, and takes its place among them by its time, after any that were made at the same moment.
- Changing the shape, the door times, or a floor's name or height keeps the presses, and so does undoing or redoing that. They're all judged again, so a press may be a call under one design and a cancellation under another. One that now falls at or after the journey's end has no mark, but is remembered in case a change puts it back within the journey.
- A press never becomes a press at another floor. All the presses are forgotten, and the clock goes to 0, in each of these cases. Undo doesn't bring them back.
  - You add or remove a floor, or open an example or a file, or undo or redo any of those.
  - Another tab makes any change to the floors.
  - You choose a trip, send the car on a new one, or press Replay.
  - You choose a time in the table of late calls. The clock then goes to that time, and the page makes that call alone.

### Typing and touch

- A limit, a curve or a door time takes a number with a point and at most two decimals, and never a comma. A floor takes whole millimeters, as 4620 or 4,620. That holds whatever the browser's language. Any other entry changes nothing, and unless it's blank the page says what the field takes.
- A finger can scroll from anywhere but a curve's handles and lines, and that never changes the design, the clock, the run or the presses. So on the chart and the sliders, a finger does nothing until it's lifted or has gone 16 px sideways, and one that stops a moving page isn't a tap.

### Saving and Undo

- The design is saved in the browser. A browser that's killed may lose up to about a minute of saves, so download the design to be sure of keeping it.
- Every change can be undone, however many there are, until the page is reloaded or another tab makes one. The page asks before an example or a file replaces your own design.
- As a saved design or a file is read, it's checked against the rules for limits, floors and door times. The page says so if it can't be read.

### The tables and the CSV files

- The table of times, the table of late calls and the CSV files are about direct trips. "Costs" is how much later the destination is reached if that's the only stop. "Door to door" is closing, the trip and opening.
- **Proved:** The table of times has each pair's own trip.
- With more than 16 floors, the table of times updates when a drag ends.
- **Proved:** No row of a CSV file has a cell that could run as a formula, whatever the floors are called, by the CSV library's definition of one. Putting the rows together into a file is only tested, and so is the list below.

You can look floors up by name in the CSV files, since names such as G, 12 and -1 are left alone. Exactly these names get an apostrophe in front. A digit is one of 0 to 9, and a *plain number* is 0, or digits that don't start with 0.

1. **A name that's written like a number,** such as 01, 1.5, +1, -01, 3-4 or 1E5. That's one with a digit, and nothing but digits, spaces and `$ % ( ) + , - . / : e E`. A plain number gets none, and nor does a basement, which is a minus sign and then digits that don't start with 0.
2. **The word true,** in any mix of capitals.
3. **A name that starts with a tab, a line break or a formula's sign,** such as =A1, @B or -A. The signs are `= @ ＝ ＠ ＋ －`, and `+` or `-` unless the rest of the name is an *amount*. So -£5 gets none.
4. **A name that starts with apostrophes,** if the rest comes under 2 or 3, or has a digit and isn't a plain number.

A formula's sign also gets one inside a name, wherever a spreadsheet might start a cell. That's after a comma, a semicolon, a tab or a line break, and after any double quotes that follow one of those or start the name. So `A,=B` is written `A,'=B`. Apostrophes that are already before the sign make no difference.

An amount is one or more digits, points, commas, percent signs, no-break spaces (U+00A0 and U+202F) and currency signs (`$ ¢ £ ¤ ¥ ֏ ؋ ৳ ฿ ៛ ￥ ￦`, and U+20A0 to U+20CF). It may also have a space anywhere but first, and an e or E after a digit. A comma in it can be followed only by a digit or one of `. , % $`.

Every other name, such as MAR1, 1 A, £5 or #N/A, is written as it is. Nothing is promised about what a spreadsheet makes of it.

## The code

It's all in site/src. There, a `Trip` covers a distance, a `Ride` is a trip between two floors, and a `Flight` is a ride that sets off at a given time.

| For | Files |
|-|-|
| Planning a trip, in whole numbers | shape, pulse, profile, trip, late_stop, building, ride, timetable |
| Journeys and presses, in whole numbers | flight, doors, journey, journey/answers, journey/splitting, presses |
| What the claims mean, and their proofs | physics, curves, braking, arithmetic, proofs/ |
| Other plain functions | design, versions, motion, outline, lanes, axis, figures, numerals, wording, reports |
| The page's state | studio has the design and its history, and playback has the journey on show and its presses |
| Views | app, toolbar, editor, limits, door_fields, entries, controls, chart, fingers, marks, drawing, shaft, stops, matrix, late_calls, floors |

The claims stand beside the code in the first two rows, and in braking and reports. Those about motion rest on two short files that a reader has to agree with: physics.stet states the laws of motion, and curves.stet states what it is to follow the drawn curves. Acceleration is straight between a curve's corners, so the limits are stated at the corners. Those files, the other spec functions and the tests' models repeat the code on purpose, so keep them apart from what they check.

A file's tests are beside it. helpers.tests has what the page's tests share, samples.tests has shapes that are easy to work out by hand, and judging.tests tries presses on the page. The widest checks are these:

- ideal.tests compares times and last moments with a model of the drawn curves that has no rounding, and compares that model with the textbook's formulas.
- motion.tests adds up the motion that's played back, and checks that it lands and keeps the limits. Both files use generated and extreme shapes.
- journey.tests compares answers and stops with a model that plans the whole journey afresh, for generated presses on each side of every last moment, arrival and departure.
- playback.tests makes, undoes and redoes each kind of change with a press in place, and makes it from another tab too.
- The tested claims in playback.stet and studio.stet check the page's state after every event of every page test.

The page uses Stet's look, data_table, undo, dialog, menus, toasts, tooltips, shortcuts, uploads and icons. It leaves out a few parts that might have fit:

- data_table's grid, since plain fields make it clearer that a floor can be edited.
- extra/sortable, since the floors' order comes from their heights.
- extra/gestures and zoomable, since the handles move one number each, nothing pans or zooms, and the chart has to let a finger scroll.
- tabs and extra/panes, since the panels are meant to be seen together, in one column that scrolls.
