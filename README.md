# Elevator Ride Shaper

Drag an elevator's acceleration ramps, and see the trip between every pair of floors, including the short hops that never reach full speed. It's a web page with no server, written in Stet. Stet's pages are experimental, and this one has been tried only in Chromium.

    stet run --watch    # serves it at http://127.0.0.1:8080
    stet release        # writes the site to site/dist

## Using it

- **Shape the ride.** Drag the ramps and the plateau of the starting and stopping curves by their lines or handles, with a mouse or a finger. Or move the handles with the arrow keys, or type the numbers. A ramp's slope is its jerk. The area under a curve is the top speed, so a higher plateau is a shorter one. Escape gives up a drag, there or on a limit's slider.
- **Enter the floors** in millimeters, by height or by the rise from the floor below. The trip on show stays between the same two floors while they're both there.
- **Set the door times:** opening, dwell and closing. They're part of the design, and one that was saved without them gets 2.00, 3.00 and 2.50 s.
- **Type numbers** for a limit, a curve or a door time with a point and at most two decimals, and never a comma. A floor takes whole millimeters, as 4620 or 4,620. That holds whatever the browser's language. Any other entry changes nothing, and unless it's blank the page says what the field takes.
- **Pick a trip** from the table of times, and run it or drag across its chart.
- **Scroll by finger** from anywhere but a curve's handles and lines. That never changes the design, the clock, the run or the presses. So on the chart and the sliders, a finger does nothing until it's lifted or has gone 16 px sideways, and one that stops a moving page isn't a tap.
- **Make a late call** by pressing a floor at any time between setting off and the final arrival. Each floor shows the last moment at which that works. The car stops there, works its doors and goes on, and the page lists the stops and says what they cost.
- **Cancel a stop** by pressing its floor again. The car passes it, and the page says what that saves. The chart marks a call with a solid line and a cancellation with a dotted one, in red if it came too late.
- **Download** every trip time and every last moment as CSV, or the design itself. The design is also saved in the browser, and every change can be undone, however many there are, until the page is reloaded or another tab makes one. The page asks before an example or a file replaces your own design, and says so if the saved one can't be read.
- **Look floors up by name** in the CSV files. A few names, such as =1+1, +1 and -01, get an apostrophe, and [the list is below](#names-in-the-csv-files). Names such as G, 12 and -1 don't.

## The rules

These are proved, for every shape and building that the page accepts. A *trip* runs from rest to rest, and a *journey* is the trips and stops on the way to the destination.

1. **Every trip ends at rest at its floor's exact height.** Its ramps, plateaus and cruise, added up by the laws of motion, come to exactly that many millimeters, with no speed or acceleration left. This uses exact fractions, and has no tolerance.
2. **No trip exceeds the speed, acceleration or jerk limit,** however much it's shortened. Nor is it higher or steeper than the drawn curves.
3. **A late call is accepted only if the car can stop there within the limits.** The car changes to the ordinary trip to that floor, which keeps rules 1 and 2, and is the same motion as the old one up to the call. A refused call leaves the journey as it was.
4. **A floor's last moment really is the last.** A call at a floor on the way that isn't yet a stop is accepted at any time up to it. Any later, easing off and braking along the drawn curves would overshoot, and the refusal says exactly how late the call was. Every floor that a trip passes has a last moment, counted from when that trip sets off. The nearest place that the car can stop is right to the millimeter, once that's 100 mm or more into the trip.
5. **There's always a trip, and it's trimmed no more than it has to be.** Planning one never fails or hangs. Staying any longer on the starting ramp or plateau, in whole milliseconds, would overshoot or break the speed limit.
6. **A trip follows the drawn curves, with each ramp and plateau rounded to whole milliseconds.** That's what "the drawn curves" means in rules 4 and 5. How much the rounding slows a trip is only tested, and with very lopsided ramps it can be 10%.
   - A start climbs at the drawn slope. It levels off only when one more millisecond of climbing would pass the plateau, or force the car over the speed limit.
   - Its ramp out, and both ramps of a stop, last as long as the drawn slopes need, rounded up. A stop stays on its plateau no longer than it needs to.
   - No other stop made of two ramps and a plateau under the stopping curve, however finely it's timed, is shorter by more than the car cruises in 2 ms.
7. **A trip's time is the first whole millisecond at which it has arrived.** The table of times has each pair's own trip, which it shows to the nearest 0.01 s. "Reaches full speed" means that one more millisecond at the peak acceleration would pass the speed limit. Such a trip cruises within 3 mm/s of the limit, and within 1% of it.
8. **The curves stay inside the limits, and the floors stay in order,** with different names.
   - A part of a curve that would be over a limit is held at it, and the other parts are kept.
   - Changing a height or a rise gives just the heights that were asked for, and removing a floor keeps the distances between the others. Naming or adding a floor moves no floor.
   - A height, a rise or a removal is refused only if floors would be out of order, under 100 mm apart or over 1 km high, if the lowest wouldn't be at 0, or if just one would be left.
9. **No row of a CSV file has a cell that could run as a formula,** whatever the floors are called, by the CSV library's definition of one. Putting the rows together into a file is only tested, and so is which names get an apostrophe.
10. **The car stops once at every floor whose call was accepted and hasn't since been canceled,** in the order that it meets them, then at its destination, and nowhere else.
    - Each of those trips keeps rules 1 and 2. The first sets off at 0, and each later one exactly the three door times after the car arrives.
    - Presses are answered in turn, each by the journey that the one before it left. Those before the journey's end are all answered, and no others.
    - The answers "the car is there", "it isn't on the way" and, for the destination, "it's already stopping there" are given just when they're true. They leave the journey as it was.
11. **The car never moves unless its doors are fully shut.** At every stop on the way they open, dwell and close, each for its own time.
12. **A call or a cancellation never changes what the car or its doors have already done.** Up to the press, the same trips have set off at the same times with the same motion, and the doors were at the same stage at every millisecond.
13. **Canceling one stop drops no other, and never the destination.** A stop can be canceled for just as long as the car has moved exactly as it would have without that stop. A later press leaves the journey as it was, and is told exactly how late it came. The saving is the journey's time before the press, less its time after. That it's more than zero is only tested.
14. **During a journey, a press that neither adds nor cancels a stop erases no other press.** It takes its place among them by its time, after any that were made at the same moment. One that does add or cancel a stop erases just the later ones.

The proofs leave two gaps:

- **They take each press's floor and time as given,** and the journey that it finds. That the page supplies the right ones is only tested, and so is when it forgets all the presses.
- **They stop at whole numbers.** Apart from rule 9, they don't cover the text or the drawing that's made from those numbers, such as how far apart the doors are drawn.

The claims are in site/src: trip, cutoff, ride, journey, doors, calls, braking, timetable, shape, building and reports. Those about motion rest on two short files that a reader has to agree with. physics.stet states the laws of motion, and curves.stet states rule 6. Acceleration is straight between a curve's corners, so the limits are stated at the corners.

A saved design or a file is checked against rule 8's limits, order and names, and the door times' range, at run time, as it's read.

The rest is only tested:

- How much whole milliseconds add to a trip's time. Times and last moments are compared with a model of the drawn curves that has no rounding, for generated and extreme shapes, and with hand-worked answers. The model is compared with the textbook's formulas.
- All that's drawn or played back, which uses floating point. Tests add up that motion for generated and extreme shapes, and check that it lands and keeps the limits.
- That a press reaches the journey as a call with the right floor and time. After every event in a page test, playback.stet's tested claims check that the journey is for the design on show, that presses are in order, that each one that's marked or answered falls before the end, that the clock has room for the journey, and that the car is at rest at its floor during a stop, once it has arrived and whenever its doors are drawn open.
- The list of stops, a refusal's overshoot, the summary and the time from door to door. Answers and stops are compared with a model that plans the whole journey afresh, for generated presses on each side of every last moment to call or cancel, arrival and departure.
- That a press never moves to another floor. Each kind of change is made, undone, redone and made from another tab, with a press in place.
- That scrolling changes nothing, and that a finger taps and drags as the mouse does. Tests use Chromium's touch input on every lane, slider, line and handle. No real phone or pen has been tried.
- Dragging, the sliders' keys, the fields and how they read numbers, which names are accepted, a new floor's name and height, keeping the trip through edits, saving, asking before a design is replaced, undo, the totals, and how the tables and downloads are written. Page tests read back their figures and drawings.

Run `stet prove --thorough`, and then `stet test --thorough --scripts`. The test of Undo makes over 3,000 key presses, and takes about four minutes.

## The page's choices and limits

- **A late stop follows the drawn curves,** so it feels like any other. If they're gentler than the limits, the page refuses some calls that a harsher stop could take. In the office block at full speed, braking at the limits would take calls 0.56 s later.
- **Last moments allow nothing for the controller's reaction,** for now. At 2.5 m/s, each 100 ms of delay is 250 mm.
- **A short trip** loses its cruise first, then its plateaus, and then the height of its peaks. The ramps keep their slopes.
- **An accepted call adds a stop to the journey,** and drops none. Between stops the car makes the ordinary trip. At each stop on the way its doors open, dwell and close, and it stands there from the millisecond it arrives to the one it sets off, both included. There's no door time at either end, so there they're drawn open, and shut at once as the car sets off.
- **Pressing a stop that's still ahead cancels it,** unless it's the destination. The car makes the ordinary trip from the stop before to the stop after, and every other stop is kept. The saving is the journey's time before the press, less its time after. The floor can then be called and canceled again, any number of times.
- **It can be too late to cancel.** Once the car has begun to ease off or brake for a stop, it can't make the ordinary trip past it without changing what it has already done. So the last moment to cancel is the one at which that floor could be called on the longer trip. A later press is refused, and the page says by how much. From G to 6 in the office block, a stop at 4 can be canceled until 7.194 s, though the car gets there at 11.387 s.
- **A floor is on the way** if it's between the last floor that the car stood at and the destination. A press for the destination, or for the floor where the car stands, changes nothing. With the clock at 0, or once the journey is over, a press for any floor but the one where it stands sends the car on a new trip, which forgets the presses.
- **Winding the clock back** takes back a call or a cancellation, until the clock gets there again. A press that adds or cancels a stop meanwhile erases it for good. Any other press keeps it, and is itself kept and judged again after a change. The chart and the clock keep room for the longest that the presses make the journey at any time, so their scale doesn't jump during a drag. After a cancellation, that leaves room beyond the arrival.
- **Changing the shape, the door times, or a floor's name or height** keeps the presses, and so does undoing or redoing that. Every press is judged again, in order, each by the journey as it then finds it. So a press may be a call under one design and a cancellation under another.
- **A press never becomes a press at another floor.** So the presses are forgotten, and the clock goes to 0, when a floor is added or removed or an example or a file is opened, when any of those is undone or redone, and when another tab makes any change to the floors. Choosing a trip forgets them too, and so does Replay.
- **Choosing a time in the table of late calls forgets the presses,** and makes that call alone. Undo doesn't bring them back.
- **The trimmed curves in the editor** are those of the trip that the car is on, or is about to set off on.
- **The table of times, the late calls and the CSV files are about direct trips.** "Costs" is how much later the destination is reached if that's the only stop. "Door to door" is closing, the trip and opening.
- **A press that falls at or after the journey's end** gets no mark and no answer. It's remembered, and is judged again if a change puts it back within the journey.
- **Up and down are alike.** Speed, acceleration and jerk are measured the way that the car is going. A trip's time is for motion alone, and no time allows for leveling.
- **Ramps and plateaus last whole milliseconds,** rounded toward a gentler ride, and a cruise of any length makes up the distance. So even a hop may cruise for an instant, and a start that's drawn with no plateau may hold its peak briefly to get to full speed. Trip times are rounded up to a millisecond, and last moments down.
- **That rounding makes a trip a little slower than the drawn curves.** Every trip in the examples is within 20 ms of them. It costs most when the starting ramp in lasts only 10 or 20 ms, since one millisecond is then a large part of it. The worst that a search found is 10%: a hop of 110 mm that takes 2.568 s in place of 2.339 s. With such lopsided ramps, a farther floor can even be reached sooner: 140 mm in 2.761 s, and 141 mm in 2.543 s. Landings and limits aren't affected.
- **Lowering a limit** lowers any part of a curve that was above it. Raising it again brings that back only in the same drag of its slider, or the same run of key presses on it. Each key's step is saved at once, and is one step to undo. Leaving the slider ends the run, and so does any other change to the design, including Undo and another tab's. After that, only Undo brings the curves back.
- **The ranges** are 0.1 to 20 m/s, 0.1 to 3 m/s², 0.1 to 10 m/s³ and 0 to 60 s for each door time, in steps of 0.01. A building has 2 to 40 floors, at least 100 mm apart and within 1 km, with names of up to 4 characters. With more than 16, the table of times updates when a drag ends.
- **Heights are measured from the lowest floor,** so a basement's height can't be negative, and removing the lowest floor changes every height. Floors are added only on top, so a new mezzanine means retyping the floors above it.
- **A browser that's killed may lose its latest saves,** up to about a minute of them. Download the design to be sure of keeping it.

## Names in the CSV files

Exactly these names get an apostrophe in front. A digit is one of 0 to 9, and a *plain number* is 0, or digits that don't start with 0.

1. **A name that's written like a number,** such as 01, 1.5, +1, -01, 3-4 or 1E5. That's one with a digit, and nothing but digits, spaces and `$ % ( ) + , - . / : e E`. A plain number gets none, and nor does a basement, which is a minus sign and then digits that don't start with 0.
2. **The word true,** in any mix of capitals.
3. **A name that starts with a tab, a line break or a formula's sign,** such as =A1, @B or -A. The signs are `= @ ＝ ＠ ＋ －`, and `+` or `-` unless the rest of the name is an *amount*. So -£5 gets none.
4. **A name that starts with apostrophes,** if the rest comes under 2 or 3, or has a digit and isn't a plain number.

A formula's sign also gets one inside a name, wherever a spreadsheet might start a cell. That's after a comma, a semicolon, a tab or a line break, and after any double quotes that follow one of those or start the name. So `A,=B` is written `A,'=B`. Apostrophes that are already before the sign make no difference.

An amount is one or more digits, points, commas, percent signs, no-break spaces (U+00A0 and U+202F) and currency signs (`$ ¢ £ ¤ ¥ ֏ ؋ ৳ ฿ ៛ ￥ ￦`, and U+20A0 to U+20CF). It may also have a space anywhere but first, and an e or E after a digit. A comma in it can be followed only by a digit or one of `. , % $`.

Every other name, such as MAR1, 1 A, £5 or #N/A, is written as it is. Nothing is promised about what a spreadsheet makes of it.

## The code

It's all in site/src.

| For | Files |
|-|-|
| Planning, in whole numbers | shape, pulse, profile, trip, cutoff, building, ride, doors, journey, calls, timetable |
| What its claims mean, and their proofs | physics, curves, braking, arithmetic, proofs/ |
| Other plain functions | motion, reports, design, outline, lanes, axis, figures, numerals |
| The page's state | studio has the design, and playback has the journey that's on show |
| Views | app, toolbar, editor, limits, door_fields, entries, controls, chart, fingers, marks, drawing, shaft, stops, matrix, deadlines, floors |

The page uses Stet's look, data_table, undo, dialog, menus, toasts, tooltips, shortcuts, uploads and icons. It leaves out a few parts that might have fit:

- data_table's grid, since plain fields make it clearer that a floor can be edited.
- extra/sortable, since the floors' order comes from their heights.
- extra/gestures and zoomable, since the handles move one number each, nothing pans or zooms, and the chart has to let a finger scroll.
- tabs and extra/panes, since the panels are meant to be seen together, in one column that scrolls.
