# Elevator Ride Shaper

Drag an elevator's acceleration ramps, and see the trip between every pair of floors, including the short hops that never reach full speed. It's a web page with no server, written in Stet. Stet's pages are experimental, and this one has been tried only in Chromium.

    stet run --watch    # serves it at http://127.0.0.1:8080
    stet release        # writes the site to site/dist

## Using it

- **Shape the ride.** Drag the ramps and the plateau of the starting and stopping curves, move their handles with the arrow keys, or type the numbers. A ramp's slope is its jerk. The area under a curve is the top speed, so a higher plateau is a shorter one. Escape gives up a drag.
- **Enter the floors** in millimeters, by height or by the rise from the floor below.
- **Pick a trip** from the table of times, and run it or drag across its chart.
- **Make a late call** by pressing a floor while the car is moving or paused on its way. Each floor shows the last moment at which that works.
- **Download** every trip time and every last moment as CSV, or the design itself. The design is also saved in the browser, and changes can be undone until the page is reloaded.

## The rules

These are proved, for every shape and building that the page accepts.

1. **Every trip ends at rest at its floor's exact height.** Its ramps, plateaus and cruise, added up by the laws of motion, come to exactly that many millimeters, with no speed or acceleration left. This uses exact fractions, and has no tolerance.
2. **No trip exceeds the speed, acceleration or jerk limit,** however much it's shortened. Nor is it higher or steeper than the drawn curves.
3. **A late call is accepted only if the car can stop there within the limits.** The car changes to a trip that keeps rules 1 and 2, and that is the same motion as the old one up to the moment of the call. A refused call changes nothing.
4. **The last moment is the last one.** A call at a floor on the way is accepted at any time up to it. A millisecond later, the drawn curves no longer fit a stop at that floor.
5. **There's always a trip.** Planning one never fails or hangs, and staying on the starting ramp or plateau for a millisecond longer would overshoot, break the speed limit or pass the planner's cap of 250 s. That no shape reaches the cap is only tested.
6. **The curves stay inside the limits, and the floors stay in order,** with different names. A saved design or a file is checked against this as it's read.

The claims are in site/src/trip.stet, cutoff.stet, ride.stet, shape.stet and building.stet. They rest on physics.stet, a short statement of the laws of motion. Acceleration is straight between a curve's corners, so that file states the limits at the corners.

The rest is only tested:

- The trip times, and that a stop is no slower than its curve needs. They're compared with hand-worked answers, and for symmetrical shapes with the textbook's formulas.
- All that's drawn or played back, which uses floating point. Tests add up that motion for generated and extreme shapes, and check that it lands and keeps the limits.
- How far a refused call would overshoot, and that waiting longer never brings a floor back into reach.
- That a press reaches the ride as a call with the right floor and time.
- Dragging, editing floors, saving, undo, the tables and the downloads. Page tests read back their figures and drawings.

Run `stet prove --thorough`, and then `stet test --thorough --scripts`.

## What the brief left open

- **A late stop follows the drawn curves,** so it feels like any other. If they're gentler than the limits, a harsher stop could take a later call, but the page doesn't offer one. No time is allowed for the controller to react.
- **A short trip** loses its cruise first, then its plateaus, and then the height of its peaks. The ramps keep their slopes.
- **An accepted call ends the trip** at that floor. Another call can stop the car sooner, but can't send it further. Winding the clock back takes a call back, and changing the shape judges it again.
- **Up and down are alike.** Speed, acceleration and jerk are measured the way that the car is going. Times are for motion alone, with no doors or leveling.
- **Ramps and plateaus last whole milliseconds,** rounded toward a gentler ride, and a cruise of any length makes up the distance. So even a hop may cruise for an instant, and full speed can be just under the limit. That's by a few mm/s, or by more if the start's ramp in is many times steeper than its ramp out. Trip times are rounded up to a millisecond, and last moments down.
- **Lowering a limit** lowers any part of a curve that was above it.
- **The ranges** are 0.1 to 20 m/s, 0.1 to 3 m/s² and 0.1 to 10 m/s³, in steps of 0.01. A building has 2 to 40 floors, at least 100 mm apart and within 1 km. With more than 16, the table of times updates when a drag ends.

## The code

It's all in site/src.

| For | Files |
|-|-|
| Planning, in whole numbers | shape, pulse, profile, trip, cutoff, building, ride, and physics and proofs/ for their claims |
| Other plain functions | motion, calls, timetable, reports, design, outline, lanes, axis, figures |
| The page's state | studio has the design, and playback has the trip that's on show |
| Views | app, toolbar, editor, limits, controls, chart, marks, drawing, shaft, matrix, deadlines, floors |

The page uses Stet's look, data_table, undo, menus, toasts, tooltips, shortcuts, uploads and icons. It leaves out a few parts that might have fit:

- data_table's grid, since plain fields make it clearer that a floor can be edited.
- extra/sortable, since the floors' order comes from their heights.
- extra/gestures and zoomable, since the handles move one number each and nothing pans or zooms.
- tabs and extra/panes, since the panels are meant to be seen together, in one column that scrolls.
