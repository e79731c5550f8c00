# Reviews

## 2027-01-09, at 1ff2de6

Two small bugs, both in Undo. No wrong trip time, last moment or saving was found.

### Bugs

Each starts from the office block.

1. **After Undo, the car stops at a floor that nobody pressed.** Remove B, D, M and 8, which leaves G and 1 to 7. Open the hospital example, which also has eight floors, and agree to replace. Put the clock at 1.000 s and call 2. Then press Undo.
   - **Right:** the press is forgotten, as it is when an example is opened, or it's still a call at 2. The car stops on the way only where a call for that floor was accepted (the ticket's first "must hold", and README rule 10).
   - **Seen:** on the trip from G to 7, the page says "Accepted. The call at 4 came with 6.194 s to spare." The car stands at 4 from 11.387 s to 18.887 s, and passes 2. An opened file with as many floors as the design that it replaced also moves a press to another floor.
2. **Undo runs out after 1,000 steps without warning, and a replaced design is then lost.** Name M "Mezz", open the hospital example, and agree to replace. On the speed limit's slider, press Right 350 times, Left 350 times and Right 350 times, which is about 35 s of holding a key. Then Undo until its button is disabled.
   - **Right:** the design with Mezz comes back. README.md says that changes can be undone until the page is reloaded or another tab makes one, and the dialog that asks to replace names only a reload.
   - **Seen:** Undo stops at the hospital with a speed limit of 4.10 m/s, and the user's own design is gone.

### For the owner to decide

Each starts from the office block, with the trip from G to 6.

- **After winding back, a press that does nothing still erases every later press.** Call 4 at 5.000 s and cancel it at 6.000 s. Wind back to 5.500 s and press 6, which is "already stopping". At 7.000 s the cancellation is gone, and the journey takes 25.656 s in place of 14.119 s. README.md allows this, but the ticket says that such a press "changes nothing".
- **Adding or removing any floor forgets every press,** and puts the clock at 0. Call 4 at 5.000 s, and remove 8, which isn't on the trip. The stop is gone, and Undo doesn't bring it back. README.md doesn't mention this.
- **It can be too late to cancel while the car is still speeding up.** Call M at 0.500 s. It can be canceled at 1.657 s but not at 1.658 s, when the car has gone 712 mm of 4,620 mm. That follows README.md, but the ticket gives no last moment, and the building doesn't show it.
- **A mistyped limit flattens the curves with no message.** Enter 0.16 as the jerk limit, and then 1.6. All four ramps stay at 0.16, and the trip takes 18.062 s in place of 14.119 s. README.md says so, and Undo brings them back.

### What was tried

All of it was on the built page, in Chromium, apart from the two searches.

- About 6,200 presses in 250 generated designs, on and beside the last moments to call or cancel, the arrivals and the departures. Every answer, list of stops and journey time matched a model written for this review.
- 40 floors over 1 km, with the gentlest curves and the longest door times. The times in all 21,320 rows of the CSV files matched the model, and each file took under a second. With 38 stops and 300 more presses, a press took about 0.1 s.
- Two searches with that model. Of 3.6 million stops with no door time, canceling one always saved at least 0.2 s. No trip was more than README.md's 10% slower than its drawn curves.
- Dragging the clock across a call and its cancellation, running through them, and changing the design meanwhile. Drags that end outside, are given up, or begin with a half-typed field.
- Odd numbers and floor names, damaged files, the same file twice, full storage, an unreadable save, two tabs, two floors, a phone's screen, and 20 runs of random steps.

No spreadsheet program was at hand, so the CSV files were read only as text.

## 2027-01-09, at 8ee710a

A second look at the same code, where the review above didn't go. Two bugs, both on a touch screen. No wrong figure was found.

### Bugs

Each starts from the office block, with the trip from G to 6, and uses a finger.

1. **Scrolling over the chart pauses the run and moves the clock, so calls are refused or lost.** On a screen of 390 × 800, the chart lies between Run and the floors' buttons, and they're more than a screen apart. Scroll until Run is at the top, and tap it. After a second, swipe straight up from the Jerk lane, 300 px from the screen's left edge, to reach the building. Tap 4 a second later.
   - **Right:** the page scrolls, the car runs on, and the call is accepted, since 4 can be called until 7.194 s. README.md has the clock moved by a drag across the chart. A scroll that begins on a limit's slider rightly changes nothing.
   - **Seen:** the page scrolls, but the run pauses, and the clock jumps from 1.166 s to 11.286 s. The page says "Refused. The call at 4 was 4.092 s late".
   - **It also loses stops.** Call 4 at 5.000 s, and put the clock at 6.000 s. Swipe up in the same way, 100 px from the edge, and tap 5. The clock has gone back to 3.629 s, and the call at 4 is erased for good. The car stops only at 5, and the journey takes 25.422 s in place of 36.725 s.
   - A scroll that begins on the Height lane or the clock's slider moves the clock too.
2. **A ramp or a plateau that's dragged by its line springs back.** Put a finger on the middle of the starting curve's ramp in, move it 40 px to the right, and lift it.
   - **Right:** the ramp stays where it was dragged, as SPEC.md and README.md say. At 390 × 800, the same drag with a mouse takes it from 1.00 to 0.59 m/s³.
   - **Seen:** the ramp follows the finger for a moment, and then goes back to 1.00, with no message. All four ramps do that, at widths of 390, 820 and 1,400 px. The starting plateau's line can't be dragged either. The handles can.

### For the owner to decide

Each starts from the office block, with the trip from G to 6.

- **The page doesn't say what a last moment assumes.** Only README.md says that it allows nothing for the controller's reaction, and that it brakes along the drawn curve. A call at 4 at 7.195 s is told that "the car would overshoot by 2 mm", though braking at the limits takes it with 0.560 s to spare.
- **Choosing a time in the table of late calls erases every press.** Call 4 and 5 at 1.000 s, and choose 2's time. The car now stops only at 2, and Undo is disabled. Neither the page nor README.md warns of that.
- **Stepping From past the destination with the arrow keys changes the destination.** Press Up nine times on From. The trip is now from 8 to 5, and not from 8 to 6.
- **"Add a floor on top" can move from under the pointer.** At 1,920 × 1,080, choose "Edit floors", and click that button eight times without moving the mouse. One floor is added.
- **Some names that a spreadsheet may change get no apostrophe in the CSV files:** MAR1, 1 A, 2 P, £5 and #N/A. README.md says that such names get one. It isn't listed as a bug, since no spreadsheet program was at hand to see them changed.
- **A browser that's killed can lose an edit with no message.** A floor's new name was gone after a kill 2 s later, and was kept after one 15 s later. README.md says so.

### What was tried

All of it was on the built page, in Chromium. Touches went through Chromium's own touch input, and no real phone was at hand.

- Taps, drags and scrolls by finger on the handles, lines, sliders and chart, and two fingers at once.
- The other figures, in 60 generated designs. Speeds, peaks and fits in 4,256 CSV rows, and 780 readings of the chart, matched a model with no rounding, apart from what whole milliseconds cost. The table of times, its totals, and the late calls' distances, speeds and costs agreed with them.
- 500 random edits, presses and choices of trip, then undone to the start, redone and reloaded. Every design came back, and each edit kept the trip between its floors.
- A tab that's frozen, or left and reached again by Back, while another tab saves.
- Tabbing between a rise and its height, typing during a run, Escape and Ctrl+Z with nothing focused, and the three playback speeds.
- Files in other encodings, or with repeated, missing or too precise fields. Numbers at the ends of 53 and 64 bits.
- Dark mode, forced colors, and dragging and running with 40 floors and 19 stops.
