# Reviews

## 2027-01-09, at 1ff2de6

Two small bugs, both in Undo. No wrong trip time, last moment or saving was found.

### Bugs

Each starts from the office block.

1. **After Undo, the car stops at a floor that nobody pressed.** Remove B, D, M and 8, which leaves G and 1 to 7. Open the hospital example, which also has eight floors, and agree to replace. Put the clock at 1.000 s and call 2. Then press Undo.
   - **Right:** the press is forgotten, as it is when an example is opened, or it's still a call at 2. The car stops on the way only where a call for that floor was accepted (the ticket's first "must hold", and README rule 10).
   - **Seen:** on the trip from G to 7, the page says "Accepted. The call at 4 came with 6.194 s to spare." The car stands at 4 from 11.387 s to 18.887 s, and passes 2. An opened file with as many floors as the design that it replaced also moves a press to another floor.
2. **Undo runs out after 1,000 steps without warning, and a replaced design is then lost.** Name M "Mezz", open the hospital example, and agree to replace. On the speed limit's slider, press Right 350 times, Left 350 times and Right 350 times, which is about 35 s of holding a key. Then Undo until its button is disabled.
   - **Right:** the design with Mezz comes back. README.md says that changes can be undone until the page is reloaded or another tab makes one, and the dialog that asks to replace names only a reload.
   - **Seen:** Undo stops at the hospital with a speed limit of 4.10 m/s, and the user's own design is gone.

### For the owner to decide

Each starts from the office block, with the trip from G to 6.

- **After winding back, a press that does nothing still erases every later press.** Call 4 at 5.000 s and cancel it at 6.000 s. Wind back to 5.500 s and press 6, which is "already stopping". At 7.000 s the cancellation is gone, and the journey takes 25.656 s in place of 14.119 s. README.md allows this, but the ticket says that such a press "changes nothing".
- **Adding or removing any floor forgets every press,** and puts the clock at 0. Call 4 at 5.000 s, and remove 8, which isn't on the trip. The stop is gone, and Undo doesn't bring it back. README.md doesn't mention this.
- **It can be too late to cancel while the car is still speeding up.** Call M at 0.500 s. It can be canceled at 1.657 s but not at 1.658 s, when the car has gone 712 mm of 4,620 mm. That follows README.md, but the ticket gives no last moment, and the building doesn't show it.
- **A mistyped limit flattens the curves with no message.** Enter 0.16 as the jerk limit, and then 1.6. All four ramps stay at 0.16, and the trip takes 18.062 s in place of 14.119 s. README.md says so, and Undo brings them back.

### What was tried

All of it was on the built page, in Chromium, apart from the two searches.

- About 6,200 presses in 250 generated designs, on and beside the last moments to call or cancel, the arrivals and the departures. Every answer, list of stops and journey time matched a model written for this review.
- 40 floors over 1 km, with the gentlest curves and the longest door times. The times in all 21,320 rows of the CSV files matched the model, and each file took under a second. With 38 stops and 300 more presses, a press took about 0.1 s.
- Two searches with that model. Of 3.6 million stops with no door time, canceling one always saved at least 0.2 s. No trip was more than README.md's 10% slower than its drawn curves.
- Dragging the clock across a call and its cancellation, running through them, and changing the design meanwhile. Drags that end outside, are given up, or begin with a half-typed field.
- Odd numbers and floor names, damaged files, the same file twice, full storage, an unreadable save, two tabs, two floors, a phone's screen, and 20 runs of random steps.

No spreadsheet program was at hand, so the CSV files were read only as text.
