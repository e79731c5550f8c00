import ./samples { even, lopsided }

fn sideways(seconds: F64) -> Point { Point { time: seconds, height: 0.0 } }

test "the area under a curve is the top speed" {
  expect of(lopsided.starting, 2) == Outline { peak: 1.0, built: 0.5, held: 1.75, eased: 2.75 }
  expect of(lopsided.stopping, 2) == Outline { peak: 0.5, built: 1.0, held: 3.5, eased: 5.5 }
}

test "at a low speed, the ramps meet below the plateau" {
  expect of(even.starting, 0.25) == Outline { peak: 0.5, built: 0.5, held: 0.5, eased: 1.0 }
  expect not reaches_plateau(even.starting, 0.99) and reaches_plateau(even.starting, 1)
}

test "each handle changes its own part" {
  expect dragged(even, :starting, :build, sideways(1.0)).starting
    == Curve { ..even.starting, build: 0.5 }
  expect dragged(even, :stopping, :ease, sideways(0.5)).stopping
    == Curve { ..even.stopping, ease: 0.5 }
  lowered = dragged(even, :starting, :plateau, Point { time: 9.0, height: -0.25 })
  expect lowered == Shape { ..even, starting: Curve { ..even.starting, plateau: 0.75 } }
}

test "a drag stops at the limits" {
  expect dragged(even, :starting, :build, sideways(-50.0)).starting.build == 2
  expect dragged(even, :starting, :ease, sideways(50.0)).starting.ease == 0.1
  expect dragged(even, :starting, :plateau, Point { time: 0.0, height: 9.0 }).starting.plateau
    == 1.2
}

test "a handle that's held still changes nothing" (drawn: Shape, side: Side, part: Part) {
  expect dragged(drawn, side, part, sideways(0.0)) == drawn
}

// In hundredths of a second or of a m/s².
type Pull = Int where -300 <= it <= 300

test "a drag changes a number only the way that it pulls, and only if the handle moves" (
  drawn: Shape,
  side: Side,
  part: Part,
  time: Pull,
  height: Pull,
) {
  after = dragged(drawn, side, part, Point { time: F64(time) / 100.0, height: F64(height) / 100.0 })
  if handle_of(after, side, part) == handle_of(drawn, side, part) { expect after == drawn }

  // A ramp that's pulled to the right gets longer, so it has less jerk.
  pull = if part == :plateau { Int(height) } else { -time }
  change = (value(after.curve(side), part) - value(drawn.curve(side), part)).units
  expect change == 0 or change * pull > 0
}
