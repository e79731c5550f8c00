import ./samples { even, lopsided }

fn sideways(seconds: F64) -> Point { Point { time: seconds, height: 0.0 } }

test "the area under a curve is the top speed" {
  expect of(lopsided.starting, 2) == Outline { peak: 1.0, built: 0.5, held: 1.75, eased: 2.75 }
  expect of(lopsided.stopping, 2) == Outline { peak: 0.5, built: 1.0, held: 3.5, eased: 5.5 }
}

test "at a low speed, the ramps meet below the plateau" {
  expect of(even.starting, 0.25) == Outline { peak: 0.5, built: 0.5, held: 0.5, eased: 1.0 }
  expect not reaches_plateau(even.starting, 0.99) and reaches_plateau(even.starting, 1)
}

test "each handle changes its own part" {
  expect dragged(even, :starting, :build, sideways(1.0)).starting
    == Curve { ..even.starting, build: 0.5 }
  expect dragged(even, :stopping, :ease, sideways(0.5)).stopping
    == Curve { ..even.stopping, ease: 0.5 }
  lowered = dragged(even, :starting, :plateau, Point { time: 9.0, height: -0.25 })
  expect lowered == Shape { ..even, starting: Curve { ..even.starting, plateau: 0.75 } }
}

test "a drag stops at the limits" {
  expect dragged(even, :starting, :build, sideways(-50.0)).starting.build == 2
  expect dragged(even, :starting, :ease, sideways(50.0)).starting.ease == 0.1
  expect dragged(even, :starting, :plateau, Point { time: 0.0, height: 9.0 }).starting.plateau
    == 1.2
}

test "a ramp that's held still keeps its slope" (drawn: Shape, side: Side) {
  expect dragged(drawn, side, :build, sideways(0.0)) == drawn
  expect dragged(drawn, side, :ease, sideways(0.0)) == drawn
}
