const lopsided = Curve { build: 2, plateau: 1, ease: 0.5 }

fn limited_to(speed: shape.Speed) -> Shape {
  limits = shape.Limits { speed, acceleration: 1, jerk: 2 }
  Shape { limits, starting: lopsided, stopping: lopsided }
}

test "a long push climbs to the plateau and stays there" {
  expect starting(limited_to(2), 1500) == Pulse { build: 500, hold: 1000, ease: 2000 }
}

test "a short push has no plateau and a lower peak, on the same slopes" {
  start = starting(limited_to(2), 200)
  expect start == Pulse { build: 200, hold: 0, ease: 800 }
  expect starting_peak(lopsided, start) == 40_000
}

test "a low speed limit ends the climb below the plateau" {
  // The two ramps alone give 0.2 m/s after a climb of 200 ms.
  expect starting(limited_to(0.2), 200) == Pulse { build: 200, hold: 0, ease: 800 }
  expect starting(limited_to(0.2), 201) == Pulse { build: 200, hold: 1, ease: 800 }
  expect starting(limited_to(0.21), 300) == Pulse { build: 204, hold: 96, ease: 816 }
}

test "a stop loses its plateau first, and then its peak" {
  // The two ramps alone take off 1.25 m/s.
  expect stopping(lopsided, 2 * speed_units) == Pulse { build: 500, hold: 750, ease: 2000 }
  expect stopping(lopsided, 5 * speed_units / 4) == Pulse { build: 500, hold: 0, ease: 2000 }
  expect stopping(lopsided, speed_units / 5) == Pulse { build: 200, hold: 0, ease: 800 }
}

test "a stop keeps a plateau only if it's at the drawn height" (curve: Curve, speed: TopSpeed) {
  stop = stopping(curve, speed)
  if stop.hold > 0 { expect speed > (stop.gain() - 2) * plateau_of(curve) }
}

test "a symmetrical start covers half of what its top speed would" {
  // A peak of 1 m/s² gives 2 m/s after 3 s.
  start = Pulse { build: 1000, hold: 1000, ease: 1000 }
  expect start.gain() * acceleration_units == 2 * speed_units
  expect start.travel() * acceleration_units == 3000 * length_units
}
