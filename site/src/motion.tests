import ./samples { even, lopsided }
import ./shape { Shape }

fn is_near(a: Sample, b: Sample) -> Bool {
  [
    a.distance - b.distance,
    a.speed - b.speed,
    a.acceleration - b.acceleration,
    a.jerk - b.jerk,
  ].all(gap => gap.abs() < 1e-9)
}

test "the car is where the laws of motion put it" {
  motion = of(trip.plan(even, 10_000))
  expect is_near(motion.at(0.0), Sample {})
  expect is_near(motion.at(0.6), Sample {
    distance: 0.036,
    speed: 0.18,
    acceleration: 0.6,
    jerk: 1.0,
  })

  expect is_near(motion.at(4.0), Sample { distance: 5.0, speed: 2.0 })
  expect is_near(motion.at(7.4), Sample {
    distance: 9.964,
    speed: 0.18,
    acceleration: -0.6,
    jerk: 1.0,
  })

  expect motion.at(9.0) == Sample { time: 9.0, distance: 10.0 }
}

test "each ramp has its own jerk" {
  jerks = of(trip.plan(lopsided, 20_000)).legs.map(leg => leg.from.jerk)
  expect jerks == [2.0, 0.0, -1.0, 0.0, -0.5, 0.0, 0.25]
}

test "a trace can begin partway" {
  samples = of(trip.plan(even, 10_000)).trace(time: 4.0, per_leg: 1)
  expect samples.map(sample => sample.time) == [4.0, 4.0, 5.0, 5.0, 6.0, 6.0, 7.0, 7.0, 8.0, 8.0]
}

// The legs are added up forward from rest, so nothing but a correct plan brings them to the floor.
fn check_rules(shape: Shape, distance: trip.Distance) {
  planned = trip.plan(shape, distance)
  motion = of(planned)
  end = motion.end()
  expect (end.distance * 1000.0 - F64(distance)).abs() < 1e-6
  expect end.speed.abs() < 1e-9 and end.acceleration.abs() < 1e-9
  expect -1e-6 < F64(planned.duration()) - end.time * 1000.0 < 1.0

  // Playback stops at the trip's time, so that's when the car has to be at rest, with no tolerance.
  arrival = F64(planned.duration()) / 1000.0
  expect motion.at(arrival) == Sample { time: arrival, distance: F64(distance) / 1000.0 }

  for sample in motion.trace() {
    expect -1e-9 <= sample.speed <= F64(shape.limits.speed.units) / 100.0 + 1e-9
    expect sample.acceleration.abs() <= F64(shape.limits.acceleration.units) / 100.0 + 1e-9
    expect sample.jerk.abs() <= F64(shape.limits.jerk.units) / 100.0 + 1e-9
  }
}

test "what's drawn lands on the floor and keeps the limits" (
  shape: Shape,
  distance: trip.Distance,
) {
  check_rules(shape, distance)
}

test "so do the most extreme trips" {
  for shape in samples.extreme_shapes() {
    for distance in [100, 101, 3333, 999_999, 1_000_000] { check_rules(shape, distance) }
  }
}

// Rounding up a trip's time hides a small error, except where there's nothing to round.
test "so do trips that take a whole number of milliseconds" {
  for shape in [even, lopsided] {
    for distance in 20_000..20_500 { check_rules(shape, distance) }
  }
}
