import ./ideal
import ./samples { abrupt, even, lopsided }

test "a long trip cruises at full speed" {
  trip = plan(even, 10_000)
  expect trip.kind() == :full
  expect (trip.push(), trip.brakes_at(), trip.duration()) == (2000, 5000, 8000)
}

test "the cruise is trimmed first, then the plateaus, and then the peaks" {
  expect (plan(even, 6000).kind(), plan(even, 6000).duration()) == (:full, 6000)
  expect plan(even, 5999).kind() == :short

  short = plan(even, 3750)
  expect (short.kind(), short.profile.start.hold, short.duration()) == (:short, 500, 5000)

  hop = plan(even, 250)
  expect (hop.kind(), hop.profile.peak, hop.duration()) == (:hop, 50_000, 2000)
}

test "an odd millimeter takes part of a millisecond, which is rounded up" {
  trip = plan(even, 10_001)
  expect (trip.brakes_at(), trip.duration()) == (5000, 8001)
}

test "the start and the stop each follow their own curve" {
  trip = plan(lopsided, 20_000)
  expect trip.profile.start == pulse.Pulse { build: 500, hold: 1250, ease: 1000 }
  expect trip.profile.stop == pulse.Pulse { build: 1000, hold: 2500, ease: 2000 }

  // The start covers 2.96875 m in 2.75 s, and the stop 5.0625 m in 5.5 s.
  expect trip.duration() == 14_235
}

test "a start that's too steep to end on the speed limit holds its peak until it gets there" {
  trip = plan(abrupt, 31_385)
  expect trip.kind() == :full
  expect trip.profile.start == pulse.Pulse { build: 14, hold: 58, ease: 1350 }

  // At 0.09987 m/s the distance takes 314.257 s, and the start and the stop lose 0.480 and 0.943 s.
  // The drawn curves take 315.272 s, and without the hold it would be 342.348 s.
  expect (trip.profile.speed, trip.duration()) == (19_974_080, 315_680)
}

// The textbook's time for a trip whose ramps all have one jerk, and whose plateaus are alike.
fn textbook_seconds(meters: F64, speed: F64, plateau: F64, jerk: F64) -> F64 {
  peak = min(plateau, (speed * jerk).sqrt())
  to_full_speed = speed / peak + peak / jerk
  if meters >= speed * to_full_speed { return meters / speed + to_full_speed }
  if meters < 2.0 * peak.powi(3) / jerk.powi(2) { return (32.0 * meters / jerk).cbrt() }
  peak / jerk + (4.0 * meters / peak + (peak / jerk).powi(2)).sqrt()
}

test "trip times are the textbook's" (limits: Limits, distance: Distance) {
  curve = Curve { build: limits.jerk, plateau: limits.acceleration, ease: limits.jerk }
  trip = plan(Shape { limits, starting: curve, stopping: curve }, distance)
  best = textbook_seconds(
    F64(distance) / 1000.0,
    F64(limits.speed.units) / 100.0,
    F64(limits.acceleration.units) / 100.0,
    F64(limits.jerk.units) / 100.0,
  )

  expect ideal.ideal_seconds(trip.shape, distance).is_near(best, 1e-6)

  // Whole milliseconds cost a little, and most where a ramp lasts only a few of them.
  seconds = F64(trip.duration()) / 1000.0
  expect best - 1e-9 <= seconds <= best * 1.04 + 0.005
}

test "a longer trip never pushes for less" (shape: Shape, a: Distance, b: Distance) {
  expect plan(shape, min(a, b)).push() <= plan(shape, max(a, b)).push()
}

test "no shape needs a longer push than the search tries" {
  for shape in samples.extreme_shapes() { expect plan(shape, max_distance).push() < max_push }
}
