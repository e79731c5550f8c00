import ./motion
import ./samples { even, lopsided }
import ./shape { Shape }

test "a near floor has to be called before its own trip would ease off" {
  going = trip.plan(even, 20_000)
  expect [250, 2000, 3750].map(distance => last_moment(going, distance)) == [500, 1000, 1500]
}

test "a far floor can be called until its braking begins" {
  going = trip.plan(even, 20_000)
  expect [6000, 10_000, 10_001].map(distance => last_moment(going, distance)) == [3000, 5000, 5000]
  expect last_moment(trip.plan(lopsided, 30_000), 20_000) == 8734
}

test "the nearest stop runs ahead of the car, and waits while it eases off" {
  going = trip.plan(even, 20_000)
  stops =
    [0, 1000, 2000, 2500, 3000, 4000, 10_000, 99_000].map(time => nearest_stop(going, Size(time)))
  expect stops == [0, 2000, 6000, 6000, 6000, 8000, 20_000, 20_000]
}

fn check_last_moment(shape: Shape, near: Distance, far: Distance) {
  going = trip.plan(shape, far)
  time = last_moment(going, near)
  expect nearest_stop(going, Size(time)) <= near < nearest_stop(going, Size(time + 1))

  // A car that's stopped by a call rides just as one that was sent there would.
  expect going.cut_short(near) == trip.plan(shape, near)

  seconds = F64(time) / 1000.0
  (before, after) = (motion.of(going).at(seconds), motion.of(going.cut_short(near)).at(seconds))
  expect before.distance.is_near(after.distance, 1e-9) and before.speed.is_near(after.speed, 1e-9)
  expect before.acceleration.is_near(after.acceleration, 1e-9)
}

test "the last call is when the nearest stop passes the floor" (
  shape: Shape,
  a: Distance,
  b: Distance,
) {
  if a != b { check_last_moment(shape, min(a, b), max(a, b)) }
}

test "it is for the most extreme shapes too" {
  for shape in samples.extreme_shapes() {
    check_last_moment(shape, 100, 101)
    check_last_moment(shape, 3333, 1_000_000)
    check_last_moment(shape, 999_999, 1_000_000)
  }
}

test "waiting never brings the nearest stop back" (
  shape: Shape,
  distance: Distance,
  a: u16,
  b: u16,
) {
  going = trip.plan(shape, distance)
  expect nearest_stop(going, min(a, b)) <= nearest_stop(going, max(a, b)) <= distance
}
