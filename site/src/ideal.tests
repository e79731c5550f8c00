// The drawn curves with no rounding, in meters and seconds. It shares nothing with the planner.
import ./design { Example }
import ./late_stop
import ./motion
import ./samples { abrupt, lopsided }
import ./shape { Curve, Shape, to_float }
import ./trip { Distance }

// A start from rest to some speed.
data Change { peak: F64, ramp_in: F64, seconds: F64, meters: F64 }

fn change(curve: Curve, speed: F64) -> Change {
  (build, ease) = (to_float(curve.build), to_float(curve.ease))
  peak = min(to_float(curve.plateau), (2.0 * speed / (1.0 / build + 1.0 / ease)).sqrt())
  (ramp_in, ramp_out) = (peak / build, peak / ease)
  hold = speed / peak - (ramp_in + ramp_out) / 2.0
  on_ramp_in = build * ramp_in.powi(3) / 6.0
  on_hold = peak * (ramp_in + hold) / 2.0 * hold
  on_ramp_out = speed * ramp_out - ease * ramp_out.powi(3) / 6.0
  Change {
    peak,
    ramp_in,
    seconds: ramp_in + hold + ramp_out,
    meters: on_ramp_in + on_hold + on_ramp_out,
  }
}

// A stop goes as far as cruising would, less what the same curve covers from rest.
fn stopping_meters(shape: Shape, speed: F64) -> F64 {
  stop = change(shape.stopping, speed)
  speed * stop.seconds - stop.meters
}

data Ideal { speed: F64, start: Change, cruise: F64, seconds: F64 }

fn ideal_trip(shape: Shape, distance: Distance) -> Ideal {
  var slow = 0.0, fast = to_float(shape.limits.speed)
  for _ in 0..60 {
    middle = (slow + fast) / 2.0
    if to_cruise(shape, distance, middle) >= 0.0 { slow = middle } else { fast = middle }
  }

  (start, cruise) = (change(shape.starting, slow), to_cruise(shape, distance, slow) / slow)
  Ideal {
    speed: slow,
    start,
    cruise,
    seconds: start.seconds + cruise + change(shape.stopping, slow).seconds,
  }
}

fn to_cruise(shape: Shape, distance: Distance, speed: F64) -> F64 {
  F64(distance) / 1000.0 - change(shape.starting, speed).meters - stopping_meters(shape, speed)
}

pub fn ideal_seconds(shape: Shape, distance: Distance) -> F64 {
  ideal_trip(shape, distance).seconds
}

test "the model gives the times that were worked out by hand" {
  expect ideal_seconds(samples.even, 250).is_near(2.0, 1e-9)
  expect ideal_seconds(samples.even, 3750).is_near(5.0, 1e-9)
  expect ideal_seconds(lopsided, 20_000).is_near(14.234375, 1e-9)
  expect ideal_seconds(abrupt, 31_385).is_near(315.272, 0.001)
}

// The ramp in can be a millisecond short, and the ramp out a millisecond long, which slows the
// start and the stop by about that share. The cruise can lack what a millisecond at the peak would
// add.
fn check_time(shape: Shape, distance: Distance) {
  best = ideal_trip(shape, distance)
  share = 0.001 / (best.start.ramp_in - 0.002) + 0.0005 / best.start.seconds
  on_ramps = (best.seconds - best.cruise) * share
  lost_speed = best.start.peak * 0.001
  on_cruise = best.cruise * lost_speed / (best.speed - lost_speed)
  seconds = F64(trip.plan(shape, distance).duration()) / 1000.0
  expect best.seconds - 1e-9 <= seconds <= best.seconds + on_ramps + on_cruise + 0.003
}

test "a trip takes as long as the drawn curves do, but for rounding" (
  shape: Shape,
  distance: Distance,
) {
  check_time(shape, distance)
}

type Hop = Int where 100 <= it <= 5000

test "so does a short hop" (shape: Shape, distance: Hop) { check_time(shape, distance) }

test "so do the most extreme trips" {
  for shape in samples.extreme_shapes() + [abrupt] {
    for distance in [100, 101, 3333, 31_385, 1_000_000] { check_time(shape, distance) }
  }
}

fn unlimited(starting: Curve, stopping: Curve) -> Shape {
  Shape { limits: shape.Limits { speed: 20, acceleration: 3, jerk: 10 }, starting, stopping }
}

// These came closest to the allowance, and lost the most, out of four million extreme trips.
test "rounding costs most on a tiny hop whose ramp in is a hundred times as steep as the next" {
  check_time(
    unlimited(
      Curve { build: 9.99, plateau: 3, ease: 9.57 },
      Curve { build: 0.12, plateau: 1.76, ease: 8.65 },
    ),
    148,
  )

  worst = unlimited(
    Curve { build: 9.88, plateau: 0.13, ease: 0.1 },
    Curve { build: 0.11, plateau: 2.78, ease: 9.35 },
  )
  check_time(worst, 110)
  expect ideal_seconds(worst, 110).is_near(2.339, 0.001)
    and trip.plan(worst, 110).duration() <= 2568
}

// Where the car would stop if it eased off at this time, and then braked along the drawn curve.
fn ideal_stop(shape: Shape, path: motion.Motion, milliseconds: Int) -> F64 {
  car = path.at(F64(milliseconds) / 1000.0)
  easing = car.acceleration / to_float(shape.starting.ease)
  on_ramp_out = car.speed * easing + car.acceleration * easing * easing / 3.0
  car.distance + on_ramp_out + stopping_meters(shape, car.speed + car.acceleration * easing / 2.0)
}

fn check_last_moment(shape: Shape, near: Distance, far: Distance) {
  going = trip.plan(shape, far)
  (path, time, floor) = (motion.of(going), late_stop.last_moment(going, near), F64(near) / 1000.0)
  expect ideal_stop(shape, path, time) <= floor + 1e-9

  // A car that has begun to brake for the far floor can't brake any sooner.
  car = path.at(F64(time + 1) / 1000.0)
  if car.acceleration < 0.0 { return }

  // Rounding up the ramps adds up to 3 ms of cruising, and a little speed for the stop to take off.
  speed = car.speed + car.acceleration.powi(2) / to_float(shape.starting.ease) / 2.0
  extra_speed = car.acceleration * 0.001
  rounding =
    0.003 * speed + stopping_meters(shape, speed + extra_speed) - stopping_meters(shape, speed)
  expect ideal_stop(shape, path, time + 1) > floor - rounding
}

test "the last moment is that of the drawn curves, but for rounding" (
  shape: Shape,
  a: Distance,
  b: Distance,
) {
  if a != b { check_last_moment(shape, min(a, b), max(a, b)) }
}

test "it is for the most extreme shapes too" {
  for shape in samples.extreme_shapes() + [abrupt] {
    for near in [100, 3333, 999_999] { check_last_moment(shape, near, 1_000_000) }
  }
}

test "every trip in the examples is within 20 ms of its drawn curves" {
  for example in Example.all {
    design.Design { shape, building, doors: _ } = example.design()
    for upper in 0..building.floors.size {
      for lower in 0..upper {
        distance = building.distance(lower, upper)
        expect F64(trip.plan(shape, distance).duration()) / 1000.0
          <= ideal_seconds(shape, distance) + 0.02
      }
    }
  }
}
