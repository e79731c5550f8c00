part of curves

// No part of a start gets shorter or lower when it's pushed for longer.
pub proof fn starts_grow(shape: Shape, a: Pulse, a_peak: Int, b: Pulse, b_peak: Int) {
  require is_drawn_start(shape, a, a_peak), is_drawn_start(shape, b, b_peak)
  require a.build + a.hold <= b.build + b.hold
  claim a.build <= b.build and a.hold <= b.hold and a.ease <= b.ease and 0 < a_peak <= b_peak
  claim a.hold == 0 or a.build == b.build
  claim physics.speed_change(a, a_peak) <= physics.speed_change(b, b_peak)

  if a.build < b.build { can_climb_less(shape, a.build + 1, b.build) }
  if b.build < a.build { can_climb_less(shape, b.build + 1, a.build) }
  products_grow(a_peak, a.gain(), b_peak, b.gain())
}

pub proof fn can_climb_less(shape: Shape, shorter: Int, longer: Int) {
  require 1 <= shorter <= longer, can_climb(shape, longer)
  claim can_climb(shape, shorter)

  (build, ease) = (shape.starting.build.units, shape.starting.ease.units)
  (low, high) = (shorter * build, longer * build)
  products_grow(low, shorter + low.ceil_div(ease), high, longer + high.ceil_div(ease))
}

// No part of a stop gets shorter when the car is faster.
pub proof fn stops_grow(curve: Curve, a: Pulse, a_speed: Int, b: Pulse, b_speed: Int) {
  require is_drawn_stop(curve, a, a_speed), is_drawn_stop(curve, b, b_speed), a_speed <= b_speed
  claim a.build <= b.build and a.hold <= b.hold and a.ease <= b.ease
  claim a.hold == 0 or (a.build == b.build and a.ease == b.ease)

  ramps_grow(curve, curve.build.units, a.build, a_speed, b.build, b_speed)
  ramps_grow(curve, curve.ease.units, a.ease, a_speed, b.ease, b_speed)
  if a.hold > 0 {
    holding_needs_plateau(curve, a, a_speed)
    prove b.build <= a.build and b.ease <= a.ease
  }
}

proof fn ramps_grow(curve: Curve, jerk: Int, a: Int, a_speed: Int, b: Int, b_speed: Int) {
  require jerk > 0, b >= 1, a_speed <= b_speed
  require is_drawn_ramp(curve, a_speed, jerk, a), is_drawn_ramp(curve, b_speed, jerk, b)
  claim a <= b

  (build, ease) = (curve.build.units, curve.ease.units)
  if b < a {
    (low, high) = (b * jerk, (a - 1) * jerk)
    products_grow(low, low, high, high)
    mul_monotonic(low * low, high * high, build + ease)
    mul_monotonic(a_speed, b_speed, build * ease)
  }
}

// A stop holds only when its ramps have climbed all the way to the plateau.
pub proof fn holding_needs_plateau(curve: Curve, stop: Pulse, speed: Int) {
  require is_drawn_stop(curve, stop, speed), stop.hold > 0
  claim stop.build * curve.build.units >= plateau(curve)
  claim stop.ease * curve.ease.units >= plateau(curve)

  (build, ease) = (curve.build.units, curve.ease.units)
  level = min(stop.build * build, stop.ease * ease)
  if level < plateau(curve) {
    ramps_take_off(curve, stop, speed, level)
    mul_monotonic(level, plateau(curve), stop.build + stop.ease)
    mul_monotonic(stop.build + stop.ease, stop.gain() - 2, plateau(curve))
  }
}

// Ramps that climb to where the drawn ones meet are enough to take off the speed.
pub proof fn ramps_take_off(curve: Curve, stop: Pulse, speed: Int, level: Int) {
  spec (build, ease) = (curve.build.units, curve.ease.units)

  require 0 < level <= stop.build * build, level <= stop.ease * ease
  require speed * build * ease <= level * level * (build + ease)

  claim speed <= level * (stop.build + stop.ease)

  mul_monotonic(level, stop.build * build, level * ease)
}

pub proof fn one_profile_per_push(shape: Shape, a: Profile, b: Profile) {
  require are_followed(shape, a), are_followed(shape, b), push_of(a) == push_of(b)
  claim a == b

  starts_grow(shape, a.start, a.peak, b.start, b.peak)
  starts_grow(shape, b.start, b.peak, a.start, a.peak)
  stops_grow(shape.stopping, a.stop, a.speed, b.stop, b.speed)
  stops_grow(shape.stopping, b.stop, b.speed, a.stop, a.speed)
}

// A start that can climb for one more millisecond stays under the speed limit. Any other holds.
pub proof fn one_more_millisecond(shape: Shape, fitted: Profile, next: Pulse, peak: Int) {
  require are_followed(shape, fitted), is_drawn_start(shape, next, peak)
  require next.build + next.hold == push_of(fitted) + 1
  claim (physics.speed_change(next, peak) > speed_limit(shape))
    == (fitted.speed + 2 * fitted.peak > speed_limit(shape))

  starts_grow(shape, fitted.start, fitted.peak, next, peak)
  if next.hold == 0 {
    prove next.ease == peak.ceil_div(shape.starting.ease.units)
    mul_monotonic(fitted.start.build + 1, next.build, shape.starting.build.units)
    prove fitted.speed + 2 * fitted.peak <= physics.speed_change(next, peak)
  } else {
    prove next.build == fitted.start.build and peak == fitted.peak
    prove next.ease == fitted.start.ease
  }
}

// Rounding never lets a longer push stop sooner. That's why a search by halves finds the longest.
pub proof fn longer_push_goes_further(shape: Shape, a: Profile, b: Profile, distance: Int) {
  require are_followed(shape, a), are_followed(shape, b), push_of(a) <= push_of(b)
  require physics.overshoots(a, 0, distance)
  claim physics.overshoots(b, 0, distance)

  starts_grow(shape, a.start, a.peak, b.start, b.peak)
  stops_grow(shape.stopping, a.stop, a.speed, b.stop, b.speed)
  trip.reach_is_physical(a, 0)
  trip.reach_is_physical(b, 0)
  longer_start_goes_further(a.start, b.start)
  longer_stop_goes_further(a.stop, b.stop)

  (a_stop, b_stop) = (a.stop.reversed().travel(), b.stop.reversed().travel())
  fractions_grow(
    distance * 600_000_000 - a.peak * a.start.travel(),
    distance * 600_000_000 - b.peak * b.start.travel(),
    a.speed * a_stop,
    a.scale(),
    b.speed * b_stop,
    b.scale(),
  )
}

proof fn fractions_grow(room: Int, less_room: Int, a: Int, a_per: Int, b: Int, b_per: Int) {
  require a_per > 0, b_per > 0, a * b_per <= b * a_per, less_room <= room, room * a_per < a
  claim less_room * b_per < b
}

proof fn longer_start_goes_further(a: Pulse, b: Pulse) {
  require a.build <= b.build, a.hold <= b.hold, a.ease <= b.ease
  claim 0 <= a.travel() <= b.travel()
}

// These are the lengths of two stops from one speed, with their denominators cleared.
proof fn longer_stop_goes_further(a: Pulse, b: Pulse) {
  require a.build <= b.build, a.hold <= b.hold, a.ease <= b.ease
  require a.hold == 0 or (a.build == b.build and a.ease == b.ease)
  claim 0 <= a.reversed().travel() * b.gain() <= b.reversed().travel() * a.gain()

  (a_ramps, b_ramps) = (2 * a.build + a.ease, 2 * b.build + b.ease)
  prove a.reversed().travel() == a_ramps * a.gain() + a.hold * (a_ramps + 3 * a.hold)
  mul_nonnegative(a.reversed().travel(), b.gain())
  if a.hold == 0 {
    mul_monotonic(a_ramps, b_ramps, a.gain() * b.gain())
  } else {
    rest = (a.build + a.ease) * (a_ramps + 3 * (a.hold + b.hold)) + 6 * a.hold * b.hold
    mul_monotonic(a.hold, b.hold, rest)
  }
}

// The planner's cap never trims a trip, since the speed limit always comes first.
pub proof fn push_is_under_cap(shape: Shape, fitted: Profile) {
  require are_followed(shape, fitted)
  claim push_of(fitted) < pulse.max_push

  (start, peak) = (fitted.start, fitted.peak)
  if push_of(fitted) >= pulse.max_push {
    higher = (start.build + 1) * shape.starting.build.units
    mul_monotonic(470_000, start.gain(), peak)
    if higher <= plateau(shape.starting) {
      ramps = start.build + 1 + higher.ceil_div(shape.starting.ease.units)
      prove higher <= 2 * peak and ramps <= 60_000
      mul_monotonic(ramps, 60_000, higher)
      prove higher * ramps > speed_limit(shape)
    }
  }
}
