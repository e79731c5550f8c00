part of trip

// The planner's formula for where a profile ends agrees with the laws of motion.
pub proof fn reach_is_physical(fitted: Profile, cruise: Int) {
  claim physics.after_trip(fitted, cruise) == physics.at_rest(fitted.reach() + cruise)
}

spec fn fits(shape: Shape, distance: Distance, fitted: Profile) -> Bool {
  fitted.is_under(shape)
    and curves.are_followed(shape, fitted)
    and fitted.reach() <= distance * fitted.millimeter()
}

pub proof fn overshooting_is_too_long(shape: Shape, distance: Int, fitted: Profile) {
  require curves.are_followed(shape, fitted)
  claim is_too_long(shape, distance, fitted.push()) == physics.overshoots(fitted, 0, distance)

  if physics.overshoots(fitted, 0, distance) {
    prove every other: Profile {
      if curves.are_followed(shape, other) and curves.push_of(other) >= fitted.push() {
        physics.overshoots(other, 0, distance)
      }
    } by {
      if curves.are_followed(shape, other) and curves.push_of(other) >= fitted.push() {
        curves.longer_push_goes_further(shape, fitted, other, distance)
      }
    }
  }
}

proof fn cap_is_too_long(shape: Shape, distance: Distance) {
  claim is_too_long(shape, distance, max_push + 1)

  prove every other: Profile {
    if curves.are_followed(shape, other) { curves.push_of(other) < max_push }
  } by {
    if curves.are_followed(shape, other) { curves.push_is_under_cap(shape, other) }
  }
}

proof fn too_long_for_less(shape: Shape, distance: Distance, less: Distance, push: Int) {
  require is_too_long(shape, distance, push), less <= distance
  claim is_too_long(shape, less, push)
}

pub proof fn one_trip_per_distance(a: Trip, b: Trip) {
  require a.shape == b.shape, a.distance == b.distance
  claim a == b

  never_overshoots(a)
  never_overshoots(b)
  prove curves.push_of(a.profile) == curves.push_of(b.profile)
  curves.one_profile_per_push(a.shape, a.profile, b.profile)
}

pub proof fn never_overshoots(going: Trip) {
  claim not physics.overshoots(going.profile, 0, going.distance)
}

// A push of 1 ms gives so little speed that the car stops within any distance.
proof fn least_push_fits(shape: Shape, distance: Distance) {
  claim not is_too_long(shape, distance, 1)

  start = pulse.starting(shape, 1)
  peak = pulse.starting_peak(shape.starting, start)
  prove start.build == 1 and start.hold == 0 and peak <= 1000 and start.ease <= 100
  prove peak * start.gain() <= 101_000
  if profile.for_push(shape, 1) is some(fitted) {
    reach_is_physical(fitted, 0)
    prove fitted.speed <= 101_000
    prove fitted.stop.hold <= 51_000
    slow_reach_is_short(fitted)
  }
}

proof fn slow_reach_is_short(fitted: Profile) {
  require fitted.speed <= 101_000, fitted.stop.hold <= 51_000
  require fitted.peak * fitted.start.travel() <= 21_000_000
  claim fitted.reach() <= min_distance * fitted.millimeter()

  (stop, scale) = (fitted.stop, fitted.scale())

  // A stop covers no more than cruising for as long would.
  prove 0 <= stop.reversed().travel() <= 3 * stop.duration() * scale
  mul_monotonic(fitted.speed, 101_000, stop.reversed().travel())
}

// The curves are inside the limits, so a profile that follows them is too.
proof fn following_keeps_limits(shape: Shape, fitted: Profile) {
  require fitted.is_under(shape), fitted.speed <= shape.limits.speed.units * 2_000_000
  claim physics.keeps_limits(fitted, shape.limits)

  (limits, scale) = (shape.limits, fitted.scale())
  prove physics.after_start(fitted).speed == fitted.speed * scale
  under_is_comfortable(fitted.start, shape.starting, fitted.peak, 1, limits)

  // The stop's peak is a fraction, so its limits are scaled to match.
  under_is_comfortable(fitted.stop, shape.stopping, fitted.speed, scale, limits)
}

proof fn under_is_comfortable(
  timing: pulse.Pulse,
  curve: Curve,
  peak: Int,
  per: Int,
  limits: Limits,
) {
  require per >= 1, timing.is_under(curve, peak, per), curve.is_within(limits)
  claim physics.is_comfortable(timing, peak, per, limits)
}

// Even the slowest cruise takes a time that fits in an Int.
proof fn cruise_time_is_bounded(fitted: Profile, distance: Distance, cruise: Int) {
  require 0 <= cruise == distance * fitted.millimeter() - fitted.reach()
  claim fitted.pace() > 0 and 0 <= cruise / fitted.pace() <= max_distance * pulse.length_units

  mul_monotonic(distance, max_distance, fitted.scale())
}

// Starting and stopping cover no more than cruising for as long would.
proof fn arriving_takes_time(going: Trip, time: Int) {
  require physics.has_arrived(going.profile, going.cruise, time)
  claim 100 * going.distance <= going.shape.limits.speed.units * time

  (fitted, scale) = (going.profile, going.profile.scale())
  (start, stop, limit) = (fitted.start, fitted.stop, going.shape.limits.speed.units * 2_000_000)
  mul_monotonic(start.travel(), 3 * start.duration() * start.gain(), fitted.peak * scale)
  prove fitted.reach() <= fitted.pace() * (start.duration() + stop.duration())
  prove going.cruise <= fitted.pace() * (time - start.duration() - stop.duration())
  prove going.distance * pulse.length_units * scale <= 3 * fitted.speed * time * scale
  mul_monotonic(fitted.speed, limit, time)
}

proof fn next_push_is_faster(shape: Shape, fitted: Profile) {
  require fitted.push() < max_push, curves.are_followed(shape, fitted)
  claim (profile.for_push(shape, fitted.push() + 1) is none)
    == (fitted.speed + 2 * fitted.peak > curves.speed_limit(shape))

  next = pulse.starting(shape, fitted.push() + 1)
  peak = pulse.starting_peak(shape.starting, next)
  curves.one_more_millisecond(shape, fitted, next, peak)
}

// Even the steepest ramps take 200 ms to give the lowest speed.
proof fn last_step_is_small(shape: Shape, fitted: Profile) {
  spec limit = pulse.full_speed(shape)

  require fitted.is_under(shape), fitted.speed <= limit

  claim 2 * fitted.peak <= limit / 100
}
