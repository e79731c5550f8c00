// Fits the shape to one distance.
import ./curves { is_too_long }
import ./physics
import ./profile { Profile }
import ./pulse { Push, max_push }
import ./shape { Curve, Limits, Shape }

part proofs/trip

pub const min_distance = 100
pub const max_distance = 1_000_000

// This is far longer than any trip. It's only here to show that a journey's times can't overflow.
pub const max_duration = 1_000_000_000_000_000

// In millimeters.
pub type Distance = Int where min_distance <= it <= max_distance

// The car starts, cruises for whatever length is left over, and stops. Cruising is measured by
// length and not by time, which is why no rounding is left to spoil the landing.
pub type Trip {
  pub readonly shape: Shape,
  pub readonly distance: Distance,
  pub readonly profile: Profile,
  pub readonly cruise: i128,
}
  // Every trip ends at rest, at exactly its distance.
  claim @cruise >= 0
  claim physics.after_trip(@profile, @cruise)
    == physics.at_rest(physics.millimeters(@profile, @distance))
  // No trip exceeds the speed, acceleration or jerk limit.
  claim physics.keeps_limits(@profile, @shape.limits)
  // Every trip is the drawn shape, trimmed. It's no higher or steeper, and no gentler than rounding
  // to milliseconds makes it.
  claim @profile.is_under(@shape) and curves.are_followed(@shape, @profile)
  claim @profile.push() < max_push
  // It's trimmed no more than it has to be.
  claim is_too_long(@shape, @distance, curves.push_of(@profile) + 1)
  claim @cruise == @distance * @profile.millimeter() - @profile.reach()

fn attempt(shape: Shape, distance: Distance, push: Push) -> Profile? {
  claim never panics
  claim (result is none) == is_too_long(shape, distance, push)
  claim if result is some(fitted) { fitted.push() == push and fits(shape, distance, fitted) }

  fitted = try profile.for_push(shape, push)
  proof reach_is_physical(fitted, 0)
  proof overshooting_is_too_long(shape, distance, fitted)
  if fitted.reach() > distance * fitted.millimeter() { none } else { fitted }
}

// Searches for the longest push that fits, up to `most`.
fn longest_fit(shape: Shape, distance: Distance, most: Push) -> Profile {
  proved require is_too_long(shape, distance, most + 1)
  claim never panics
  claim terminates
  claim fits(shape, distance, result) and is_too_long(shape, distance, result.push() + 1)

  if attempt(shape, distance, most) is some(untrimmed) { return untrimmed }

  proof least_push_fits(shape, distance)
  var best = attempt(shape, distance, 1) else panic("a push of 1 ms fits any distance")
  var too_long: Push = most
  while best.push() + 1 < too_long {
    invariant fits(shape, distance, best)

    // The answer is always between a push that fits and one that doesn't.
    invariant best.push() < too_long and is_too_long(shape, distance, too_long)
    decreases too_long - best.push()

    push = (best.push() + too_long) / 2
    if attempt(shape, distance, push) is some(longer) { best = longer } else { too_long = push }
  }

  best
}

fn fit(shape: Shape, distance: Distance, most: Push) -> Trip {
  proved require is_too_long(shape, distance, most + 1)
  claim never panics
  claim terminates
  claim result.shape == shape and result.distance == distance

  fitted = longest_fit(shape, distance, most)
  cruise = distance * fitted.millimeter() - fitted.reach()
  proof reach_is_physical(fitted, cruise)
  proof following_keeps_limits(shape, fitted)
  proof curves.push_is_under_cap(shape, fitted)
  Trip { shape, distance, profile: fitted, cruise }
}

pub fn plan(shape: Shape, distance: Distance) -> Trip {
  claim never panics
  claim terminates
  claim result.shape == shape and result.distance == distance

  proof cap_is_too_long(shape, distance)
  fit(shape, distance, max_push)
}

// The trip to a nearer floor, which begins just as this one does. It's the one that `plan` gives,
// but most are found without a search.
pub fn Trip.cut_short(self, distance: Distance) -> Trip {
  require distance <= @distance
  claim never panics
  claim terminates
  claim result.shape == @shape and result.distance == distance and result.push() <= @push()
  claim result == plan(@shape, distance) by {
    one_trip_per_distance(result, plan(@shape, distance))
  }

  proof too_long_for_less(@shape, @distance, distance, @push() + 1)
  fit(@shape, distance, @push())
}

pub fn Trip.push(self) -> Push { @profile.push() }

// The last whole millisecond at which the car hasn't begun to brake.
pub fn Trip.brakes_at(self) -> Int {
  claim never panics
  claim physics.cruised_by(@profile, result) <= @cruise < physics.cruised_by(@profile, result + 1)

  proof cruise_time_is_bounded(@profile, @distance, @cruise)
  @profile.start.duration() + Int(@cruise / @profile.pace())
}

// The time from floor to floor, rounded up to a millisecond.
pub fn Trip.duration(self) -> Int {
  claim never panics
  claim result <= max_duration by { cruise_time_is_bounded(@profile, @distance, @cruise) }
  claim physics.has_arrived(@profile, @cruise, result)
  claim not physics.has_arrived(@profile, @cruise, result - 1)

  // No time that's given would need the car to go faster than its limit.
  claim 100 * @distance <= @shape.limits.speed.units * result by {
    arriving_takes_time(self, result)
  }

  part_millisecond = if @cruise % @profile.pace() > 0 { 1 } else { 0 }
  @brakes_at() + part_millisecond + @profile.stop.duration()
}

// What a trip has had to give up.
pub table Kind | label: Str {
  full         | "Reaches full speed"
  short        | "Plateaus trimmed"
  hop          | "No plateau left"
}

pub fn Trip.kind(self) -> Kind {
  claim never panics

  // Full speed is as close to the limit as whole milliseconds get, since one more at the peak
  // acceleration would pass it. That's within 3 mm/s, and within 1%.
  spec limit = curves.speed_limit(@shape)
  claim (result == :full) == (@profile.speed + 2 * @profile.peak > limit)
  claim if result == :full { limit - @profile.speed < min(600_000, limit / 100) }
  claim (result == :hop) == (result != :full and @profile.start.hold + @profile.stop.hold == 0)

  proof next_push_is_faster(@shape, @profile)
  proof last_step_is_small(@shape, @profile)
  if profile.for_push(@shape, @push() + 1) is none { return :full }
  if @profile.start.hold > 0 or @profile.stop.hold > 0 { :short } else { :hop }
}
