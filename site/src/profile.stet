// A start, and the stop that takes off exactly the speed that it gave.
import ./curves
import ./pulse { Pulse, Push, TopSpeed, length_units }
import ./shape { Shape }

pub type Peak = Int where 1 <= it <= 3 * pulse.acceleration_units

// `peak` is the start's acceleration. The stop's is the fraction `speed / scale()`.
pub data Profile { start: Pulse, peak: Peak, speed: TopSpeed, stop: Pulse }
  where speed == peak * start.gain()

// Returns none if pushing for so long would take the car over the speed limit.
pub fn for_push(shape: Shape, push: Push) -> Profile? {
  claim never panics
  claim if result is some(profile) { profile.push() == push and profile.is_under(shape) }

  // It finds the one profile that follows the curves, whenever there is one.
  claim if result is some(profile) { curves.are_followed(shape, profile) }
  claim every other: Profile {
    if curves.are_followed(shape, other) and curves.push_of(other) >= push {
      result is not none and (curves.push_of(other) > push or result == other)
    }
  } by {
    if curves.are_followed(shape, other) and curves.push_of(other) >= push {
      start = pulse.starting(shape, push)
      peak = pulse.starting_peak(shape.starting, start)
      curves.starts_grow(shape, start, peak, other.start, other.peak)
      if result is some(profile) and curves.push_of(other) == push {
        curves.one_profile_per_push(shape, profile, other)
      }
    }
  }

  start = pulse.starting(shape, push)
  peak = pulse.starting_peak(shape.starting, start)
  speed = peak * start.gain()
  if speed > pulse.full_speed(shape) { return none }
  Profile { start, peak, speed, stop: pulse.stopping(shape.stopping, speed) }
}

pub spec fn Profile.is_under(self, shape: Shape) -> Bool {
  @start.is_under(shape.starting, @peak, 1) and @stop.is_under(shape.stopping, @speed, @scale())
}

pub fn Profile.push(self) -> Int { @start.build + @start.hold }

// A stop's length is a fraction, so the lengths below are all multiplied by its denominator.
pub fn Profile.scale(self) -> Int { @stop.gain() }

pub fn Profile.millimeter(self) -> i128 { i128(length_units) * @scale() }

// How far the car goes if it starts and then stops at once.
pub fn Profile.reach(self) -> i128 {
  i128(@peak) * @start.travel() * @scale() + i128(@speed) * @stop.reversed().travel()
}

// How far the car cruises in a millisecond.
pub fn Profile.pace(self) -> i128 { i128(3) * @speed * @scale() }
