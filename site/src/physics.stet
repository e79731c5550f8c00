// What a profile means, by the laws of motion alone. The claims about trips are stated in these
// terms, and none of this runs in the page. It must share no formula with the planner.
import ./profile { Profile }
import ./pulse { Pulse }
import ./shape { Limits }

// The speed is doubled and the distance is six times over, which keeps them whole (see pulse.stet).
pub spec data Car { distance: Int, speed: Int, acceleration: Int }

// The car after its acceleration has changed evenly to `target`, over `time`.
pub spec fn Car.after_ramp(self, time: Int, target: Int) -> Car {
  Car {
    distance: @distance + 3 * @speed * time + (2 * @acceleration + target) * time * time,
    speed: @speed + (@acceleration + target) * time,
    acceleration: target,
  }
}

pub spec fn Car.after_pulse(self, pulse: Pulse, peak: Int) -> Car {
  @after_ramp(pulse.build, peak).after_ramp(pulse.hold, peak).after_ramp(pulse.ease, 0)
}

pub spec fn at_rest(distance: Int) -> Car { Car { distance, speed: 0, acceleration: 0 } }

pub spec fn speed_change(pulse: Pulse, peak: Int) -> Int {
  at_rest(0).after_pulse(pulse, peak).speed
}

// From here on, everything is multiplied by the profile's scale too.
pub spec fn after_start(profile: Profile) -> Car {
  at_rest(0).after_pulse(profile.start, profile.peak * profile.scale())
}

// The car after it has started, cruised for a length and stopped.
pub spec fn after_trip(profile: Profile, cruise: Int) -> Car {
  started = after_start(profile)
  Car { ..started, distance: started.distance + cruise }.after_pulse(profile.stop, -profile.speed)
}

pub spec fn millimeters(profile: Profile, count: Int) -> Int {
  count * 600_000_000 * profile.scale()
}

pub spec fn overshoots(profile: Profile, cruise: Int, distance: Int) -> Bool {
  after_trip(profile, cruise).distance > millimeters(profile, distance)
}

// Acceleration is straight between a pulse's corners, so it's greatest on the plateau, and jerk is
// each ramp's slope.
pub spec fn is_comfortable(pulse: Pulse, peak: Int, scale: Int, limits: Limits) -> Bool {
  0 < peak <= limits.acceleration.units * 1000 * scale
    and peak <= limits.jerk.units * pulse.build * scale
    and peak <= limits.jerk.units * pulse.ease * scale
}

// The car only gains speed in the start and only loses it in the stop, so it's fastest in between.
pub spec fn keeps_limits(profile: Profile, limits: Limits) -> Bool {
  scale = profile.scale()
  0 < after_start(profile).speed <= limits.speed.units * 2_000_000 * scale
    and is_comfortable(profile.start, profile.peak * scale, scale, limits)
    and is_comfortable(profile.stop, profile.speed, scale, limits)
}

// The acceleration at a time before braking, as a fraction. This one isn't scaled.
spec fn acceleration_at(profile: Profile, time: Int) -> (Int, Int) {
  Pulse { build, hold, ease } = profile.start
  if time <= build { return (profile.peak * time, build) }
  if time <= build + hold { return (profile.peak, 1) }
  if time <= build + hold + ease {
    (profile.peak * (build + hold + ease - time), ease)
  } else {
    (0, 1)
  }
}

// Before braking, every corner is on a whole millisecond, so this settles the times in between too.
pub spec fn accelerate_alike(a: Profile, b: Profile, time: Int) -> Bool {
  (first, second) = (acceleration_at(a, time), acceleration_at(b, time))
  first.0 * second.1 == second.0 * first.1
}

// The length that the car has cruised by this time, if it hasn't braked. It's negative during the
// start.
pub spec fn cruised_by(profile: Profile, time: Int) -> Int {
  Pulse { build, hold, ease } = profile.start
  3 * after_start(profile).speed * (time - build - hold - ease)
}

// Whether the car is at rest at the end of its trip by this time, which needs it to have finished
// cruising a whole stop earlier.
pub spec fn has_arrived(profile: Profile, cruise: Int, time: Int) -> Bool {
  Pulse { build, hold, ease } = profile.stop
  cruised_by(profile, time - build - hold - ease) >= cruise
}
