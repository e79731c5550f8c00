// The timing of one start or one stop, with its plateau trimmed to suit.
//
// Planning uses whole numbers, so that a trip can land exactly. Time is in milliseconds and jerk is
// in cm/s³, and the other units are what integrating those gives, with the fractions cleared.
import ./arithmetic
import ./curves
import ./shape { Curve, Shape }

part proofs/pulse

pub const acceleration_units = 100_000  // In 1 m/s².
pub const speed_units = 200_000_000     // In 1 m/s.
pub const length_units = 600_000_000    // In 1 mm.

pub const max_push = 250_000  // The gentlest curve gets to the highest speed in less than this.

// The time from setting off to the end of the starting plateau. This one number picks a trip's
// whole motion, apart from how long it cruises.
pub type Push = Int where 1 <= it <= max_push
pub type Milliseconds = Int where 0 <= it <= max_push
pub type Ramp = Int where 1 <= it <= 30_000
pub type TopSpeed = Int where 1 <= it <= 20 * speed_units

// Acceleration rises evenly from zero for `build`, stays at its peak for `hold`, and falls evenly
// back to zero for `ease`.
pub data Pulse { build: Ramp, hold: Milliseconds, ease: Ramp }

pub fn Pulse.duration(self) -> Int { @build + @hold + @ease }

// The speed that's gained for each unit of peak acceleration.
pub fn Pulse.gain(self) -> Int { @build + 2 * @hold + @ease }

// The length that's covered from rest, for each unit of peak acceleration.
pub fn Pulse.travel(self) -> Int {
  on_build = @build * @build
  on_hold = 3 * @hold * (@build + @hold)
  on_ease = @ease * (3 * @build + 6 * @hold + 2 * @ease)
  on_build + on_hold + on_ease
}

// A stop that's played backward is a start.
pub fn Pulse.reversed(self) -> Pulse { Pulse { build: @ease, hold: @hold, ease: @build } }

pub fn plateau_of(curve: Curve) -> Int { curve.plateau.units * (acceleration_units / 100) }

pub fn full_speed(shape: Shape) -> Int { shape.limits.speed.units * (speed_units / 100) }

// Whether a pulse whose peak is `peak / per` is nowhere higher or steeper than the curve.
pub spec fn Pulse.is_under(self, curve: Curve, peak: Int, per: Int) -> Bool {
  0 < peak <= curve.plateau.units * 1000 * per
    and peak <= curve.build.units * @build * per
    and peak <= curve.ease.units * @ease * per
}

// The start that eases off after `push`. Its first ramp is exactly as steep as the curve's, so all
// starts are the same until one of them eases off. Late calls depend on that.
pub fn starting(shape: Shape, push: Push) -> Pulse {
  claim never panics
  claim result.build + result.hold == push
  claim result.is_under(shape.starting, starting_peak(shape.starting, result), 1)
  claim curves.is_drawn_start(shape, result, starting_peak(shape.starting, result))

  build = min(push, longest_build(shape))
  proof curves.can_climb_less(shape, build, longest_build(shape))
  peak = build * shape.starting.build.units
  Pulse { build, hold: push - build, ease: peak.ceil_div(shape.starting.ease.units) }
}

// The first ramp climbs to the plateau, or else as high as it can without making the car pass the
// speed limit. Holding there adds speed in far smaller steps than climbing on would, which is how
// even a very steep start gets close to the limit.
fn longest_build(shape: Shape) -> Ramp {
  claim never panics
  claim curves.can_climb(shape, result) and not curves.can_climb(shape, result + 1)

  (curve, limit) = (shape.starting, full_speed(shape))
  (build, ease) = (curve.build.units, curve.ease.units)
  to_plateau = plateau_of(curve) / build
  if ramps_alone(curve, to_plateau) <= limit { return to_plateau }

  // Rounding up the ramp out can make this one millisecond too long.
  to_apex = (limit * ease / (build * (build + ease))).isqrt()
  proof apex_is_near(curve, limit, to_apex, to_plateau)
  proof climbing_gives(shape, to_apex - 1)
  proof climbing_gives(shape, to_apex)
  proof climbing_gives(shape, to_apex + 1)
  if ramps_alone(curve, to_apex) <= limit { to_apex } else { to_apex - 1 }
}

// The speed that a start gives if it climbs for this long, and then eases off at once.
fn ramps_alone(curve: Curve, build: Milliseconds) -> Int {
  peak = build * curve.build.units
  peak * (build + peak.ceil_div(curve.ease.units))
}

pub fn starting_peak(curve: Curve, start: Pulse) -> Int { start.build * curve.build.units }

// The stop from `speed`. Its peak is `speed / gain()`, which takes off exactly that speed. Each
// time is rounded up, which can only make it gentler.
pub fn stopping(curve: Curve, speed: TopSpeed) -> Pulse {
  claim never panics
  claim result.is_under(curve, speed, result.gain())
  claim curves.is_drawn_stop(curve, result, speed)

  (build_jerk, ease_jerk) = (curve.build.units, curve.ease.units)
  peak = min(plateau_of(curve), where_ramps_meet(curve, speed))
  (build, ease) = (peak.ceil_div(build_jerk), peak.ceil_div(ease_jerk))
  hold = max(0, (speed.ceil_div(peak) - build - ease).ceil_div(2))

  spec gain = build + 2 * hold + ease
  prove speed <= peak * gain by { mul_monotonic(speed.ceil_div(peak), gain, peak) }
  proof mul_monotonic(peak, plateau_of(curve), gain)
  proof mul_monotonic(peak, build_jerk * build, gain)
  proof mul_monotonic(peak, ease_jerk * ease, gain)

  stop = Pulse { build, hold, ease }
  proof stop_is_drawn(curve, speed, where_ramps_meet(curve, speed), stop)
  stop
}

// The peak at which the two ramps alone would take off this speed, rounded up.
fn where_ramps_meet(curve: Curve, speed: TopSpeed) -> Int {
  claim never panics
  claim result > 0 and result * result >= speed
  claim is_apex(curve, speed, result)

  (build, ease) = (curve.build.units, curve.ease.units)
  square = (speed * build * ease).ceil_div(build + ease)
  (square - 1).isqrt() + 1
}
