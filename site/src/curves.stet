// What it means to follow the drawn curves, to the millisecond. This leaves no choice: a shape and
// a push have at most one profile that does. Like physics.stet, none of it runs in the page, and it
// must call nothing in the planner.
import ./arithmetic { cancel, products_grow }
import ./physics
import ./profile { Profile }
import ./pulse { Pulse }
import ./shape { Curve, Shape }
import ./trip

part proofs/curves

pub spec fn speed_limit(shape: Shape) -> Int { shape.limits.speed.units * 2_000_000 }

pub spec fn plateau(curve: Curve) -> Int { curve.plateau.units * 1000 }

// Whether a start can stay on its first ramp for this long, without passing the plateau or getting
// too fast to ease off under the speed limit.
pub spec fn can_climb(shape: Shape, time: Int) -> Bool {
  peak = time * shape.starting.build.units
  easing = peak.ceil_div(shape.starting.ease.units)
  peak <= plateau(shape.starting)
    and physics.at_rest(0).after_ramp(time, peak).after_ramp(easing, 0).speed <= speed_limit(shape)
}

// A start climbs at the drawn slope, holds only once it can climb no further, and eases off in the
// fewest milliseconds that the drawn slope allows.
pub spec fn is_drawn_start(shape: Shape, start: Pulse, peak: Int) -> Bool {
  Curve { build, ease, .. } = shape.starting
  peak == start.build * build.units
    and can_climb(shape, start.build)
    and (start.hold == 0 or not can_climb(shape, start.build + 1))
    and (start.ease - 1) * ease.units < peak <= start.ease * ease.units
}

// Whether the drawn curve, with no rounding, brakes harder than this on its way down from a speed.
// Two ramps that meet at this level take off `level² / build + level² / ease`.
pub spec fn brakes_harder(curve: Curve, speed: Int, level: Int) -> Bool {
  (build, ease) = (curve.build.units, curve.ease.units)
  level < plateau(curve) and level * level * (build + ease) < speed * build * ease
}

// Whether a ramp of this jerk lasts as long as it does in the drawn curve, rounded up.
pub spec fn is_drawn_ramp(curve: Curve, speed: Int, jerk: Int, time: Int) -> Bool {
  brakes_harder(curve, speed, (time - 1) * jerk) and not brakes_harder(curve, speed, time * jerk)
}

// A stop has the drawn ramps, and the shortest hold that keeps it from passing the plateau.
pub spec fn is_drawn_stop(curve: Curve, stop: Pulse, speed: Int) -> Bool {
  most = physics.speed_change(stop, plateau(curve))
  is_drawn_ramp(curve, speed, curve.build.units, stop.build)
    and is_drawn_ramp(curve, speed, curve.ease.units, stop.ease)
    and speed <= most
    and (stop.hold == 0 or most - 2 * plateau(curve) < speed)
}

pub spec fn are_followed(shape: Shape, fitted: Profile) -> Bool {
  speed = physics.speed_change(fitted.start, fitted.peak)
  is_drawn_start(shape, fitted.start, fitted.peak)
    and speed <= speed_limit(shape)
    and is_drawn_stop(shape.stopping, fitted.stop, speed)
}

// The time at which the start begins to ease off.
pub spec fn push_of(fitted: Profile) -> Int { fitted.start.build + fitted.start.hold }

// Whether no car that follows the curves and pushes for this long or longer can stop within the
// distance, even if it doesn't cruise at all. None can if that push breaks the speed limit.
pub spec fn is_too_long(shape: Shape, distance: Int, push: Int) -> Bool {
  every fitted: Profile {
    if are_followed(shape, fitted) and push_of(fitted) >= push {
      physics.overshoots(fitted, 0, distance)
    }
  }
}
