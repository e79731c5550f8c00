// A curve as the editor draws it, and what dragging each of its parts does.
import ./motion
import ./shape { Curve, Hundredths, Shape, Side, to_float }
import ./trip { Trip }

pub table Part | label: Str | unit: Str {
  build        | "ramp in"  | "m/s³"
  plateau      | "plateau"  | "m/s²"
  ease         | "ramp out" | "m/s³"
}

// The corners of a curve, in seconds and m/s². The area under it is the change of
// speed, so a higher plateau is a shorter one.
pub data Outline { peak: F64, built: F64, held: F64, eased: F64 }

pub fn of(curve: Curve, speed: shape.Speed) -> Outline {
  peak = min(to_float(curve.plateau), apex(curve, speed))
  (build, ease) = (peak / to_float(curve.build), peak / to_float(curve.ease))
  hold = max(0.0, to_float(speed) / peak - (build + ease) / 2.0)
  Outline { peak, built: build, held: build + hold, eased: build + hold + ease }
}

// What's left of a curve once it has been trimmed for a trip.
pub fn of_trip(trip: Trip, side: Side) -> Outline {
  (pulse, peak) = match side {
    :starting => (trip.profile.start, motion.peak_acceleration(trip))
    :stopping => (trip.profile.stop, motion.peak_braking(trip))
  }

  Outline {
    peak,
    built: F64(pulse.build) / 1000.0,
    held: F64(pulse.build + pulse.hold) / 1000.0,
    eased: F64(pulse.duration()) / 1000.0,
  }
}

// The height at which the two ramps would meet, leaving no room for a plateau.
fn apex(curve: Curve, speed: shape.Speed) -> F64 {
  (build, ease) = (to_float(curve.build), to_float(curve.ease))
  (2.0 * to_float(speed) * build * ease / (build + ease)).sqrt()
}

pub fn reaches_plateau(curve: Curve, speed: shape.Speed) -> Bool {
  to_float(curve.plateau) <= apex(curve, speed) + 1e-9
}

pub fn Outline.corners(self) -> List<(F64, F64)> {
  [(0.0, 0.0), (@built, @peak), (@held, @peak), (@eased, 0.0)]
}

pub data Point { time: F64, height: F64 }

// A ramp is held by its end, and the plateau by its middle.
pub fn Outline.handle(self, part: Part) -> Point {
  match part {
    :build => Point { time: @built, height: @peak }
    :plateau => Point { time: (@built + @held) / 2.0, height: @peak }
    :ease => Point { time: @eased, height: 0.0 }
  }
}

pub fn value(curve: Curve, part: Part) -> Hundredths {
  match part {
    :build => curve.build
    :plateau => curve.plateau
    :ease => curve.ease
  }
}

pub fn most(limits: shape.Limits, part: Part) -> Hundredths {
  if part == :plateau { limits.acceleration } else { limits.jerk }
}

// Sets one part, as near to the wanted value as the limits allow.
pub fn with_value(drawn: Shape, side: Side, part: Part, wanted: Hundredths) -> Shape {
  allowed = wanted.clamp(shape.least, most(drawn.limits, part))
  curve = drawn.curve(side)
  drawn.with_curve(side, match part {
    :build => Curve { ..curve, build: allowed }
    :plateau => Curve { ..curve, plateau: allowed }
    :ease => Curve { ..curve, ease: allowed }
  })
}

// The shape in which a part's handle has moved as nearly as it can by so much. Ramps move sideways,
// and the plateau moves up and down.
pub fn dragged(drawn: Shape, side: Side, part: Part, by: Point) -> Shape {
  (from, before) = (handle_of(drawn, side, part), value(drawn.curve(side), part))
  choices = List.filled_by(most(drawn.limits, part).units - shape.least.units + 1, step => {
    with_value(drawn, side, part, Hundredths.units(shape.least.units + step))
  })

  nearest = choices.min_by(choice => {
    to = handle_of(choice, side, part)
    miss = if part == :plateau {
      to.height - from.height - by.height
    } else {
      to.time - from.time - by.time
    }

    // Plateaus that the ramps don't reach are all drawn alike, so a tie goes to the least change.
    (miss.abs(), (value(choice.curve(side), part) - before).units.abs())
  })

  nearest else panic("no limit is below the least value")
}

fn handle_of(drawn: Shape, side: Side, part: Part) -> Point {
  of(drawn.curve(side), drawn.limits.speed).handle(part)
}
