// What the engineer draws: a starting curve and a stopping curve, and the limits that they stay in.
import json { Json }

pub type Hundredths = Decimal(2)

pub fn to_float(value: Hundredths) -> F64 { F64(value.units) / 100.0 }

// Units are m/s, m/s² and m/s³. All three ranges have the same lower end.
pub const least: Hundredths = 0.1
pub const most_speed: Hundredths = 20
pub const most_acceleration: Hundredths = 3
pub const most_jerk: Hundredths = 10

pub type Speed = Hundredths where least <= it <= most_speed
pub type Acceleration = Hundredths where least <= it <= most_acceleration
pub type Jerk = Hundredths where least <= it <= most_jerk

pub data Limits { speed: Speed, acceleration: Acceleration, jerk: Jerk }

// Acceleration builds up along one ramp, stays on a plateau, and eases off along another ramp. The
// plateau has no length here, since it lasts for as long as the change of speed takes.
pub data Curve { build: Jerk, plateau: Acceleration, ease: Jerk }

pub table Side | label: Str {
  starting     | "Starting"
  stopping     | "Stopping"
}

pub data Shape { limits: Limits, starting: Curve, stopping: Curve }
  where starting.is_within(limits) and stopping.is_within(limits)

pub Shape is Json

pub fn Curve.is_within(self, limits: Limits) -> Bool {
  @plateau <= limits.acceleration and @build <= limits.jerk and @ease <= limits.jerk
}

// Lowers each part that's over its limit, and leaves the others alone.
fn Curve.held_to(self, limits: Limits) -> Curve {
  Curve {
    build: min(@build, limits.jerk),
    plateau: min(@plateau, limits.acceleration),
    ease: min(@ease, limits.jerk),
  }
}

// Whether each part is what was wanted, or else is at the limit that it would have passed.
spec fn Curve.is_nearest_to(self, wanted: Curve, limits: Limits) -> Bool {
  (@build == wanted.build or @build == limits.jerk < wanted.build)
    and (@plateau == wanted.plateau or @plateau == limits.acceleration < wanted.plateau)
    and (@ease == wanted.ease or @ease == limits.jerk < wanted.ease)
}

pub fn Shape.curve(self, side: Side) -> Curve {
  match side {
    :starting => @starting
    :stopping => @stopping
  }
}

pub fn Shape.with_curve(self, side: Side, curve: Curve) -> Shape {
  claim result.limits == @limits
  claim result.curve(side).is_nearest_to(curve, @limits)
  claim every other: Side { other == side or result.curve(other) == @curve(other) }

  match side {
    :starting => Shape { ..self, starting: curve.held_to(@limits) }
    :stopping => Shape { ..self, stopping: curve.held_to(@limits) }
  }
}

pub fn Shape.with_limits(self, limits: Limits) -> Shape {
  claim result.limits == limits
  claim every side: Side { result.curve(side).is_nearest_to(@curve(side), limits) }

  Shape { limits, starting: @starting.held_to(limits), stopping: @stopping.held_to(limits) }
}
