// The car and its doors from moment to moment, in floating point, for drawing and for playing back.
import ./flight { Flight }
import ./journey { Journey }
import ./pulse { Pulse, acceleration_units, length_units, speed_units }
import ./trip { Trip }

// In meters and seconds.
pub data Sample {
  time: F64 = 0.0,
  distance: F64 = 0.0,
  speed: F64 = 0.0,
  acceleration: F64 = 0.0,
  jerk: F64 = 0.0,
}

// Where the car has got to after keeping its jerk for so many seconds.
pub fn Sample.after(self, seconds: F64) -> Sample {
  Sample {
    time: @time + seconds,
    distance: @distance
      + seconds * (@speed + seconds * (@acceleration / 2.0 + seconds * @jerk / 6.0)),
    speed: @speed + seconds * (@acceleration + seconds * @jerk / 2.0),
    acceleration: @acceleration + seconds * @jerk,
    jerk: @jerk,
  }
}

// A stretch of one jerk. A trip has up to seven.
pub data Leg { from: Sample, seconds: F64 }

pub fn Leg.end(self) -> Sample { @from.after(@seconds) }

pub type Motion { pub readonly legs: List<Leg>, meters: F64, arrival: F64 }

pub fn of(trip: Trip) -> Motion {
  (meters, arrival) = (F64(trip.distance) / 1000.0, F64(trip.duration()) / 1000.0)
  var motion = Motion { legs: [], meters, arrival }
  motion.add_pulse(trip.profile.start, peak_acceleration(trip))
  motion.add_leg(F64(trip.cruise) / F64(trip.profile.pace()), 0.0, 0.0)
  motion.add_pulse(trip.profile.stop, -peak_braking(trip))
  motion
}

pub fn top_speed(trip: Trip) -> F64 { F64(trip.profile.speed) / F64(speed_units) }

pub fn peak_acceleration(trip: Trip) -> F64 { F64(trip.profile.peak) / F64(acceleration_units) }

pub fn peak_braking(trip: Trip) -> F64 {
  F64(trip.profile.speed) / F64(trip.profile.scale() * acceleration_units)
}

fn Motion.add_pulse(edit self, pulse: Pulse, peak: F64) {
  @add_leg(F64(pulse.build), 0.0, peak)
  @add_leg(F64(pulse.hold), peak, peak)
  @add_leg(F64(pulse.ease), peak, 0.0)
}

// Adds a leg in which the acceleration goes evenly from one value to another.
fn Motion.add_leg(edit self, milliseconds: F64, from: F64, to: F64) {
  if milliseconds == 0.0 { return }
  seconds = milliseconds / 1000.0
  @legs.push(Leg {
    from: Sample { ..@end(), acceleration: from, jerk: (to - from) / seconds },
    seconds,
  })
}

fn Motion.end(self) -> Sample { @legs.last()?.end() else Sample {} }

// In floating point, the legs can add up to a hair more than the trip's time.
pub fn Motion.seconds(self) -> F64 { min(@end().time, @arrival) }

pub fn Motion.peak_jerk(self) -> F64 { @legs.map(leg => leg.from.jerk.abs()).max() else 0.0 }

// The car stands still before the trip and after it.
pub fn Motion.at(self, time: F64) -> Sample {
  if time >= @seconds() { return Sample { time, distance: @meters } }
  leg = @legs.last_where(it => it.from.time < time) else return Sample { time }
  leg.from.after(time - leg.from.time)
}

// Samples to draw a line through, from `time` on. Each corner is there twice, with the jerk from
// before it and from after it.
pub fn Motion.trace(self, time: F64 = 0.0, per_leg: Int = 12) -> List<Sample> {
  var samples = [@at(time)].list()
  for leg in @legs {
    skipped = max(time - leg.from.time, 0.0)
    if skipped >= leg.seconds { continue }
    is_straight = leg.from.jerk == 0.0 and leg.from.acceleration == 0.0
    steps = if is_straight { 1 } else { per_leg }
    for step in 0..=steps {
      samples.push(leg.from.after(skipped + (leg.seconds - skipped) * F64(step) / F64(steps)))
    }
  }

  samples.push(@at(@seconds()))
  samples
}

// Where the car is on a flight, at this many milliseconds on the journey's clock.
pub fn car_at(flight: Flight, time: Int) -> Sample {
  of(flight.ride.trip).at(F64(time - flight.sets_off) / 1000.0)
}

// How far apart the doors are drawn, from 0 to 1. They move at an even pace.
pub fn door_gap(going: Journey, time: Int) -> F64 {
  stage = going.doors_at(time) else return 0.0
  elapsed = time - going.flights[going.flight_at(time) - 1].arrives
  match stage {
    :opening => F64(elapsed) / F64(going.doors.duration(stage))
    :dwell => 1.0
    :closing => F64(going.doors.cycle() - elapsed) / F64(going.doors.duration(stage))
  }
}
