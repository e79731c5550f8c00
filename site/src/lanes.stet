// The four quantities that the trip's chart shows, one above another.
import ./axis { Axis }
import ./figures
import ./flight { Flight }
import ./motion { Sample }
import ./ride { Ride }
import ./shape { Limits, to_float }
import ./trip { Trip }

pub table Lane | label: Str     | unit: Str {
  height       | "Height"       | "mm"
  speed        | "Speed"        | "m/s"
  acceleration | "Acceleration" | "m/s²"
  jerk         | "Jerk"         | "m/s³"
}

// All but the height are measured the way that the car is going, so braking is always negative.
pub fn Lane.read(self, going: Ride, sample: Sample) -> F64 {
  match self {
    :height => going.height_after(sample.distance * 1000.0)
    :speed => sample.speed
    :acceleration => sample.acceleration
    :jerk => sample.jerk
  }
}

pub fn Lane.text(self, amount: F64) -> Text {
  if self == :height { figures.millimeters(amount) } else { figures.signed(amount) }
}

// The values that the lane's line has to stay between, other than zero.
pub fn Lane.bounds(self, limits: Limits) -> List<F64> {
  match self {
    :height => []
    :speed => [to_float(limits.speed)]
    :acceleration => [to_float(limits.acceleration), -to_float(limits.acceleration)]
    :jerk => [to_float(limits.jerk), -to_float(limits.jerk)]
  }
}

pub fn Lane.scale(self, going: Ride) -> Axis {
  ends = if self == :height {
    [going.height_after(0.0), going.height_after(F64(going.trip.distance))].list()
  } else {
    @bounds(going.trip.shape.limits) + [0.0]
  }

  Axis { from: ends.max() else 0.0, to: ends.min() else 0.0 }
}

// Puts samples of a flight's trip on the journey's clock.
pub fn Lane.points(self, flight: Flight, samples: [Sample]) -> List<(F64, F64)> {
  samples.map(sample => (F64(flight.sets_off) / 1000.0 + sample.time, @read(flight.ride, sample)))
}

pub type Phase = starting | cruising | stopping

// The samples of one phase, with those at its two ends.
pub fn Phase.trace(self, trip: Trip) -> List<Sample> {
  path = motion.of(trip)
  cruises = F64(trip.profile.start.duration()) / 1000.0
  brakes = path.seconds() - F64(trip.profile.stop.duration()) / 1000.0
  (from, to) = match self {
    :starting => (0.0, cruises)
    :cruising => (cruises, brakes)
    :stopping => (brakes, path.seconds())
  }

  path.trace().filter(sample => from - 1e-6 <= sample.time <= to + 1e-6)
}
