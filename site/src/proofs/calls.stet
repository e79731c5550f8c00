part of calls

// A car is parked from its trip's time on, and by then it's past braking.
proof fn parked_from_duration(going: Trip, time: Int) {
  claim physics.has_arrived(going.profile, going.cruise, time) == (time >= going.duration())
  claim if physics.cruised_by(going.profile, time) <= going.cruise { time < going.duration() }
}
