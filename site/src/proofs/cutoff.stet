part of cutoff

// Two starts of one shape are the same until the shorter one eases off.
proof fn alike_while_pushing(going: Trip, nearer: Trip) {
  require nearer.shape == going.shape, nearer.push() < going.push()
  claim move_alike(going, nearer, nearer.push())

  (a, b, jerk) = (going.profile, nearer.profile, going.shape.starting.build.units)
  curves.starts_grow(going.shape, b.start, b.peak, a.start, a.peak)
  prove a.peak == a.start.build * jerk and b.peak == b.start.build * jerk
  prove b.start.build == min(a.start.build, b.push())
  prove every time in 0..=b.push() { physics.accelerate_alike(a, b, time) } by {
    same_first_ramp(a, b, jerk, time)
  }

  cruises_at_pace(a, b.push())
  cruises_at_pace(b, b.push())
}

proof fn same_first_ramp(a: Profile, b: Profile, jerk: Int, time: Int) {
  require a.peak == a.start.build * jerk, b.peak == b.start.build * jerk
  require b.start.build == min(a.start.build, b.push()), time <= b.push() <= a.push()
  claim physics.accelerate_alike(a, b, time)
}

// Trips that have the same push differ only in how far they cruise.
proof fn alike_until_braking(going: Trip, nearer: Trip) {
  require nearer.shape == going.shape, nearer.push() == going.push()
  require nearer.distance < going.distance
  claim nearer.brakes_at() >= 1 and move_alike(going, nearer, nearer.brakes_at())
  claim is_too_late(going, nearer.distance, nearer.brakes_at() + 1)

  (fitted, time) = (going.profile, nearer.brakes_at())
  curves.one_profile_per_push(going.shape, nearer.profile, fitted)
  mul_monotonic(nearer.distance, going.distance, fitted.millimeter())
  prove nearer.cruise <= going.cruise
  cruises_at_pace(fitted, time)
  cruises_at_pace(fitted, time + 1)
  prove physics.cruised_by(fitted, time) <= nearer.cruise < physics.cruised_by(fitted, time + 1)
  trip.reach_is_physical(fitted, physics.cruised_by(fitted, time + 1))
}

proof fn cruises_at_pace(fitted: Profile, time: Int) {
  claim fitted.pace() > 0
  claim physics.cruised_by(fitted, time) == fitted.pace() * (time - fitted.start.duration())
}

// Trips that are alike until one time are alike until any earlier one.
pub proof fn alike_earlier(a: Trip, b: Trip, until: Int, earlier: Int) {
  require move_alike(a, b, until), earlier <= until
  claim move_alike(a, b, earlier)

  cruises_at_pace(a.profile, until)
  cruises_at_pace(a.profile, earlier)
  cruises_at_pace(b.profile, until)
}
