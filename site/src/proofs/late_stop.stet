part of late_stop

// Two starts of one shape are the same until the shorter one eases off.
proof fn alike_while_pushing(going: Trip, nearer: Trip) {
  require nearer.shape == going.shape, nearer.push() < going.push()
  claim move_alike(going, nearer, nearer.push())

  (a, b) = (going.profile, nearer.profile)
  curves.starts_grow(going.shape, b.start, b.peak, a.start, a.peak)
  prove every time in 0..=b.push() { physics.accelerate_alike(a, b, time) }
}

// Trips that have the same push differ only in how far they cruise.
proof fn alike_until_braking(going: Trip, nearer: Trip) {
  require nearer.shape == going.shape, nearer.push() == going.push()
  require nearer.distance < going.distance
  claim nearer.brakes_at() >= 1 and move_alike(going, nearer, nearer.brakes_at())

  fitted = going.profile
  curves.one_profile_per_push(going.shape, nearer.profile, fitted)
  mul_monotonic(nearer.distance, going.distance, fitted.millimeter())
}

// A floor is in reach until its own trip would ease off, or brake if it eases off with this one.
proof fn too_late_after(going: Trip, nearer: Trip, last: Int, time: Int) {
  require nearer.shape == going.shape, nearer.push() <= going.push()
  require last == if nearer.push() < going.push() { nearer.push() } else { nearer.brakes_at() }
  claim is_too_late(going, nearer.distance, time) == (time > last)

  fitted = going.profile
  trip.never_overshoots(nearer)
  trip.reach_is_physical(fitted, 0)
  trip.reach_is_physical(fitted, max(0, physics.cruised_by(fitted, time)))
  if nearer.push() == going.push() {
    curves.one_profile_per_push(going.shape, nearer.profile, fitted)
    cruises_at_pace(fitted, last)
    cruises_at_pace(fitted, last + 1)
    if time > last { mul_monotonic(last + 1, time, fitted.pace()) }
  }
}

proof fn shorter_push_fits(going: Trip, fitted: Profile) {
  require curves.are_followed(going.shape, fitted), fitted.push() <= going.push()
  claim 0 <= fitted.reach() <= going.distance * fitted.millimeter()
  claim fitted.push() < going.push() or fitted == going.profile

  trip.never_overshoots(going)
  trip.overshooting_is_too_long(going.shape, going.distance, fitted)
  trip.reach_is_physical(fitted, 0)
  if fitted.push() == going.push() {
    curves.one_profile_per_push(going.shape, fitted, going.profile)
  }
}

// `nearest` is where a stop that's begun at this time ends, rounded up.
spec fn is_nearest(going: Trip, fitted: Profile, time: Int, nearest: Int) -> Bool {
  cruised = min(max(0, time - going.profile.start.duration()) * fitted.pace(), going.cruise)
  (nearest - 1) * fitted.millimeter() < fitted.reach() + cruised <= nearest * fitted.millimeter()
}

proof fn too_late_is_short_of(going: Trip, distance: Distance, time: Size, nearest: Int) {
  require distance < going.distance
  require if time == 0 {
    nearest == 0
  } else {
    profile.for_push(going.shape, min(time, going.push())) is some(fitted)
      and is_nearest(going, fitted, time, nearest)
  }

  claim (distance < nearest) == is_too_late(going, distance, time)

  if time == 0 {
    trip.never_overshoots(going.cut_short(distance))
  } else if profile.for_push(going.shape, min(time, going.push())) is some(fitted) {
    trip.overshooting_is_too_long(going.shape, distance, fitted)
    cruises_at_pace(fitted, time)
    trip.reach_is_physical(fitted, max(0, physics.cruised_by(fitted, time)))
    cruised = max(0, time - going.profile.start.duration()) * fitted.pace()
    if time > going.push() {
      prove fitted == going.profile
      prove cruised == max(0, physics.cruised_by(fitted, time))
    }

    prove is_too_late(going, distance, time)
      == (fitted.reach() + cruised > distance * fitted.millimeter())
    mul_monotonic(distance + 1, going.distance, fitted.millimeter())
  }
}

proof fn cruises_at_pace(fitted: Profile, time: Int) {
  claim fitted.pace() > 0
  claim physics.cruised_by(fitted, time) == fitted.pace() * (time - fitted.start.duration())
}

// Trips that are alike until one time are alike until any earlier one.
pub proof fn alike_earlier(a: Trip, b: Trip, until: Int, earlier: Int) {
  require move_alike(a, b, until), earlier <= until
  claim move_alike(a, b, earlier)

  cruises_at_pace(a.profile, until)
  cruises_at_pace(a.profile, earlier)
  cruises_at_pace(b.profile, until)
}

// A millisecond after its last moment, the nearer trip has eased off or braked and the other
// hasn't.
pub proof fn parted_after_last_moment(going: Trip, distance: Distance, time: Int) {
  require distance < going.distance, time > last_moment(going, distance)
  claim not move_alike(going, going.cut_short(distance), time)

  (nearer, next) = (going.cut_short(distance), last_moment(going, distance) + 1)
  if nearer.push() < going.push() { eases_off_first(going, nearer) }

  prove not move_alike(going, nearer, next)
}

proof fn eases_off_first(going: Trip, nearer: Trip) {
  require nearer.shape == going.shape, nearer.push() < going.push()
  claim not physics.accelerate_alike(going.profile, nearer.profile, nearer.push() + 1)

  (a, b) = (going.profile, nearer.profile)
  curves.starts_grow(going.shape, b.start, b.peak, a.start, a.peak)
  alike_while_pushing(going, nearer)
}
