// How late a moving car can still be stopped at a floor on its way.
//
// All trips set off alike. So a car can change to the trip to a nearer floor, without its
// passengers feeling anything, for as long as those two trips are still the same.
import ./curves
import ./physics
import ./profile { Profile }
import ./trip { Distance, Trip }

part proofs/late_stop

// Whether two trips are one and the same motion from setting off until this time.
pub spec fn move_alike(a: Trip, b: Trip, until: Int) -> Bool {
  physics.cruised_by(a.profile, until) <= a.cruise
    and physics.cruised_by(b.profile, until) <= b.cruise
    and every time in 0..=until { physics.accelerate_alike(a.profile, b.profile, time) }
}

// Whether a car that's first told to stop at this time can't stop within the distance, by easing
// off or braking at once along the drawn curves.
pub spec fn is_too_late(going: Trip, distance: Distance, time: Int) -> Bool {
  if time <= curves.push_of(going.profile) {
    return curves.is_too_long(going.shape, distance, time)
  }

  physics.overshoots(going.profile, max(0, physics.cruised_by(going.profile, time)), distance)
}

// The last millisecond at which a call can stop the car at this distance.
pub fn last_moment(going: Trip, distance: Distance) -> Int {
  require distance < going.distance
  claim never panics
  claim terminates
  claim result >= 1 and move_alike(going, going.cut_short(distance), result)
  claim every time: Int { is_too_late(going, distance, time) == (time > result) } by {
    too_late_after(going, going.cut_short(distance), result, time)
  }

  nearer = going.cut_short(distance)
  if nearer.push() < going.push() {
    proof alike_while_pushing(going, nearer)
    return nearer.push()
  }

  proof alike_until_braking(going, nearer)
  nearer.brakes_at()
}

// The nearest distance at which the car could stop if it were told to at this time, rounded up to a
// millimeter.
pub fn nearest_stop(going: Trip, time: Size) -> Int {
  claim never panics
  claim 0 <= result <= going.distance
  claim every distance in trip.min_distance..going.distance {
    (distance < result) == is_too_late(going, distance, time)
  } by {
    too_late_is_short_of(going, distance, time, result)
  }

  if time == 0 { return 0 }
  fitted = profile.for_push(going.shape, min(time, going.push()))
    else panic("a shorter push gives less speed")
  cruised = min(max(0, time - going.profile.start.duration()) * fitted.pace(), going.cruise)
  proof shorter_push_fits(going, fitted)
  length = fitted.reach() + cruised
  prove 0 <= length <= going.distance * fitted.millimeter()
  Int((length + fitted.millimeter() - 1) / fitted.millimeter())
}
