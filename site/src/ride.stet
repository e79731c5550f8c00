// A car on its way between two floors, and how late it can be stopped at those in between.
import ./building { Building }
import ./late_stop
import ./shape { Shape }
import ./trip { Trip }

// Floors are known by their place in the building's list.
pub type Ride {
  pub readonly building: Building,
  pub readonly from: Size,
  pub readonly to: Size,
  pub readonly trip: Trip,
}
  claim @from < @building.floors.size and @to < @building.floors.size and @from != @to
  // The trip ends at its floor's exact height.
  claim @building.floors[@from].height + @direction() * @trip.distance
    == @building.floors[@to].height

pub fn Ride.new(shape: Shape, building: Building, from: Size, to: Size) -> Ride {
  require from < building.floors.size, to < building.floors.size, from != to
  claim result.building == building and result.from == from and result.to == to
  claim result.trip.shape == shape

  Ride { building, from, to, trip: trip.plan(shape, building.distance(from, to)) }
}

// It's 1 going up, and -1 going down.
pub fn Ride.direction(self) -> Int {
  if @from < @to { 1 } else { -1 }
}

pub fn Ride.passes(self, floor: Size) -> Bool {
  claim result == (floor < @building.floors.size and 0 < @distance_to(floor) < @trip.distance)

  @from < floor < @to or @to < floor < @from
}

// How far a floor is from where the car set off.
pub spec fn Ride.distance_to(self, floor: Size) -> Int {
  require floor < @building.floors.size

  (@building.floors[floor].height - @building.floors[@from].height) * @direction()
}

// The floors between the two ends, in the order that the car meets them.
pub fn Ride.floors_passed(self) -> List<Size> {
  claim result.size == (@to - @from).abs() - 1
  claim every index, floor in result { floor == @from + @direction() * (index + 1) }

  var floors = List<Size>()
  for floor in min(@from, @to) + 1..max(@from, @to) { floors.push(floor) }
  if @to < @from { floors.reverse() }
  floors
}

// The last millisecond at which a call can stop the car at a floor that it passes.
pub fn Ride.last_moment(self, floor: Size) -> Int {
  require @passes(floor)
  claim never panics
  claim terminates
  claim result >= 1 and late_stop.move_alike(@trip, @trip_to(floor), result)
  claim every time: Int {
    late_stop.is_too_late(@trip, @distance_to(floor), time) == (time > result)
  }

  late_stop.last_moment(@trip, @building.distance(@from, floor))
}

// The trip that the car takes if it's stopped at a floor that it would have passed.
pub fn Ride.trip_to(self, floor: Size) -> Trip {
  require @passes(floor)
  claim never panics
  claim terminates
  claim result == trip.plan(@trip.shape, @distance_to(floor))

  @trip.cut_short(@building.distance(@from, floor))
}

// A stop on the way makes two rides out of one. This is the first.
pub fn Ride.as_far_as(self, floor: Size) -> Ride {
  require @passes(floor)
  claim never panics
  claim terminates
  claim result.building == @building and result.from == @from and result.to == floor
  claim result.trip == @trip_to(floor) and result.trip.shape == @trip.shape

  Ride { ..self, to: floor, trip: @trip_to(floor) }
}

// This is the second.
pub fn Ride.onward_from(self, floor: Size) -> Ride {
  require @passes(floor)
  claim never panics
  claim terminates
  claim result.building == @building and result.from == floor and result.to == @to
  claim result.trip == trip.plan(@trip.shape, @building.distance(floor, @to))

  Ride { ..self, from: floor, trip: @trip.cut_short(@building.distance(floor, @to)) }
}

// However a ride was come by, it's the ordinary one for its floors.
pub proof fn one_ride_per_pair(a: Ride, b: Ride) {
  require a.trip.shape == b.trip.shape, a.building == b.building, a.from == b.from, a.to == b.to
  claim a == b

  trip.one_trip_per_distance(a.trip, b.trip)
}

// The height in millimeters that's so far along the way.
pub fn Ride.height_after(self, millimeters: F64) -> F64 {
  F64(@building.floors[@from].height) + F64(@direction()) * millimeters
}
