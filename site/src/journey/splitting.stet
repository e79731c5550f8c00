// A stop is added by splitting a flight in two, and is dropped by joining the two again.
part of journey

// Breaks one flight in two at a floor, which delays all those after it.
fn Journey.split(self, index: Size, floor: Size) -> Journey {
  require index < @flights.size, @flights[index].ride.passes(floor)
  claim never panics
  claim terminates
  claim is_split(self, result, index, floor)

  proof times_are_bounded(self)
  whole = @flights[index]
  first = Flight(whole.ride.as_far_as(floor), whole.sets_off)
  second = Flight(whole.ride.onward_from(floor), first.arrives + @doors.cycle())
  flights = List.filled_by(@flights.size + 1, at => {
    if at < index { return @flights[at] }
    if at == index { return first }
    if at == index + 1 { second } else { @flights[at - 1].delayed(second.arrives - whole.arrives) }
  })

  Journey { direct: copy @direct, doors: @doors, flights }
}

// The flight that would take the place of this one and the next, if the car didn't stop in between.
fn Journey.through(self, index: Size) -> Flight {
  require index + 1 < @flights.size
  claim never panics
  claim terminates
  claim result.sets_off == @flights[index].sets_off and is_along(result.ride, @direct)
  claim result.ride.from == @flights[index].ride.from
  claim result.ride.to == @flights[index + 1].ride.to
  claim result.ride.passes(@flights[index].ride.to)

  proof times_are_bounded(self)
  (first, second) = (@flights[index], @flights[index + 1])
  Flight(
    Ride(first.ride.trip.shape, first.ride.building, first.ride.from, second.ride.to),
    first.sets_off,
  )
}

// Makes one flight of this one and the next, which brings forward all those after them.
fn Journey.join(self, index: Size) -> Journey {
  require index + 1 < @flights.size
  claim never panics
  claim terminates
  claim result.flights[index] == @through(index)
  claim @duration() - result.duration() == @flights[index + 1].arrives - @through(index).arrives

  // It undoes a split, so what's proved about that holds the other way round.
  claim is_split(result, self, index, @flights[index].ride.to)

  proof times_are_bounded(self)
  whole = @through(index)
  proof ride.one_ride_per_pair(@flights[index].ride, whole.ride.as_far_as(@flights[index].ride.to))
  proof ride.one_ride_per_pair(
    @flights[index + 1].ride,
    whole.ride.onward_from(@flights[index].ride.to),
  )
  flights = List.filled_by(@flights.size - 1, at => {
    if at < index { return @flights[at] }
    if at == index { return whole }
    @flights[at + 1].delayed(whole.arrives - @flights[index + 1].arrives)
  })

  prove every at in 0..flights.size { is_along(flights[at].ride, @direct) }
  proof followers_are_in_order(flights, @direct, @doors, flights.size)
  Journey { direct: copy @direct, doors: @doors, flights }
}

// How much later a ride gets to its end if this is its only stop.
pub fn cost_of_stop(direct: Ride, doors: Doors, floor: Size) -> Int {
  require direct.passes(floor)
  claim result == Journey(direct, doors).split(0, floor).cost()

  direct.as_far_as(floor).trip.duration()
    + doors.cycle()
    + direct.onward_from(floor).trip.duration()
    - direct.trip.duration()
}
