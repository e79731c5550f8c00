// A ride that sets off at a given time, and the last moments of the floors that it passes.
import ./doors { Doors }
import ./late_stop
import ./ride { Ride }

// The ride from one stop to the next, on the journey's clock.
pub type Flight { pub readonly ride: Ride, pub readonly sets_off: Int, pub readonly arrives: Int }
  claim @sets_off < @arrives == @sets_off + @ride.trip.duration()

pub fn Flight.new(going: Ride, sets_off: Int) -> Flight {
  Flight { ride: going, sets_off, arrives: sets_off + going.trip.duration() }
}

pub fn Flight.delayed(self, by: Int) -> Flight {
  Flight { ride: @ride, sets_off: @sets_off + by, arrives: @arrives + by }
}

// How far along its ride the car would stop, if it were told to at this time.
pub fn Flight.nearest_stop(self, time: Int) -> Int {
  if time <= @sets_off { 0 } else { late_stop.nearest_stop(@ride.trip, time - @sets_off) }
}

pub fn Flight.last_moment(self, floor: Size) -> Int {
  require @ride.passes(floor)

  @sets_off + @ride.last_moment(floor)
}

// A floor that's passed, the last moment to call the car there, and the flight that it would take.
pub data LastMoment { key floor: Size, time: Int, flight: Flight }

pub fn Flight.last_moments(self) -> List<LastMoment> {
  claim result.map(it => it.floor) == @ride.floors_passed()
  claim every it in result {
    @ride.passes(it.floor) and it.time == @sets_off + @ride.last_moment(it.floor)
  }

  claim every it in result {
    it.flight.sets_off == @sets_off and it.flight.ride.trip == @ride.trip_to(it.floor)
  }

  var moments = List<LastMoment>()
  for floor in @ride.floors_passed() {
    flight = Flight(@ride.as_far_as(floor), @sets_off)
    moments.push(LastMoment { floor, time: @last_moment(floor), flight })
  }

  moments
}

// The rest are what a journey's claims say about its flights.

// The car never turns back, so it stops at no floor twice.
pub spec fn Flight.is_after(self, earlier: Flight) -> Bool {
  earlier.arrives <= @sets_off
    and if @ride.from < @ride.to {
      earlier.ride.to <= @ride.from
    } else {
      earlier.ride.to >= @ride.from
    }
}

pub spec fn Flight.follows(self, previous: Flight, doors: Doors) -> Bool {
  @ride.from == previous.ride.to and @sets_off == previous.arrives + doors.cycle()
}

pub spec fn Flight.is_like(self, other: Flight, until: Int) -> Bool {
  self == other
    or (@sets_off == other.sets_off
      and @ride.from == other.ride.from
      and late_stop.move_alike(@ride.trip, other.ride.trip, until - @sets_off))
}
