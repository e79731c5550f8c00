// A car's way to its destination, with the stops that calls have added and not canceled. All times
// are in milliseconds since it first set off.
import ./doors { Doors, Stage }
import ./flight { Flight, LastMoment }
import ./late_stop
import ./physics
import ./ride { Ride }
import ./trip

part journey/answers, journey/splitting, proofs/journey

// `direct` is the ride that the passengers asked for.
pub type Journey {
  pub readonly direct: Ride,
  pub readonly doors: Doors,
  pub readonly flights: List<Flight>,
}
  // It goes all the way, with no door time at either end.
  claim @flights.size > 0 and @flights[0].sets_off == 0
  claim @flights[0].ride.from == @direct.from and @flights[@flights.size - 1].ride.to == @direct.to
  // Every flight is a Ride with the same limits, so it keeps them and lands exactly.
  claim every flight in @flights { is_along(flight.ride, @direct) }
  // The car sets off from where it arrived, as its doors shut.
  claim every later, flight in @flights {
    every earlier in 0..later {
      flight.is_after(@flights[earlier])
        and if later == earlier + 1 { flight.follows(@flights[earlier], @doors) }
    }
  }

spec fn is_along(going: Ride, direct: Ride) -> Bool {
  going.building == direct.building
    and going.trip.shape == direct.trip.shape
    and (going.from < going.to) == (direct.from < direct.to)
}

pub spec fn Journey.stops_at(self, floor: Int) -> Bool {
  any flight in @flights { flight.ride.to == floor }
}

pub fn Journey.new(direct: Ride, doors: Doors) -> Journey {
  claim result.direct == direct and result.doors == doors and result.flights.size == 1

  Journey { direct, doors, flights: [Flight(direct, 0)] }
}

pub fn Journey.duration(self) -> Int { @flights[@flights.size - 1].arrives }

// How much later the stops make the car.
pub fn Journey.cost(self) -> Int { @duration() - @direct.trip.duration() }

pub data Stop { key floor: Size, arrives: Int, leaves: Int }

// The stops on the way, which leaves out both ends.
pub fn Journey.stops(self) -> List<Stop> {
  List.filled_by(@flights.size - 1, index => Stop {
    floor: @flights[index].ride.to,
    arrives: @flights[index].arrives,
    leaves: @flights[index + 1].sets_off,
  })
}

// The flight that the car is on, or is waiting to set off on. Once it's all over, that's the last.
pub fn Journey.flight_at(self, time: Int) -> Size {
  claim never panics
  claim result < @flights.size
  claim if time < @duration() {
    every index, flight in @flights { (index < result) == (flight.arrives <= time) }
  } else {
    result == @flights.size - 1
  }

  @flights.find_where(flight => time < flight.arrives) else (@flights.size - 1)
}

// It's none if the doors are fully shut.
pub fn Journey.doors_at(self, time: Int) -> Stage? {
  claim never panics

  // The car never moves unless they are. Each flight is either still to begin, or over.
  claim if result is not none {
    every flight in @flights {
      time < flight.sets_off
        or physics.has_arrived(
          flight.ride.trip.profile,
          flight.ride.trip.cruise,
          time - flight.sets_off,
        )
    }
  }

  // They do work at every stop on the way.
  claim every index in 1..@flights.size {
    if @flights[index - 1].arrives <= time <= @flights[index].sets_off {
      result == @doors.stage_after(time - @flights[index - 1].arrives)
    }
  }

  proof parked_from_arrival(self, time)
  proof times_are_bounded(self)
  index = @flight_at(time)
  if index == 0 { none } else { @doors.stage_after(time - @flights[index - 1].arrives) }
}

pub fn Journey.last_moments(self) -> List<LastMoment> { @flights.flat_map(it => it.last_moments()) }
