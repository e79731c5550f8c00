// A car's way to its destination, with the stops that calls have added and not canceled. All times
// are in milliseconds since it first set off.
import ./late_stop
import ./doors { Doors, Stage }
import ./physics
import ./ride { Ride }
import ./trip

part proofs/journey

// The ride from one stop to the next, on the journey's clock.
pub type Flight { pub readonly ride: Ride, pub readonly sets_off: Int, pub readonly arrives: Int }
  claim @sets_off < @arrives == @sets_off + @ride.trip.duration()

pub fn Flight.new(going: Ride, sets_off: Int) -> Flight {
  Flight { ride: going, sets_off, arrives: sets_off + going.trip.duration() }
}

fn Flight.delayed(self, by: Int) -> Flight {
  Flight { ride: @ride, sets_off: @sets_off + by, arrives: @arrives + by }
}

pub fn Flight.last_moment(self, floor: Size) -> Int {
  require @ride.passes(floor)

  @sets_off + @ride.last_moment(floor)
}

// How far along its ride the car would stop, if it were told to at this time.
pub fn Flight.nearest_stop(self, time: Int) -> Int {
  if time <= @sets_off { 0 } else { late_stop.nearest_stop(@ride.trip, time - @sets_off) }
}

// `direct` is the ride that the passengers asked for.
pub type Journey {
  pub readonly direct: Ride,
  pub readonly doors: Doors,
  pub readonly flights: List<Flight>,
}
  // It goes all the way, with no door time at either end.
  claim @flights.size > 0 and @flights[0].sets_off == 0
  claim @flights[0].ride.from == @direct.from and @flights[@flights.size - 1].ride.to == @direct.to
  // Every flight is a Ride with the same limits, so it keeps them and lands exactly.
  claim every flight in @flights { is_along(flight.ride, @direct) }
  // The car sets off from where it arrived, as its doors shut.
  claim every later, flight in @flights {
    every earlier in 0..later {
      flight.is_after(@flights[earlier])
        and if later == earlier + 1 { flight.follows(@flights[earlier], @doors) }
    }
  }

spec fn is_along(going: Ride, direct: Ride) -> Bool {
  going.building == direct.building
    and going.trip.shape == direct.trip.shape
    and (going.from < going.to) == (direct.from < direct.to)
}

// The car never turns back, so it stops at no floor twice.
spec fn Flight.is_after(self, earlier: Flight) -> Bool {
  earlier.arrives <= @sets_off
    and if @ride.from < @ride.to {
      earlier.ride.to <= @ride.from
    } else {
      earlier.ride.to >= @ride.from
    }
}

spec fn Flight.follows(self, previous: Flight, doors: Doors) -> Bool {
  @ride.from == previous.ride.to and @sets_off == previous.arrives + doors.cycle()
}

pub spec fn Journey.stops_at(self, floor: Int) -> Bool {
  any flight in @flights { flight.ride.to == floor }
}

pub fn Journey.new(direct: Ride, doors: Doors) -> Journey {
  claim result.direct == direct and result.doors == doors and result.flights.size == 1

  Journey { direct, doors, flights: [Flight(direct, 0)] }
}

pub fn Journey.duration(self) -> Int { @flights[@flights.size - 1].arrives }

// How much later the stops make the car.
pub fn Journey.cost(self) -> Int { @duration() - @direct.trip.duration() }

pub data Stop { key floor: Size, arrives: Int, leaves: Int }

// The stops on the way, which leaves out both ends.
pub fn Journey.stops(self) -> List<Stop> {
  List.filled_by(@flights.size - 1, index => Stop {
    floor: @flights[index].ride.to,
    arrives: @flights[index].arrives,
    leaves: @flights[index + 1].sets_off,
  })
}

// The flight that the car is on, or is waiting to set off on. Once it's all over, that's the last.
pub fn Journey.flight_at(self, time: Int) -> Size {
  claim never panics
  claim result < @flights.size
  claim if time < @duration() {
    every index, flight in @flights { (index < result) == (flight.arrives <= time) }
  } else {
    result == @flights.size - 1
  }

  @flights.find_where(flight => time < flight.arrives) else (@flights.size - 1)
}

// It's none if the doors are fully shut.
pub fn Journey.doors_at(self, time: Int) -> Stage? {
  claim never panics

  // The car never moves unless they are. Each flight is either still to begin, or over.
  claim if result is not none {
    every flight in @flights {
      time < flight.sets_off
        or physics.has_arrived(
          flight.ride.trip.profile,
          flight.ride.trip.cruise,
          time - flight.sets_off,
        )
    }
  }

  // They do work at every stop on the way.
  claim every index in 1..@flights.size {
    if @flights[index - 1].arrives <= time <= @flights[index].sets_off {
      result == @doors.stage_after(time - @flights[index - 1].arrives)
    }
  }

  proof parked_from_arrival(self, time)
  proof times_are_bounded(self)
  index = @flight_at(time)
  if index == 0 { none } else { @doors.stage_after(time - @flights[index - 1].arrives) }
}

// A floor that's passed, the last moment to call the car there, and the flight that it would take.
pub data LastMoment { key floor: Size, time: Int, flight: Flight }

pub fn Flight.last_moments(self) -> List<LastMoment> {
  claim result.map(it => it.floor) == @ride.floors_passed()
  claim every it in result {
    @ride.passes(it.floor) and it.time == @sets_off + @ride.last_moment(it.floor)
  }

  claim every it in result {
    it.flight.sets_off == @sets_off and it.flight.ride.trip == @ride.trip_to(it.floor)
  }

  var moments = List<LastMoment>()
  for floor in @ride.floors_passed() {
    flight = Flight(@ride.as_far_as(floor), @sets_off)
    moments.push(LastMoment { floor, time: @last_moment(floor), flight })
  }

  moments
}

pub fn Journey.last_moments(self) -> List<LastMoment> { @flights.flat_map(it => it.last_moments()) }

// The flight that would take the place of this one and the next, if the car didn't stop in between.
fn Journey.through(self, index: Size) -> Flight {
  require index + 1 < @flights.size
  claim never panics
  claim terminates
  claim result.sets_off == @flights[index].sets_off and is_along(result.ride, @direct)
  claim result.ride.from == @flights[index].ride.from
  claim result.ride.to == @flights[index + 1].ride.to
  claim result.ride.passes(@flights[index].ride.to)

  proof times_are_bounded(self)
  (first, second) = (@flights[index], @flights[index + 1])
  Flight(
    Ride(first.ride.trip.shape, first.ride.building, first.ride.from, second.ride.to),
    first.sets_off,
  )
}

// An overshoot is in millimeters.
pub table Answer                    | changes_stops: Bool | is_too_late: Bool | is_cancellation: Bool {
  accepted(spare: Int)              | true                | false             | false
  too_late(by: Int, overshoot: Int) | false               | true              | false
  canceled(saves: Int)              | true                | false             | true
  too_late_to_cancel(by: Int)       | false               | true              | true
  already_a_stop                    | false               | false             | false
  standing_there                    | false               | false             | false
  not_on_the_way                    | false               | false             | false
}

// Whether a floor is beyond where a flight sets off, and no further than the destination.
spec fn Journey.is_ahead(self, flight: Flight, floor: Size) -> Bool {
  flight.ride.from < floor <= @direct.to or @direct.to <= floor < flight.ride.from
}

// What a press at this time would be told.
pub fn Journey.answer(self, floor: Size, time: Size) -> Answer {
  require time < @duration()
  claim never panics
  claim terminates
  spec next = @flights[@flight_at(time)]
  spec is_ahead = @is_ahead(next, floor)
  claim (result == :standing_there) == (floor == next.ride.from and time <= next.sets_off)
  claim (result == :already_a_stop) == (floor == @direct.to)
  claim (result == :not_on_the_way) == (not is_ahead and result != :standing_there)

  // A stop on the way can be canceled until its floor's last moment, on the flight that would pass
  // it.
  claim (result is :canceled(_) | :too_late_to_cancel(_))
    == (is_ahead and @stops_at(floor) and floor != @direct.to)
  claim every index in 0..@flights.size - 1 {
    if is_ahead and @flights[index].ride.to == floor {
      late = time - @flights[index].sets_off - @through(index).ride.last_moment(floor)
      if late > 0 {
        result is :too_late_to_cancel(by) and by == late
      } else {
        result is :canceled(_)
      }
    }
  }

  // Any other floor is judged by its last moment, on the flight that passes it.
  claim if result is :accepted(_) | :too_late(_, _) {
    any flight in @flights { flight.ride.passes(floor) }
  }

  claim every flight in @flights {
    if is_ahead and flight.ride.passes(floor) {
      late = time - flight.sets_off - flight.ride.last_moment(floor)
      if late > 0 {
        result is :too_late(by, _) and by == late
      } else {
        result is :accepted(spare) and spare == -late
      }
    }
  }

  proof flights_cover_the_way(self, @flight_at(time), floor)
  proof times_are_bounded(self)
  proof passed_only_once(self, floor)
  proof stops_only_once(self)
  current = @flights[@flight_at(time)]
  if floor == current.ride.from and time <= current.sets_off { return :standing_there }
  if floor == @direct.to { return :already_a_stop }
  if @flights.find_where(it => time < it.arrives and it.ride.to == floor) is some(index) {
    through = @through(index)
    late = time - through.last_moment(floor)
    if late > 0 { return :too_late_to_cancel(by: late) }
    return :canceled(saves: @flights[index + 1].arrives - through.arrives)
  }

  passing = @flights.first_where(it => time < it.arrives and it.ride.passes(floor))
    else return :not_on_the_way

  spare = passing.last_moment(floor) - time
  if spare >= 0 { return :accepted(spare) }
  distance = passing.ride.building.distance(passing.ride.from, floor)
  :too_late(by: -spare, overshoot: passing.nearest_stop(time) - distance)
}

// A cancellation is too late only once the car has left the trip that would pass that floor.
pub proof fn cancels_while_it_can(going: Journey, index: Size, time: Size) {
  require index + 1 < going.flights.size, time < going.flights[index].arrives

  spec (stopping, passing) = (going.flights[index], going.through(index))
  claim (going.answer(stopping.ride.to, time) is :canceled(_))
    == late_stop.move_alike(passing.ride.trip, stopping.ride.trip, time - stopping.sets_off)

  floor = stopping.ride.to
  (last, elapsed) = (passing.ride.last_moment(floor), time - stopping.sets_off)
  ride.one_ride_per_pair(stopping.ride, passing.ride.as_far_as(floor))
  stops_only_once(going)
  if elapsed <= last {
    late_stop.alike_earlier(passing.ride.trip, stopping.ride.trip, last, elapsed)
  } else {
    late_stop.parted_after_last_moment(passing.ride.trip, passing.ride.distance_to(floor), elapsed)
  }
}

// Whether two journeys are one and the same motion until this time. They've begun the same flights,
// and each is either unchanged or alike so far.
spec fn move_alike(a: Journey, b: Journey, until: Int) -> Bool {
  every index in 0..max(a.flights.size, b.flights.size) {
    if a.has_begun(index, until) or b.has_begun(index, until) {
      a.has_begun(index, until)
        and b.has_begun(index, until)
        and a.flights[index].is_like(b.flights[index], until)
    }
  }
}

spec fn Journey.has_begun(self, index: Int, time: Int) -> Bool {
  0 <= index < @flights.size and @flights[index].sets_off <= time
}

spec fn Flight.is_like(self, other: Flight, until: Int) -> Bool {
  self == other
    or (@sets_off == other.sets_off
      and @ride.from == other.ride.from
      and late_stop.move_alike(@ride.trip, other.ride.trip, until - @sets_off))
}

// The journey as a press leaves it.
pub fn Journey.after_press(self, floor: Size, time: Size) -> Journey {
  require time < @duration()
  claim never panics
  claim terminates
  spec is_accepted = @answer(floor, time) is :accepted(_)
  spec is_canceled = @answer(floor, time) is :canceled(_)
  claim result.direct == @direct and result.doors == @doors
  claim if not is_accepted and not is_canceled { result == self }

  // An accepted call adds its stop, and a cancellation drops its own. No other stop comes or goes.
  claim result.stops_at(floor) == (is_accepted or (@stops_at(floor) and not is_canceled))
  claim every other: Size { other == floor or result.stops_at(other) == @stops_at(other) }
  claim result.stops_at(@direct.to)

  // The saving is the journey's time before the press, less its time after.
  claim if @answer(floor, time) is :canceled(saves) { saves == @duration() - result.duration() }

  // No press changes what the car or its doors have already done.
  claim time < result.duration() and move_alike(self, result, time)
  claim every earlier in 0..=time { result.doors_at(earlier) == @doors_at(earlier) }

  match @answer(floor, time) {
    :accepted(_) => {
      index = @flights.find_where(it => it.ride.passes(floor))
        else panic("an accepted floor is on the way")
      after = @split(index, floor)
      proof split_adds_one_stop(self, after, index, floor)
      proof split_keeps_the_past(self, after, index, floor, time)
      after
    }
    :canceled(_) => {
      index =
        @flights.find_where(it => it.ride.to == floor) else panic("a canceled floor is a stop")
      after = @join(index)
      proof split_adds_one_stop(after, self, index, floor)
      proof passed_only_once(after, floor)
      proof split_keeps_the_past(after, self, index, floor, time)
      proof alike_both_ways(after, self, time)
      after
    }
    else => self
  }
}

// Breaks one flight in two at a floor, which delays all those after it.
fn Journey.split(self, index: Size, floor: Size) -> Journey {
  require index < @flights.size, @flights[index].ride.passes(floor)
  claim never panics
  claim terminates
  claim is_split(self, result, index, floor)

  proof times_are_bounded(self)
  whole = @flights[index]
  first = Flight(whole.ride.as_far_as(floor), whole.sets_off)
  second = Flight(whole.ride.onward_from(floor), first.arrives + @doors.cycle())
  flights = List.filled_by(@flights.size + 1, at => {
    if at < index { return @flights[at] }
    if at == index { return first }
    if at == index + 1 { second } else { @flights[at - 1].delayed(second.arrives - whole.arrives) }
  })

  Journey { direct: copy @direct, doors: @doors, flights }
}

// Makes one flight of this one and the next, which brings forward all those after them.
fn Journey.join(self, index: Size) -> Journey {
  require index + 1 < @flights.size
  claim never panics
  claim terminates
  claim result.flights[index] == @through(index)
  claim @duration() - result.duration() == @flights[index + 1].arrives - @through(index).arrives

  // It undoes a split, so what's proved about that holds the other way round.
  claim is_split(result, self, index, @flights[index].ride.to)

  proof times_are_bounded(self)
  whole = @through(index)
  proof ride.one_ride_per_pair(@flights[index].ride, whole.ride.as_far_as(@flights[index].ride.to))
  proof ride.one_ride_per_pair(
    @flights[index + 1].ride,
    whole.ride.onward_from(@flights[index].ride.to),
  )
  flights = List.filled_by(@flights.size - 1, at => {
    if at < index { return @flights[at] }
    if at == index { return whole }
    @flights[at + 1].delayed(whole.arrives - @flights[index + 1].arrives)
  })

  prove every at in 0..flights.size { is_along(flights[at].ride, @direct) }
  proof followers_are_in_order(flights, @direct, @doors, flights.size)
  Journey { direct: copy @direct, doors: @doors, flights }
}

// How much later a ride gets to its end if this is its only stop.
pub fn cost_of_stop(direct: Ride, doors: Doors, floor: Size) -> Int {
  require direct.passes(floor)
  claim result
    == direct.as_far_as(floor).trip.duration()
      + doors.cycle()
      + direct.onward_from(floor).trip.duration()
      - direct.trip.duration()

  Journey(direct, doors).split(0, floor).cost()
}
