// A car's way to its destination, with the stops that calls have added. All times are in
// milliseconds since it first set off.
import ./cutoff
import ./doors { Doors, Stage }
import ./ride { Ride }

// The ride from one stop to the next, on the journey's clock.
pub type Flight { pub readonly ride: Ride, pub readonly sets_off: Int, pub readonly arrives: Int }
  claim @sets_off < @arrives == @sets_off + @ride.trip.duration()

pub fn Flight.new(going: Ride, sets_off: Int) -> Flight {
  Flight { ride: going, sets_off, arrives: sets_off + going.trip.duration() }
}

fn Flight.delayed(self, by: Int) -> Flight {
  Flight { ride: @ride, sets_off: @sets_off + by, arrives: @arrives + by }
}

pub fn Flight.last_call(self, floor: Size) -> Int {
  require @ride.passes(floor)

  @sets_off + @ride.last_call(floor)
}

// How far along its ride the car would stop, if it were told to at this time.
pub fn Flight.nearest_stop(self, time: Int) -> Int {
  if time <= @sets_off { 0 } else { cutoff.nearest_stop(@ride.trip, time - @sets_off) }
}

// `direct` is the ride that the passengers asked for.
pub type Journey {
  pub readonly direct: Ride,
  pub readonly doors: Doors,
  pub readonly flights: List<Flight>,
}

pub fn Journey.new(direct: Ride, doors: Doors) -> Journey {
  Journey { direct, doors, flights: [Flight(direct, 0)] }
}

pub fn Journey.duration(self) -> Int { @flights[@flights.size - 1].arrives }

// How much later the stops make the car.
pub fn Journey.cost(self) -> Int { @duration() - @direct.trip.duration() }

pub data Stop { key floor: Size, arrives: Int, leaves: Int }

// The stops on the way, which leaves out both ends.
pub fn Journey.stops(self) -> List<Stop> {
  List.filled_by(@flights.size - 1, index => Stop {
    floor: @flights[index].ride.to,
    arrives: @flights[index].arrives,
    leaves: @flights[index + 1].sets_off,
  })
}

// The flight that the car is on, or is waiting to set off on. Once it's all over, that's the last.
pub fn Journey.flight_at(self, time: Int) -> Size {
  @flights.find_where(flight => time < flight.arrives) else (@flights.size - 1)
}

// It's none if the doors are fully shut.
pub fn Journey.doors_at(self, time: Int) -> Stage? {
  index = @flight_at(time)
  if index == 0 { none } else { @doors.stage_after(time - @flights[index - 1].arrives) }
}

// How far apart the doors are drawn, from 0 to 1. They move at an even pace.
pub fn Journey.door_gap(self, time: Int) -> F64 {
  stage = @doors_at(time) else return 0.0
  elapsed = time - @flights[@flight_at(time) - 1].arrives
  match stage {
    :opening => F64(elapsed) / F64(@doors.duration(stage))
    :dwell => 1.0
    :closing => F64(@doors.cycle() - elapsed) / F64(@doors.duration(stage))
  }
}

// A floor that's passed, the last moment to call the car there, and the flight that it would take.
pub data LastMoment { key floor: Size, time: Int, flight: Flight }

fn Flight.last_moments(self) -> List<LastMoment> {
  @ride.floors_passed().map(floor => LastMoment {
    floor,
    time: @last_call(floor),
    flight: Flight(@ride.as_far_as(floor), @sets_off),
  })
}

pub fn Journey.last_moments(self) -> List<LastMoment> { @flights.flat_map(it => it.last_moments()) }

// An overshoot is in millimeters.
pub type Answer =
  | accepted(spare: Int)
  | too_late(by: Int, overshoot: Int)
  | already_a_stop
  | standing_there
  | not_on_the_way

// What a call at this time would be told.
pub fn Journey.answer(self, floor: Size, time: Size) -> Answer {
  require time < @duration()

  current = @flights[@flight_at(time)]
  if floor == current.ride.from and time <= current.sets_off { return :standing_there }
  if @flights.any(it => time < it.arrives and it.ride.to == floor) { return :already_a_stop }
  passing = @flights.first_where(it => time < it.arrives and it.ride.passes(floor))
    else return :not_on_the_way

  spare = passing.last_call(floor) - time
  if spare >= 0 { return :accepted(spare) }
  distance = passing.ride.building.distance(passing.ride.from, floor)
  :too_late(by: -spare, overshoot: passing.nearest_stop(time) - distance)
}

// The journey as a call leaves it.
pub fn Journey.after_call(take self, floor: Size, time: Size) -> Journey {
  require time < @duration()

  if @answer(floor, time) is not :accepted(_) { return self }
  index =
    @flights.find_where(it => it.ride.passes(floor)) else panic("an accepted floor is on the way")
  @split(index, floor)
}

// Breaks one flight in two at a floor, which delays all those after it.
fn Journey.split(take self, index: Size, floor: Size) -> Journey {
  require index < @flights.size, @flights[index].ride.passes(floor)

  whole = @flights[index]
  first = Flight(whole.ride.as_far_as(floor), whole.sets_off)
  second = Flight(whole.ride.onward_from(floor), first.arrives + @doors.cycle())
  flights = List.filled_by(@flights.size + 1, at => {
    if at < index { return @flights[at] }
    if at == index { return first }
    if at == index + 1 { second } else { @flights[at - 1].delayed(second.arrives - whole.arrives) }
  })

  Journey { ..self, flights }
}

// How much later a ride gets to its end if this is its only stop.
pub fn cost_of_stop(direct: Ride, doors: Doors, floor: Size) -> Int {
  require direct.passes(floor)

  Journey(direct, doors).split(0, floor).cost()
}
