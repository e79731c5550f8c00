// What a press at a floor is told, and what it does to the journey.
part of journey

// An overshoot is in millimeters.
pub table Answer                    | changes_stops: Bool | is_too_late: Bool | is_cancellation: Bool {
  accepted(spare: Int)              | true                | false             | false
  too_late(by: Int, overshoot: Int) | false               | true              | false
  canceled(saves: Int)              | true                | false             | true
  too_late_to_cancel(by: Int)       | false               | true              | true
  already_a_stop                    | false               | false             | false
  standing_there                    | false               | false             | false
  not_on_the_way                    | false               | false             | false
}

// Whether a floor is beyond where a flight sets off, and no further than the destination.
spec fn Journey.is_ahead(self, flight: Flight, floor: Size) -> Bool {
  flight.ride.from < floor <= @direct.to or @direct.to <= floor < flight.ride.from
}

// What a press at this time would be told.
pub fn Journey.answer(self, floor: Size, time: Size) -> Answer {
  require time < @duration()
  claim never panics
  claim terminates
  spec next = @flights[@flight_at(time)]
  spec is_ahead = @is_ahead(next, floor)
  claim (result == :standing_there) == (floor == next.ride.from and time <= next.sets_off)
  claim (result == :already_a_stop) == (floor == @direct.to)
  claim (result == :not_on_the_way) == (not is_ahead and result != :standing_there)

  // A stop on the way can be canceled until its floor's last moment, on the flight that would pass
  // it.
  claim (result is :canceled(_) | :too_late_to_cancel(_))
    == (is_ahead and @stops_at(floor) and floor != @direct.to)
  claim every index in 0..@flights.size - 1 {
    if is_ahead and @flights[index].ride.to == floor {
      late = time - @flights[index].sets_off - @through(index).ride.last_moment(floor)
      if late > 0 {
        result is :too_late_to_cancel(by) and by == late
      } else {
        result is :canceled(_)
      }
    }
  }

  // Any other floor is judged by its last moment, on the flight that passes it.
  claim if result is :accepted(_) | :too_late(_, _) {
    any flight in @flights { flight.ride.passes(floor) }
  }

  claim every flight in @flights {
    if is_ahead and flight.ride.passes(floor) {
      late = time - flight.sets_off - flight.ride.last_moment(floor)
      if late > 0 {
        result is :too_late(by, _) and by == late
      } else {
        result is :accepted(spare) and spare == -late
      }
    }
  }

  proof flights_cover_the_way(self, @flight_at(time), floor)
  proof times_are_bounded(self)
  proof passed_only_once(self, floor)
  proof stops_only_once(self)
  current = @flights[@flight_at(time)]
  if floor == current.ride.from and time <= current.sets_off { return :standing_there }
  if floor == @direct.to { return :already_a_stop }
  if @flights.find_where(it => time < it.arrives and it.ride.to == floor) is some(index) {
    through = @through(index)
    late = time - through.last_moment(floor)
    if late > 0 { return :too_late_to_cancel(by: late) }
    return :canceled(saves: @flights[index + 1].arrives - through.arrives)
  }

  passing = @flights.first_where(it => time < it.arrives and it.ride.passes(floor))
    else return :not_on_the_way

  spare = passing.last_moment(floor) - time
  if spare >= 0 { return :accepted(spare) }
  distance = passing.ride.building.distance(passing.ride.from, floor)
  :too_late(by: -spare, overshoot: passing.nearest_stop(time) - distance)
}

// A cancellation is too late only once the car has left the trip that would pass that floor.
pub proof fn cancels_while_it_can(going: Journey, index: Size, time: Size) {
  require index + 1 < going.flights.size, time < going.flights[index].arrives

  spec (stopping, passing) = (going.flights[index], going.through(index))
  claim (going.answer(stopping.ride.to, time) is :canceled(_))
    == late_stop.move_alike(passing.ride.trip, stopping.ride.trip, time - stopping.sets_off)

  floor = stopping.ride.to
  (last, elapsed) = (passing.ride.last_moment(floor), time - stopping.sets_off)
  ride.one_ride_per_pair(stopping.ride, passing.ride.as_far_as(floor))
  stops_only_once(going)
  if elapsed <= last {
    late_stop.alike_earlier(passing.ride.trip, stopping.ride.trip, last, elapsed)
  } else {
    late_stop.parted_after_last_moment(passing.ride.trip, passing.ride.distance_to(floor), elapsed)
  }
}

// Whether two journeys are one and the same motion until this time. They've begun the same flights,
// and each is either unchanged or alike so far.
spec fn move_alike(a: Journey, b: Journey, until: Int) -> Bool {
  every index in 0..max(a.flights.size, b.flights.size) {
    if a.has_begun(index, until) or b.has_begun(index, until) {
      a.has_begun(index, until)
        and b.has_begun(index, until)
        and a.flights[index].is_like(b.flights[index], until)
    }
  }
}

spec fn Journey.has_begun(self, index: Int, time: Int) -> Bool {
  0 <= index < @flights.size and @flights[index].sets_off <= time
}

// The journey as a press leaves it.
pub fn Journey.after_press(self, floor: Size, time: Size) -> Journey {
  require time < @duration()
  claim never panics
  claim terminates
  spec is_accepted = @answer(floor, time) is :accepted(_)
  spec is_canceled = @answer(floor, time) is :canceled(_)
  claim result.direct == @direct and result.doors == @doors
  claim if not is_accepted and not is_canceled { result == self }

  // An accepted call adds its stop, and a cancellation drops its own. No other stop comes or goes.
  claim result.stops_at(floor) == (is_accepted or (@stops_at(floor) and not is_canceled))
  claim every other: Size { other == floor or result.stops_at(other) == @stops_at(other) }
  claim result.stops_at(@direct.to)

  // The saving is the journey's time before the press, less its time after.
  claim if @answer(floor, time) is :canceled(saves) { saves == @duration() - result.duration() }

  // No press changes what the car or its doors have already done.
  claim time < result.duration() and move_alike(self, result, time)
  claim every earlier in 0..=time { result.doors_at(earlier) == @doors_at(earlier) }

  match @answer(floor, time) {
    :accepted(_) => {
      index = @flights.find_where(it => it.ride.passes(floor))
        else panic("an accepted floor is on the way")
      after = @split(index, floor)
      proof split_adds_one_stop(self, after, index, floor)
      proof split_keeps_the_past(self, after, index, floor, time)
      after
    }
    :canceled(_) => {
      index =
        @flights.find_where(it => it.ride.to == floor) else panic("a canceled floor is a stop")
      after = @join(index)
      proof split_adds_one_stop(after, self, index, floor)
      proof passed_only_once(after, floor)
      proof split_keeps_the_past(after, self, index, floor, time)
      proof alike_both_ways(after, self, time)
      after
    }
    else => self
  }
}
