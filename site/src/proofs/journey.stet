part of journey

// A car is parked from its trip's time on, and by then it's past braking.
proof fn parked_from_duration(going: Ride, time: Int) {
  claim physics.has_arrived(going.trip.profile, going.trip.cruise, time)
    == (time >= going.trip.duration())
  claim if physics.cruised_by(going.trip.profile, time) <= going.trip.cruise {
    time < going.trip.duration()
  }
}

proof fn parked_from_arrival(going: Journey, time: Int) {
  claim every flight in going.flights {
    physics.has_arrived(flight.ride.trip.profile, flight.ride.trip.cruise, time - flight.sets_off)
      == (time >= flight.arrives)
  } by {
    parked_from_duration(flight.ride, time - flight.sets_off)
  }
}

// Each flight gains at least a floor, and takes no longer than the longest trip and stop.
proof fn progress_by(going: Journey, index: Size) {
  require index < going.flights.size
  claim index < (going.flights[index].ride.to - going.direct.from).abs()
  claim going.flights[index].arrives <= (index + 1) * (trip.max_duration + 180_000)

  if index > 0 { progress_by(going, index - 1) }
}

proof fn times_are_bounded(going: Journey) {
  claim going.flights.size < 40
  claim every flight in going.flights {
    0 <= flight.sets_off and flight.arrives <= 40 * trip.max_duration
  }

  progress_by(going, going.flights.size - 1)
}

// The flights from any one on leave no gap before the destination.
proof fn flights_cover_the_way(going: Journey, index: Size, floor: Size) {
  require index < going.flights.size
  claim going.is_ahead(going.flights[index], floor) == any at in index..going.flights.size {
    going.flights[at].ride.to == floor or going.flights[at].ride.passes(floor)
  }

  decreases going.flights.size - index

  if index + 1 < going.flights.size { flights_cover_the_way(going, index + 1, floor) }
}

// Nor do they overlap.
proof fn passed_only_once(going: Journey, floor: Size) {
  claim every index, flight in going.flights {
    every at, other in going.flights {
      if flight.ride.passes(floor) {
        other.ride.to != floor and (at == index or not other.ride.passes(floor))
      }
    }
  }
}

proof fn stops_only_once(going: Journey) {
  claim every index, flight in going.flights {
    every at, other in going.flights { at == index or flight.ride.to != other.ride.to }
  }

  claim every index, flight in going.flights {
    (flight.ride.to == going.direct.to) == (index == going.flights.size - 1)
  }
}

// If each flight follows the one before, it's after all those before.
proof fn followers_are_in_order(flights: [Flight], direct: Ride, doors: Doors, count: Size) {
  require count <= flights.size
  require every at in 0..flights.size { is_along(flights[at].ride, direct) }
  require every at in 1..flights.size { flights[at].follows(flights[at - 1], doors) }
  claim every later in 0..count {
    every earlier in 0..later { flights[later].is_after(flights[earlier]) }
  }

  if count > 0 { followers_are_in_order(flights, direct, doors, count - 1) }
}

proof fn alike_both_ways(a: Journey, b: Journey, until: Int) {
  require move_alike(a, b, until)
  claim move_alike(b, a, until)
}

// What `split` makes of a journey.
spec fn is_split(before: Journey, after: Journey, index: Size, floor: Size) -> Bool {
  index < before.flights.size
    and before.flights[index].ride.passes(floor)
    and after.direct == before.direct
    and after.doors == before.doors
    and after.flights.size == before.flights.size + 1
    and (every at in 0..index { after.flights[at] == before.flights[at] })
    and after.flights[index].sets_off == before.flights[index].sets_off
    and after.flights[index].ride == before.flights[index].ride.as_far_as(floor)
    and after.flights[index + 1].ride == before.flights[index].ride.onward_from(floor)
    and (every at in index + 2..after.flights.size {
      after.flights[at].ride == before.flights[at - 1].ride
    })
}

proof fn split_adds_one_stop(before: Journey, after: Journey, index: Size, floor: Size) {
  require is_split(before, after, index, floor)
  claim every other: Size {
    after.stops_at(other) == (before.stops_at(other) or other == floor)
  }
}

// Until its floor's last moment, neither the whole flight nor its first part has begun to brake.
proof fn split_keeps_the_past(
  before: Journey,
  after: Journey,
  index: Size,
  floor: Size,
  time: Size,
) {
  require is_split(before, after, index, floor)
  require time <= before.flights[index].sets_off + before.flights[index].ride.last_moment(floor)
  claim time < before.duration() and time < after.duration()
  claim move_alike(before, after, time)
  claim every earlier in 0..=time { after.doors_at(earlier) == before.doors_at(earlier) }

  (whole, first) = (before.flights[index], after.flights[index])
  late_stop.alike_earlier(
    whole.ride.trip,
    first.ride.trip,
    whole.ride.last_moment(floor),
    time - whole.sets_off,
  )
  parked_from_duration(whole.ride, time - whole.sets_off)
  parked_from_duration(first.ride, time - whole.sets_off)
  prove time < whole.arrives and time < first.arrives
  prove every earlier in 0..=time { after.doors_at(earlier) == before.doors_at(earlier) } by {
    doors_follow_past_flights(before, after, index, earlier)
  }
}

proof fn doors_follow_past_flights(a: Journey, b: Journey, index: Size, time: Int) {
  require index < a.flights.size, index < b.flights.size, a.doors == b.doors
  require every at in 0..index { a.flights[at].arrives == b.flights[at].arrives }
  require time < a.flights[index].arrives, time < b.flights[index].arrives
  claim a.doors_at(time) == b.doors_at(time)

  prove time < a.duration() and time < b.duration()
  prove a.flight_at(time) <= index and b.flight_at(time) <= index
  prove a.flight_at(time) == b.flight_at(time)
}
