// The calls that were made during a ride, and what came of them.
import ./cutoff
import ./figures
import ./physics
import ./ride { Answer, Ride }
import ./trip { Trip }

part proofs/calls

pub data Call { floor: Size, time: Size }

// `before` is the ride as the call found it.
pub data Verdict { call: Call, answer: Answer, before: Ride }

pub data Outcome { ride: Ride, verdicts: List<Verdict> }

spec fn Verdict.is_right(self) -> Bool {
  Call { floor, time } = @call
  if not @before.passes(floor) { return @answer == :not_on_the_way }
  late = time - @before.last_call(floor)
  if @answer is :too_late(by) { by == late > 0 } else { @answer == :accepted and late <= 0 }
}

spec fn destination(planned: Ride, verdicts: [Verdict]) -> Int {
  last = verdicts.last() else return planned.to
  if last.answer == :accepted { last.call.floor } else { last.before.to }
}

spec fn is_same_journey(a: Ride, b: Ride) -> Bool {
  a.building == b.building and a.from == b.from and a.trip.shape == b.trip.shape
}

spec fn Call.is_within(self, going: Ride) -> Bool {
  @floor < going.building.floors.size and @time < going.trip.duration()
}

spec fn are_in_order(calls: [Call]) -> Bool {
  every index, later in calls {
    every earlier in calls[..index] { earlier.time <= later.time }
  }
}

// Only the calls are kept, and not their answers. So if the shape changes, they're judged afresh.
pub fn replay(planned: Ride, calls: [Call]) -> Outcome {
  // A call at a floor that's there gets an answer just if it comes before the car's arrival,
  // wherever the calls have made it stop.
  claim if are_in_order(calls) {
    result.verdicts.map(it => it.call) == calls.filter(it => it.is_within(result.ride))
  }

  // No answer is about a car that's parked.
  claim every verdict in result.verdicts {
    not physics.has_arrived(
      verdict.before.trip.profile, verdict.before.trip.cruise, verdict.call.time,
    )
  }

  // Each answer is from the ride that the calls before it left.
  claim every index, verdict in result.verdicts {
    verdict.is_right()
      and is_same_journey(verdict.before, planned)
      and verdict.before.to == destination(planned, result.verdicts[..index])
  }

  claim is_same_journey(result.ride, planned)
    and result.ride.to == destination(planned, result.verdicts)

  var going = planned, verdicts = List<Verdict>()
  for index, call in calls {
    // The calls that have been answered so far are those within the ride as it now stands.
    invariant if are_in_order(calls) {
      verdicts.map(it => it.call) == calls[..index].filter(it => it.is_within(going))
    }

    if call.floor >= going.building.floors.size or call.time >= going.trip.duration() { continue }
    before = copy going
    spec found = before
    verdicts.push(Verdict { call, answer: going.call(call.floor, call.time), before })

    // An accepted call moves the arrival, but never back past itself, or so past an earlier call.
    proof parked_from_duration(found.trip, call.time)
    proof parked_from_duration(going.trip, call.time)
    proof if are_in_order(calls) {
      filter_same(calls[..index], it => it.is_within(found), it => it.is_within(going))
    }
  }

  Outcome { ride: going, verdicts }
}

pub fn Verdict.explain(self) -> Text {
  Call { floor, time } = @call
  name = @before.building.floors[floor].name
  match @answer {
    :accepted => {
      spare = figures.seconds(@before.last_call(floor) - time)
      "Accepted. The call at {name} came with {spare} s to spare."
    }
    :too_late(by) => {
      distance = @before.building.distance(@before.from, floor)
      overshoot = (cutoff.nearest_stop(@before.trip, time) - distance).with_commas()
      "Refused. The call at {name} was {figures.seconds(by)} s late, so the car would overshoot by {overshoot} mm."
    }
    :not_on_the_way if floor == @before.to => "The car is already stopping at {name}."
    :not_on_the_way => "Refused. The car doesn't pass {name} on this trip."
  }
}
