// The calls that were made during a ride, and what came of them.
import ./cutoff
import ./figures
import ./ride { Answer, Ride }

pub data Call { floor: Size, time: Size }

// `before` is the ride as the call found it.
pub data Verdict { call: Call, answer: Answer, before: Ride }

pub data Outcome { ride: Ride, verdicts: List<Verdict> }

// Only the calls are kept, and not their answers. So if the shape changes, they're judged afresh.
pub fn replay(planned: Ride, calls: [Call]) -> Outcome {
  var going = planned, verdicts = List<Verdict>()
  for call in calls {
    if call.floor >= going.building.floors.size { continue }
    before = copy going
    verdicts.push(Verdict { call, answer: going.call(call.floor, call.time), before })
  }

  Outcome { ride: going, verdicts }
}

pub fn Verdict.explain(self) -> Text {
  Call { floor, time } = @call
  name = @before.building.floors[floor].name
  match @answer {
    :accepted => {
      spare = figures.seconds(@before.last_call(floor) - time)
      "Accepted. The call at {name} came with {spare} s to spare."
    }
    :too_late(by) => {
      distance = @before.building.distance(@before.from, floor)
      overshoot = (cutoff.nearest_stop(@before.trip, time) - distance).with_commas()
      "Refused. The call at {name} was {figures.seconds(by)} s late, so the car would overshoot by {overshoot} mm."
    }
    :not_on_the_way if floor == @before.to => "The car is already stopping at {name}."
    :not_on_the_way => "Refused. The car doesn't pass {name} on this trip."
  }
}
