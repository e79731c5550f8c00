// The calls that were made during a journey, and what came of them.
import ./figures
import ./journey { Answer, Journey }

part proofs/calls

// Any press is a Call. Whether it asks for a stop or cancels one depends on the journey that it
// finds.
pub data Call { floor: Size, time: Size }

// `before` is the journey as the call found it.
pub data Verdict { call: Call, answer: Answer, before: Journey }

pub data Outcome { journey: Journey, verdicts: List<Verdict> }

// The journey as the last of these calls left it.
spec fn left_by(planned: Journey, verdicts: [Verdict]) -> Journey {
  last = verdicts.last() else return planned
  last.before.after_call(last.call.floor, last.call.time)
}

spec fn Call.is_within(self, going: Journey) -> Bool {
  @floor < going.direct.building.floors.size and @time < going.duration()
}

spec fn was_canceled(floor: Size, verdicts: [Verdict], from: Int) -> Bool {
  any index, verdict in verdicts {
    index >= from and verdict.call.floor == floor and verdict.answer is :canceled(_)
  }
}

// Whether a call for this floor was accepted, and hasn't since been canceled.
spec fn is_still_called(floor: Size, verdicts: [Verdict]) -> Bool {
  any index, verdict in verdicts {
    verdict.call.floor == floor
      and verdict.answer is :accepted(_)
      and not was_canceled(floor, verdicts, index)
  }
}

spec fn are_in_order(calls: [Call]) -> Bool {
  every index, later in calls {
    every earlier in calls[..index] { earlier.time <= later.time }
  }
}

// The calls that are kept once one more is made, perhaps after winding back. `found` is the journey
// as that one finds it.
pub fn with_call(calls: [Call], call: Call, found: Journey) -> List<Call> {
  require call.time < found.duration()
  spec after = found.after_call(call.floor, call.time)
  spec keeps_stops = every floor: Size { after.stops_at(floor) == found.stops_at(floor) }

  // A call that neither adds nor cancels a stop erases no other.
  claim if keeps_stops { is_permutation(result, calls + [call]) }

  // It takes its place by its time. If it does add or cancel a stop, just the later ones go.
  spec later = if keeps_stops { calls.filter(it => it.time > call.time) } else { [] }
  claim result == calls.filter(it => it.time <= call.time) + [call] + later
  claim if are_in_order(calls) { are_in_order(result) }

  proof if are_in_order(calls) { inserted_in_order(calls, call) }
  so_far = calls.filter(it => it.time <= call.time) + [call]
  if found.answer(call.floor, call.time) is :accepted(_) | :canceled(_) { return so_far }
  so_far + calls.filter(it => it.time > call.time)
}

// Only the calls are kept, and not their answers. So if the design changes, they're judged afresh.
pub fn replay(planned: Journey, calls: [Call]) -> Outcome {
  // A call at a floor that's there gets an answer just if it comes before the journey's end,
  // however long the calls have made it.
  claim if are_in_order(calls) {
    result.verdicts.map(it => it.call) == calls.filter(it => it.is_within(result.journey))
  }

  // No answer is about a journey that's over.
  claim every verdict in result.verdicts { verdict.call.is_within(verdict.before) }

  // Each answer is from the journey that the calls before it left.
  claim every index, verdict in result.verdicts {
    verdict.before == left_by(planned, result.verdicts[..index])
      and verdict.answer == verdict.before.answer(verdict.call.floor, verdict.call.time)
  }

  claim result.journey == left_by(planned, result.verdicts)

  // The car stops wherever a call was accepted or it was going to, unless that has since been
  // canceled, and nowhere else.
  claim result.journey.direct == planned.direct and result.journey.doors == planned.doors
  claim every floor: Size {
    result.journey.stops_at(floor)
      == (is_still_called(floor, result.verdicts)
        or (planned.stops_at(floor) and not was_canceled(floor, result.verdicts, 0)))
  }

  var going = planned, verdicts = List<Verdict>()
  for index, call in calls {
    // The calls that have been answered so far are those within the journey as it now stands.
    invariant if are_in_order(calls) {
      verdicts.map(it => it.call) == calls[..index].filter(it => it.is_within(going))
    }

    if call.floor >= going.direct.building.floors.size or call.time >= going.duration() { continue }
    spec earlier = verdicts
    verdicts.push(Verdict { call, answer: going.answer(call.floor, call.time), before: going })
    proof one_more_verdict(earlier, verdicts, verdicts[earlier.size])
    proof one_more_link(planned, earlier, verdicts, verdicts[earlier.size])
    spec found = going
    going = going.after_call(call.floor, call.time)

    // A call may move the end either way, but never back past itself, or so past an earlier call.
    proof if are_in_order(calls) {
      filter_same(calls[..index], it => it.is_within(found), it => it.is_within(going))
    }
  }

  Outcome { journey: going, verdicts }
}

// The longest that the journey has been, before any of the calls or after them all.
pub fn Outcome.longest(self) -> Int {
  claim result >= @journey.duration()
  claim every verdict in @verdicts { result >= verdict.before.duration() }

  var longest = @journey.duration()
  for verdict in @verdicts { longest = max(longest, verdict.before.duration()) }
  longest
}

// An answer stays on show, so it goes into the past tense once the car has left that floor.
pub fn Verdict.explain(self, has_left: Bool) -> Text {
  name = @before.direct.building.floors[@call.floor].name
  verb = if has_left { "was" } else { "is" }
  match @answer {
    :accepted(spare) =>
      "Accepted. The call at {name} came with {figures.seconds(spare)} s to spare."
    :too_late(by, overshoot) => "Refused. The call at {name} was {figures.seconds(by)} s late, so the car would overshoot by {overshoot.with_commas()} mm."
    :canceled(saves) =>
      "Canceled. The car won't stop at {name}, which saves {figures.seconds(saves)} s."
    :too_late_to_cancel(by) => "Refused. It was {figures.seconds(by)} s too late to cancel {name}, since the car was committed to that stop."
    :already_a_stop => "The car is already stopping at {name}."
    :standing_there => "The car {verb} at {name}."
    :not_on_the_way => "Refused. Floor {name} isn't on the way."
  }
}
