// The presses of floors' buttons during a journey, and what came of them.
import ./journey { Answer, Journey }

part proofs/presses

// Whether a press is a call or a cancellation depends on the journey that it finds.
pub data Press { floor: Size, time: Size }

// `before` is the journey as the press found it.
pub data Verdict { press: Press, answer: Answer, before: Journey }

pub data Outcome { journey: Journey, verdicts: List<Verdict> }

// The journey as the last of these presses left it.
spec fn left_by(initial: Journey, verdicts: [Verdict]) -> Journey {
  last = verdicts.last() else return initial
  last.before.after_press(last.press.floor, last.press.time)
}

spec fn Press.is_within(self, going: Journey) -> Bool {
  @floor < going.direct.building.floors.size and @time < going.duration()
}

spec fn was_canceled(floor: Size, verdicts: [Verdict], from: Int) -> Bool {
  any index, verdict in verdicts {
    index >= from and verdict.press.floor == floor and verdict.answer is :canceled(_)
  }
}

// Whether a call for this floor was accepted, and hasn't since been canceled.
spec fn is_still_called(floor: Size, verdicts: [Verdict]) -> Bool {
  any index, verdict in verdicts {
    verdict.press.floor == floor
      and verdict.answer is :accepted(_)
      and not was_canceled(floor, verdicts, index)
  }
}

spec fn are_in_order(presses: [Press]) -> Bool {
  every index, later in presses {
    every earlier in presses[..index] { earlier.time <= later.time }
  }
}

// The presses that are kept once one more is made, perhaps after winding back. `found` is the
// journey as that one finds it.
pub fn with_press(presses: [Press], press: Press, found: Journey) -> List<Press> {
  require press.time < found.duration()
  spec after = found.after_press(press.floor, press.time)
  spec keeps_stops = every floor: Size { after.stops_at(floor) == found.stops_at(floor) }

  // A press that neither adds nor cancels a stop erases no other.
  claim if keeps_stops { is_permutation(result, presses + [press]) }

  // It takes its place by its time. If it does add or cancel a stop, just the later ones go.
  spec later = if keeps_stops { presses.filter(it => it.time > press.time) } else { [] }
  claim result == presses.filter(it => it.time <= press.time) + [press] + later
  claim if are_in_order(presses) { are_in_order(result) }

  proof if are_in_order(presses) { inserted_in_order(presses, press) }
  so_far = presses.filter(it => it.time <= press.time) + [press]
  if found.answer(press.floor, press.time).changes_stops { return so_far }
  so_far + presses.filter(it => it.time > press.time)
}

// Only the presses are kept, and not their answers. So if the design changes, they're judged
// afresh.
pub fn replay(initial: Journey, presses: [Press]) -> Outcome {
  // A press at a floor that's there gets an answer just if it comes before the journey's end,
  // however long the presses have made it.
  claim if are_in_order(presses) {
    result.verdicts.map(it => it.press) == presses.filter(it => it.is_within(result.journey))
  }

  // No answer is about a journey that's over.
  claim every verdict in result.verdicts { verdict.press.is_within(verdict.before) }

  // Each answer is from the journey that the presses before it left.
  claim every index, verdict in result.verdicts {
    verdict.before == left_by(initial, result.verdicts[..index])
      and verdict.answer == verdict.before.answer(verdict.press.floor, verdict.press.time)
  }

  claim result.journey == left_by(initial, result.verdicts)

  // The car stops wherever a call was accepted or it was going to, unless that has since been
  // canceled, and nowhere else.
  claim result.journey.direct == initial.direct and result.journey.doors == initial.doors
  claim every floor: Size {
    result.journey.stops_at(floor)
      == (is_still_called(floor, result.verdicts)
        or (initial.stops_at(floor) and not was_canceled(floor, result.verdicts, 0)))
  }

  var going = initial, verdicts = List<Verdict>()
  for index, press in presses {
    // The presses that have been answered so far are those within the journey as it now stands.
    invariant if are_in_order(presses) {
      verdicts.map(it => it.press) == presses[..index].filter(it => it.is_within(going))
    }

    if press.floor >= going.direct.building.floors.size or press.time >= going.duration() {
      continue
    }

    spec earlier = verdicts
    verdicts.push(Verdict { press, answer: going.answer(press.floor, press.time), before: going })
    proof one_more_verdict(earlier, verdicts, verdicts[earlier.size])
    proof one_more_link(initial, earlier, verdicts, verdicts[earlier.size])
    spec found = going
    going = going.after_press(press.floor, press.time)

    // A press may move the end either way, but never back past itself, or so past an earlier press.
    proof if are_in_order(presses) {
      filter_same(presses[..index], it => it.is_within(found), it => it.is_within(going))
    }
  }

  Outcome { journey: going, verdicts }
}

// The longest that the journey has been, before any of the presses or after them all.
pub fn Outcome.longest(self) -> Int {
  claim result >= @journey.duration()
  claim every verdict in @verdicts { result >= verdict.before.duration() }

  var longest = @journey.duration()
  for verdict in @verdicts { longest = max(longest, verdict.before.duration()) }
  longest
}
