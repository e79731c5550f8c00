import ./doors
import ./ride { Ride }
import ./samples { even, house }

// The journey takes 13 s, and 23.5 s if it's stopped at 3.
test "a call is answered until the last millisecond before the journey ends" {
  planned = Journey(Ride(even, house(), 0, 5), doors.usual)
  late = [Call { floor: 1, time: 12_999 }, Call { floor: 1, time: 13_000 }]
  expect replay(planned, late).verdicts.map(it => it.call.time) == [12_999]

  made = [
    Call { floor: 4, time: 5000 },
    Call { floor: 1, time: 23_499 },
    Call { floor: 5, time: 23_500 },
  ]
  expect replay(planned, made).verdicts.map(it => it.call.time) == [5000, 23_499]
}

test "a cancellation brings the end forward, and a call after that isn't answered" {
  planned = Journey(Ride(even, house(), 0, 5), doors.usual)
  made = [
    Call { floor: 4, time: 1000 },
    Call { floor: 4, time: 2000 },
    Call { floor: 1, time: 13_000 },
  ]
  outcome = replay(planned, made)
  expect outcome.verdicts.map(it => it.answer) == [:accepted(spare: 4000), :canceled(saves: 10_500)]
  expect outcome.journey == planned
}

test "a floor can be called and canceled any number of times" {
  planned = Journey(Ride(even, house(), 0, 5), doors.usual)
  outcome = replay(planned, List.filled_by(501, time => Call { floor: 4, time }))
  expect outcome.verdicts.count(it => it.answer == :canceled(saves: 10_500)) == 250
  expect outcome.journey == planned.after_call(4, 0)
}
