import ./doors
import ./ride { Ride }
import ./samples { even, house }

// The journey takes 13 s, and 23.5 s if it's stopped at 3.
test "a call is answered until the last millisecond before the journey ends" {
  planned = Journey(Ride(even, house(), 0, 5), doors.usual)
  late = [Call { floor: 1, time: 12_999 }, Call { floor: 1, time: 13_000 }]
  expect replay(planned, late).verdicts.map(it => it.call.time) == [12_999]

  made = [
    Call { floor: 4, time: 5000 },
    Call { floor: 1, time: 23_499 },
    Call { floor: 5, time: 23_500 },
  ]
  expect replay(planned, made).verdicts.map(it => it.call.time) == [5000, 23_499]
}
