import ./doors
import ./ride { Ride }
import ./samples { even, house }

// The journey takes 13 s, and 23.5 s if it's stopped at 3.
test "a press is answered until the last millisecond before the journey ends" {
  nonstop = Journey(Ride(even, house(), 0, 5), doors.usual)
  late = [Press { floor: 1, time: 12_999 }, Press { floor: 1, time: 13_000 }]
  expect replay(nonstop, late).verdicts.map(it => it.press.time) == [12_999]

  made = [
    Press { floor: 4, time: 5000 },
    Press { floor: 1, time: 23_499 },
    Press { floor: 5, time: 23_500 },
  ]
  expect replay(nonstop, made).verdicts.map(it => it.press.time) == [5000, 23_499]
}

test "a cancellation brings the end forward, and a press after that isn't answered" {
  nonstop = Journey(Ride(even, house(), 0, 5), doors.usual)
  made = [
    Press { floor: 4, time: 1000 },
    Press { floor: 4, time: 2000 },
    Press { floor: 1, time: 13_000 },
  ]
  outcome = replay(nonstop, made)
  expect outcome.verdicts.map(it => it.answer) == [:accepted(spare: 4000), :canceled(saves: 10_500)]
  expect outcome.journey == nonstop
}

test "a floor can be called and canceled any number of times" {
  nonstop = Journey(Ride(even, house(), 0, 5), doors.usual)
  outcome = replay(nonstop, List.filled_by(501, time => Press { floor: 4, time }))
  expect outcome.verdicts.count(it => it.answer == :canceled(saves: 10_500)) == 250
  expect outcome.journey == nonstop.after_press(4, 0)
}
