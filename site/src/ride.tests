import ./calls { Call }
import ./motion
import ./samples { even, house }

test "a call is accepted at its last moment, and refused a millisecond later" {
  var ride = Ride(even, house(), 0, 5)
  expect ride.call(4, 5001) == :too_late(by: 1)
  expect (ride.to, ride.trip.duration()) == (5, 13_000)
  expect ride.call(4, 5000) == :accepted
  expect (ride.to, ride.trip.duration()) == (4, 8000)
}

test "a second call can stop the car sooner, but can't send it further" {
  var ride = Ride(even, house(), 0, 5)
  expect ride.call(3, 900) == :accepted
  expect [0, 3, 4, 99].all(floor => ride.call(Size(floor), 950) == :not_on_the_way)
  expect ride.call(2, 1000) == :accepted
  expect ride.trip.distance == 2000
}

test "going down, floors are met from the top, and measured from there" {
  ride = Ride(even, house(), 5, 1)
  expect ride.floors_passed() == [4, 3, 2]
  expect ride.floors_passed().map(floor => ride.last_call(floor)) == [5000, 8125, 9000]
  expect ride.height_after(500.0) == 19_500.0
  expect Ride(even, house(), 2, 1).floors_passed().is_empty()
}

type HouseFloor = Int where 0 <= it < 6
type Pause = Int where 0 <= it <= 3000

test "no run of calls makes the car jump" (
  shape: Shape,
  from: HouseFloor,
  to: HouseFloor,
  calls: List<(HouseFloor, Pause)>,
) {
  if from == to { return }
  var ride = Ride(shape, house(), from, to), time: Size = 0
  for (floor, pause) in calls {
    time += pause
    before = motion.of(ride.trip).at(F64(time) / 1000.0)
    _ = ride.call(floor, time)
    after = motion.of(ride.trip).at(F64(time) / 1000.0)
    expect before.distance.is_near(after.distance, 1e-9) and before.speed.is_near(after.speed, 1e-9)
    expect before.acceleration.is_near(after.acceleration, 1e-9)
  }
}

// The trip to 4 takes 13 s, and 8 s if it's stopped at 3.
test "a call is answered until the last millisecond before the car arrives" {
  planned = Ride(even, house(), 0, 5)
  late = [Call { floor: 1, time: 12_999 }, Call { floor: 1, time: 13_000 }]
  expect calls.replay(planned, late).verdicts.map(it => it.call.time) == [12_999]

  made = [
    Call { floor: 4, time: 5000 },
    Call { floor: 1, time: 7999 },
    Call { floor: 5, time: 8000 },
  ]
  expect calls.replay(planned, made).verdicts.map(it => it.call.time) == [5000, 7999]
}
