import ./doors { usual }
import ./motion
import ./samples { even, house }
import ./shape { Shape }

// It takes 13 s. The trip to 4 takes 8 s, and so does the one on from there.
fn upward(times: Doors) -> Journey { Journey(Ride(even, house(), 0, 5), times) }

test "a call is accepted at its last moment, and refused a millisecond later" {
  direct = upward(usual)
  expect direct.answer(4, 5001) == :too_late(by: 1, overshoot: 2)
  expect direct.after_press(4, 5001) == direct and direct.duration() == 13_000
  expect direct.answer(4, 5000) == :accepted(spare: 0)

  stopping = direct.after_press(4, 5000)
  expect stopping.stops() == [Stop { floor: 4, arrives: 8000, leaves: 15_500 }]
  expect (stopping.duration(), stopping.cost()) == (23_500, 10_500)
}

test "a second call adds a stop on either side of the first" {
  going = upward(usual).after_press(3, 900)
  expect [0, 5, 99].map(floor => going.answer(Size(floor), 950))
    == [:not_on_the_way, :already_a_stop, :not_on_the_way]
  expect going.after_press(4, 950).after_press(2, 1000).stops().map(it => it.floor) == [2, 3, 4]
}

test "a stop is canceled at its last moment, and kept a millisecond later" {
  stopping = upward(usual).after_press(4, 1000)
  expect stopping.answer(4, 5001) == :too_late_to_cancel(by: 1)
  expect stopping.after_press(4, 5001) == stopping
  expect stopping.answer(4, 5000) == :canceled(saves: 10_500)
  expect stopping.after_press(4, 5000) == upward(usual)
}

// The trip to 2 eases off after 1 s, and so never gets to the speed of a longer one. It takes 4 s,
// and the one on from there 12 s.
test "a near stop can't be canceled once the car has eased off for it, though it isn't yet braking" {
  stopping = upward(usual).after_press(2, 1)
  expect stopping.answer(2, 1000) == :canceled(saves: 10_500)
  expect stopping.answer(2, 1001) == :too_late_to_cancel(by: 1)
}

test "canceling any one stop leaves the journey that the others would have made" {
  gone: Size = each(1..5)
  var all = upward(usual), others = upward(usual)
  for floor in 1..5 {
    all = all.after_press(floor, 1)
    if floor != gone { others = others.after_press(floor, 1) }
  }

  expect all.after_press(gone, 2) == others and others.stops().size == 3
}

test "the car stands at a stop from the millisecond it arrives to the one it sets off" {
  going = upward(usual).after_press(4, 5000)
  expect [7999, 8000, 15_500, 15_501].map(time => going.answer(4, Size(time)))
    == [:too_late_to_cancel(by: 2999), :standing_there, :standing_there, :not_on_the_way]

  brisk = upward(Doors { opening: 0, dwell: 0, closing: 0 }).after_press(4, 5000)
  expect [7999, 8000, 8001].map(time => brisk.answer(4, Size(time)))
    == [:too_late_to_cancel(by: 2999), :standing_there, :not_on_the_way]
}

test "the doors open, dwell and close at a stop, and not at either end" {
  going = upward(usual).after_press(4, 5000)
  expect [0, 7999, 15_500, 23_500, 24_000].all(time => going.doors_at(time) is none)
  expect [8000, 9999].all(time => going.doors_at(time) == :opening)
  expect [10_000, 12_999].all(time => going.doors_at(time) == :dwell)
  expect [13_000, 15_499].all(time => going.doors_at(time) == :closing)
}

// The model keeps only the floors where the car stands, both ends too, and plans all else afresh.
data Model { shape: Shape, times: Doors, floors: List<Size> }

fn Model.ride(self, index: Size) -> Ride {
  Ride(@shape, house(), @floors[index], @floors[index + 1])
}

fn Model.stands(self) -> List<Stop> {
  var stands: List<Stop> = [Stop { floor: @floors[0], arrives: 0, leaves: 0 }]
  for index, floor in @floors[1..] {
    arrives = stands[index].leaves + @ride(index).trip.duration()
    leaves = arrives + (@times.opening.units + @times.dwell.units + @times.closing.units) * 10
    stands.push(Stop { floor, arrives, leaves })
  }

  stands
}

fn is_between(floor: Size, a: Size, b: Size) -> Bool { min(a, b) < floor < max(a, b) }

fn Model.press(edit self, floor: Size, time: Size) -> Answer {
  (stands, destination) = (@stands(), @floors[@floors.size - 1])
  stood = stands.last_where(it => it.arrives <= time) else panic("it stood at the start")
  if floor == stood.floor and time <= stood.leaves { return :standing_there }
  if floor == destination { return :already_a_stop }
  if not is_between(floor, stood.floor, destination) { return :not_on_the_way }
  if @floors.find(floor) is some(place) { return @cancel(place, time) }

  index = @floors.count(it => is_between(it, @floors[0], floor))
  going = @ride(index)
  late = time - stands[index].leaves - going.last_moment(floor)
  if late > 0 {
    reach = late_stop.nearest_stop(going.trip, time - stands[index].leaves)
    return :too_late(by: late, overshoot: reach - house().distance(going.from, floor))
  }

  @floors.insert(index + 1, floor)
  :accepted(spare: -late)
}

fn Model.duration(self) -> Int { @stands()[@floors.size - 1].arrives }

// A stop can be canceled for as long as it could be called, if it weren't one.
fn Model.last_to_cancel(self, place: Size) -> Int {
  passing = Ride(@shape, house(), @floors[place - 1], @floors[place + 1])
  @stands()[place - 1].leaves + passing.last_moment(@floors[place])
}

fn Model.cancel(edit self, place: Size, time: Size) -> Answer {
  late = time - @last_to_cancel(place)
  if late > 0 { return :too_late_to_cancel(by: late) }
  before = @duration()
  _ = @floors.remove(place)
  :canceled(saves: before - @duration())
}

// Every time at which some answer changes, and the milliseconds on each side of it.
fn Model.edges(self) -> List<Int> {
  stands = @stands()
  var times = stands.flat_map(it => [it.arrives, (it.arrives + it.leaves) / 2, it.leaves])
  for index in 0..stands.size - 1 {
    going = @ride(index)
    times.append(going.floors_passed().map(it => stands[index].leaves + going.last_moment(it)))
    if index > 0 { times.push(@last_to_cancel(index)) }
  }

  times.flat_map(time => [time - 1, time, time + 1]).sorted()
}

// The car's height in meters, its speed and its acceleration.
fn car_at(going: Journey, time: Int) -> List<F64> {
  flight = going.flights[going.flight_at(time)]
  car = motion.of(flight.ride.trip).at(F64(time - flight.sets_off) / 1000.0)
  [flight.ride.height_after(car.distance * 1000.0) / 1000.0, car.speed, car.acceleration]
}

type HouseFloor = Int where 0 <= it < 6
type Skip = Int where 0 <= it <= 5
type Presses = List<(HouseFloor, Skip)> where it.size <= 16

test "any run of presses goes as the model says, and changes nothing that has happened" (
  shape: Shape,
  times: Doors,
  from: HouseFloor,
  to: HouseFloor,
  presses: Presses,
) {
  set_time_limit(120s)
  routes: List<(Size, Size)> = [(from, to), (0, 5), (5, 0)]
  for (start, end) in routes {
    if start != end {
      check_presses(Model { shape, times, floors: [start, end] }, presses)
    }
  }
}

test "so does any run of presses on a journey that stops everywhere" (
  shape: Shape,
  times: Doors,
  presses: Presses,
) {
  set_time_limit(120s)
  everywhere: List<(HouseFloor, Skip)> = [(1, 0), (2, 0), (3, 0), (4, 0)]
  check_presses(Model { shape, times, floors: [0, 5] }, everywhere + presses)
  check_presses(Model { shape, times, floors: [5, 0] }, everywhere + presses)
}

fn check_presses(take model: Model, presses: [(HouseFloor, Skip)]) {
  var going = Journey(model.ride(0), model.times), time: Size = 0
  for (floor, skip) in presses {
    edges = model.edges()
    time = edges.filter(it => time <= it < going.duration()).get(skip) else return
    answer = going.answer(floor, time)
    expect answer == model.press(floor, time)

    after = going.after_press(floor, time)
    stands = model.stands()
    expect after.stops() == stands[1..stands.size - 1]
    expect after.duration() == model.duration()
    expect (after.duration() < going.duration()) == (answer is :canceled(_))
    for earlier in edges.filter(it => it <= time) {
      (was, now) = (car_at(going, earlier), car_at(after, earlier))
      expect [0, 1, 2].all(part => was[part].is_near(now[part], 1e-9))
      expect after.doors_at(earlier) == going.doors_at(earlier)
    }

    for stop in after.stops() {
      for standing in [stop.arrives, stop.leaves] {
        car = car_at(after, standing)
        expect car == [F64(house().floors[stop.floor].height) / 1000.0, 0.0, 0.0]
      }
    }

    going = after
  }
}

// Rounding can make a longer trip the quicker one, but never by as much as a stop takes.
test "a stop costs time even with no door time, and the most lopsided curves" {
  set_time_limit(120s)
  instant = Doors { opening: 0, dwell: 0, closing: 0 }
  for shape in samples.extreme_shapes() {
    for to in 2..6 {
      direct = Ride(shape, house(), 0, to)
      expect direct.floors_passed().all(floor => cost_of_stop(direct, instant, floor) > 0)
    }
  }
}
