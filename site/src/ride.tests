import ./samples { even, house }

test "going down, floors are met from the top, and measured from there" {
  ride = Ride(even, house(), 5, 1)
  expect ride.floors_passed() == [4, 3, 2]
  expect ride.floors_passed().map(floor => ride.last_moment(floor)) == [5000, 8125, 9000]
  expect ride.height_after(500.0) == 19_500.0
  expect Ride(even, house(), 2, 1).floors_passed().is_empty()
}
