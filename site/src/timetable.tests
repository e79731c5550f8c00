import ./samples { even, house }

test "the trips from the lowest floor take what they should" {
  times = of(even, house())
  expect [0, 1, 2, 3, 4, 5, 6].map(floor => times.between(0, Size(floor))?.duration else 0)
    == [0, 2000, 4000, 5000, 8000, 13_000, 0]
}

test "every entry is that of the trip itself, in either direction" (shape: Shape) {
  times = of(shape, house())
  for from in 0..6 {
    for to in 0..6 {
      if from == to { continue }
      planned = trip.plan(shape, house().distance(from, to))
      expect times.between(from, to) == Entry { duration: planned.duration(), kind: planned.kind() }
    }
  }
}

test "the totals count each pair once" {
  // Trips of 3.75, 6.25 and 10 m take 5, 6.125 and 8 s.
  three_floors = house().without(5).without(2).without(1)
  expect of(even, three_floors).totals()
    == Totals { pairs: 3, trimmed: 1, average: 6375, longest: 8000 }
}
