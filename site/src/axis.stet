// Places values in a drawing by percent, so that it can stretch to any size while its text doesn't.

// `from` is the value at the left or top edge, and `to` is the one at the opposite edge.
pub data Axis { from: F64, to: F64 }

pub fn Axis.percent(self, value: F64) -> F64 {
  (100.0 * (value - @from) / (@to - @from)).round_to(3) + 0.0
}

pub fn Axis.at(self, value: F64) -> Text { "{@percent(value)}%" }

// How much the value changes over a share of the drawing.
pub fn Axis.across(self, share: F64) -> F64 { share * (@to - @from) }

// Round numbers from zero to the far end, at most `most` steps apart.
pub fn Axis.ticks(self, most: Int) -> List<F64> {
  end = max(@from, @to)
  step = round_step(end / F64(most))
  count = (end / step + 1e-9).floor().to_int_clamped(0, most)
  List.filled_by(count + 1, index => (F64(index) * step).round_to(6))
}

// The least of 1, 2, 5, 10, 20 and so on, or of their tenths, that's at least this large.
fn round_step(least: F64) -> F64 {
  power = (10.0).pow(least.log10().floor())
  power * ([1.0, 2.0, 5.0].first_where(factor => factor * power >= least) else 10.0)
}

// An SVG path through the points, for a viewBox that's 100 by 100.
pub fn line(across: Axis, down: Axis, points: [(F64, F64)]) -> Text {
  "M" + points.map(((x, y)) => "{across.percent(x)},{down.percent(y)}").join(" ")
}

// One path that has several separate lines.
pub fn lines(across: Axis, down: Axis, pieces: [List<(F64, F64)>]) -> Text {
  pieces.map(points => line(across, down, points)).join(" ")
}

// Which of these places, given in order, can have a label that's `gap` from the others. The first
// and the last always do.
pub fn spaced_out(places: [F64], gap: F64) -> List<Bool> {
  last = places.last() else return []
  var has_room = List<Bool>(), previous = F64.infinity()
  for index, place in places {
    is_end = index == 0 or index == places.size - 1
    fits = is_end or min((place - previous).abs(), (place - last).abs()) >= gap
    if fits { previous = place }
    has_room.push(fits)
  }

  has_room
}

// Nudges rising percentages apart until they're `gap` from each other, and half that from the ends.
pub fn spread(places: [F64], gap: F64) -> List<F64> {
  inside = List.filled_by(places.size, index => {
    min(
      max(places[index], gap * (F64(index) + 0.5)),
      100.0 - gap * (F64(places.size - index) - 0.5),
    )
  })

  // Pushing only one way would move a whole crowd off center, so this averages the two.
  var raised = copy inside, lowered = copy inside
  for index in 1..places.size { raised[index] = max(raised[index], raised[index - 1] + gap) }
  for index in reverse 1..places.size {
    lowered[index - 1] = min(lowered[index - 1], lowered[index] - gap)
  }

  List.filled_by(places.size, index => (raised[index] + lowered[index]) / 2.0)
}

expect spread([0.0, 49.0, 51.0, 80.0], 10.0) == [5.0, 45.0, 55.0, 80.0]
expect spread([1.0, 2.0, 3.0, 4.0], 25.0) == [12.5, 37.5, 62.5, 87.5]
expect spaced_out([0.0, 4.0, 8.0, 17.0, 20.0], 5.0) == [true, false, true, false, true]
expect Axis { from: 2.0, to: -2.0 }.at(1.0) == "25%"
expect Axis { from: 0.0, to: 13.0 }.ticks(6) == [0.0, 5.0, 10.0]
expect Axis { from: 0.7, to: 0.0 }.ticks(4) == [0.0, 0.2, 0.4, 0.6]
