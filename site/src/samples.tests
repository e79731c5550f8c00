// Shapes and a building whose trips are easy to work out by hand.
import ./building { Building, Floor }
import ./shape { Curve, Limits, Shape }

const limits = Limits { speed: 2, acceleration: 1.2, jerk: 2 }

// A start or a stop takes 3 s and 3 m, of which 1 s is on the plateau.
pub const even = Shape {
  limits,
  starting: Curve { build: 1, plateau: 1, ease: 1 },
  stopping: Curve { build: 1, plateau: 1, ease: 1 },
}

// No two ramps are alike, so mixing any of them up changes the answer.
pub const lopsided = Shape {
  limits,
  starting: Curve { build: 2, plateau: 1, ease: 1 },
  stopping: Curve { build: 0.5, plateau: 0.5, ease: 0.25 },
}

// The start never gets to its plateau, and one more millisecond of its steep ramp in would add an
// eighth to its speed.
pub const abrupt = Shape {
  limits: Limits { speed: 0.1, acceleration: 3, jerk: 10 },
  starting: Curve { build: 9.64, plateau: 0.19, ease: 0.1 },
  stopping: Curve { build: 7.81, plateau: 2.68, ease: 0.1 },
}

// The gentlest and the harshest curves, and the most lopsided ones.
pub fn extreme_shapes() -> List<Shape> {
  jerks: List<shape.Jerk> = [0.1, 10]
  var curves = List<Curve>()
  for build in jerks {
    for ease in jerks {
      curves.extend([Curve { build, plateau: 0.1, ease }, Curve { build, plateau: 3, ease }])
    }
  }

  speeds: List<shape.Speed> = [0.1, 20]
  speeds.flat_map(speed => {
    widest = Limits { speed, acceleration: 3, jerk: 10 }
    curves.flat_map(starting => curves.map(stopping => Shape {
      limits: widest,
      starting,
      stopping,
    }))
  })
}

// With the even shape, the trips up from G take 2, 4, 5, 8 and 13 s.
pub fn house() -> Building {
  heights: List<(Text, building.Height)> = [
    ("G", 0), ("M", 250), ("1", 2000), ("2", 3750), ("3", 10_000), ("4", 20_000),
  ]
  building.of(heights.map(((name, height)) => Floor { name, height })) catch _ {
    panic("the house is a building")
  }
}
