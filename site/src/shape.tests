const example = Shape {
  limits: Limits { speed: 2.5, acceleration: 1.2, jerk: 1.6 },
  starting: Curve { build: 1, plateau: 1, ease: 0.5 },
  stopping: Curve { build: 1.5, plateau: 0.6, ease: 0.8 },
}

test "a curve that's drawn past the limits stops at them" {
  shape = example.with_curve(:stopping, Curve { build: 9, plateau: 3, ease: 0.3 })
  expect shape.stopping == Curve { build: 1.6, plateau: 1.2, ease: 0.3 }
  expect shape.starting == example.starting
}

test "lowering a limit lowers just the parts that were above it" {
  shape = example.with_limits(Limits { speed: 2.5, acceleration: 0.8, jerk: 0.9 })
  expect shape.starting == Curve { build: 0.9, plateau: 0.8, ease: 0.5 }
  expect shape.stopping == Curve { build: 0.9, plateau: 0.6, ease: 0.8 }
}

test "a saved shape that breaks its own limits can't be read" {
  text = json.encode(example)
  expect json.try_decode<Shape>(text) == example
  expect json.try_decode<Shape>(text.replace(`"jerk":1.60`, `"jerk":1.40`)) is none
}
