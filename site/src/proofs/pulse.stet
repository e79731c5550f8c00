part of pulse

// Ramps that weren't rounded would give `time² × build × (build + ease) / ease`.
proof fn ramps_alone_is_near(curve: Curve, time: Milliseconds) {
  spec (build, ease) = (curve.build.units, curve.ease.units)
  claim time * time * build * (build + ease) <= ramps_alone(curve, time) * ease
  claim ramps_alone(curve, time) * ease <= time * (time + 1) * build * (build + ease)
}

proof fn climbing_gives(shape: Shape, time: Milliseconds) {
  claim curves.can_climb(shape, time)
    == (time * shape.starting.build.units <= plateau_of(shape.starting)
      and ramps_alone(shape.starting, time) <= full_speed(shape))
}

proof fn apex_is_near(curve: Curve, limit: TopSpeed, to_apex: Int, too_long: Ramp) {
  spec (build, ease) = (curve.build.units, curve.ease.units)

  require limit >= 20_000_000, to_apex == (limit * ease / (build * (build + ease))).isqrt()
  require ramps_alone(curve, too_long) > limit

  claim 2 <= to_apex <= too_long
  claim ramps_alone(curve, to_apex - 1) <= limit < ramps_alone(curve, to_apex + 1)

  steepness = build * (build + ease)
  square = limit * ease / steepness
  prove square * steepness <= limit * ease < (square + 1) * steepness
  mul_monotonic(to_apex * to_apex, square, steepness)
  mul_monotonic(square + 1, (to_apex + 1) * (to_apex + 1), steepness)
  ramps_alone_is_near(curve, too_long)
  prove to_apex * to_apex < too_long * (too_long + 1)
  ramps_alone_is_near(curve, to_apex - 1)
  ramps_alone_is_near(curve, to_apex + 1)
}

spec fn is_apex(curve: Curve, speed: Int, level: Int) -> Bool {
  (build, ease) = (curve.build.units, curve.ease.units)
  (level - 1) * (level - 1) * (build + ease)
    < speed * build * ease
    <= level * level * (build + ease)
}

proof fn stop_is_drawn(curve: Curve, speed: TopSpeed, apex: Int, stop: Pulse) {
  spec peak = min(plateau_of(curve), apex)

  require apex > 0, is_apex(curve, speed, apex)
  require stop.build == peak.ceil_div(curve.build.units),
    stop.ease == peak.ceil_div(curve.ease.units)
  require stop.hold == max(0, (speed.ceil_div(peak) - stop.build - stop.ease).ceil_div(2))

  claim curves.is_drawn_stop(curve, stop, speed)

  ramp_is_drawn(curve, speed, apex, curve.build.units, stop.build)
  ramp_is_drawn(curve, speed, apex, curve.ease.units, stop.ease)
  mul_monotonic(speed.ceil_div(peak), stop.gain(), peak)
  if apex < plateau_of(curve) {
    curves.ramps_take_off(curve, stop, speed, apex)
    prove stop.hold == 0
  } else if stop.hold > 0 {
    mul_monotonic(stop.gain() - 2, speed.ceil_div(peak) - 1, peak)
  }
}

proof fn ramp_is_drawn(curve: Curve, speed: Int, apex: Int, jerk: Int, time: Int) {
  require apex > 0, is_apex(curve, speed, apex), jerk > 0, time >= 1
  require (time - 1) * jerk < min(plateau_of(curve), apex) <= time * jerk
  claim curves.is_drawn_ramp(curve, speed, jerk, time)

  (low, high) = ((time - 1) * jerk, time * jerk)
  arithmetic.products_grow(low, low, apex - 1, apex - 1)
  if apex <= high { arithmetic.products_grow(apex, apex, high, high) }
}
