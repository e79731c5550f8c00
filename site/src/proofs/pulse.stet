part of pulse

// Ramps that weren't rounded would give `time² × build × (build + ease) / ease`.
proof fn ramps_alone_is_near(curve: Curve, time: Milliseconds) {
  spec (build, ease) = (curve.build.units, curve.ease.units)
  claim time * time * build * (build + ease) <= ramps_alone(curve, time) * ease
  claim ramps_alone(curve, time) * ease <= time * (time + 1) * build * (build + ease)

  peak = time * build
  mul_monotonic(peak, peak.ceil_div(ease) * ease, peak)
  mul_monotonic(peak.ceil_div(ease) * ease, peak + build + ease, peak)
}

proof fn apex_is_near(curve: Curve, limit: TopSpeed, to_apex: Int, too_long: Ramp) {
  spec (build, ease) = (curve.build.units, curve.ease.units)

  require limit >= 20_000_000, to_apex == (limit * ease / (build * (build + ease))).isqrt()
  require ramps_alone(curve, too_long) > limit

  claim 2 <= to_apex <= too_long
  claim ramps_alone(curve, to_apex - 1) <= limit < ramps_alone(curve, to_apex + 1)

  steepness = build * (build + ease)
  square = limit * ease / steepness
  prove square * steepness <= limit * ease < (square + 1) * steepness
  mul_monotonic(to_apex * to_apex, square, steepness)
  mul_monotonic(square + 1, (to_apex + 1) * (to_apex + 1), steepness)
  prove steepness <= 101_000 * ease
  prove square >= 4
  ramps_alone_is_near(curve, too_long)
  prove to_apex * to_apex < too_long * (too_long + 1)
  prove 2 <= to_apex <= too_long
  ramps_alone_is_near(curve, to_apex - 1)
  ramps_alone_is_near(curve, to_apex + 1)
  mul_monotonic(to_apex * (to_apex - 1), to_apex * to_apex, steepness)
}

proof fn longer_ramps_give_more(curve: Curve, shorter: Ramp, longer: Ramp) {
  require shorter <= longer
  claim ramps_alone(curve, shorter) <= ramps_alone(curve, longer)

  (low, high, ease) = (shorter * curve.build.units, longer * curve.build.units, curve.ease.units)
  mul_monotonic(shorter, longer, curve.build.units)
  prove low.ceil_div(ease) <= high.ceil_div(ease)
  mul_monotonic(low, high, shorter + low.ceil_div(ease))
  mul_monotonic(shorter + low.ceil_div(ease), longer + high.ceil_div(ease), high)
}
