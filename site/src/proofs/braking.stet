part of braking

// A stop from any speed goes as far as cruising would in `travel / (3 × gain)`.
spec fn travel(build: Int, hold: Int, ease: Int) -> Int {
  (2 * build + ease) * (build + 2 * hold + ease) + hold * (2 * build + ease + 3 * hold)
}

// Take a millisecond off each of the planned ramps. That stop is harsher than the curve, so it's
// shorter than any rival, and it's not much shorter than the planned one.
proof fn rival_lags_too(curve: Curve, stop: Pulse, speed: Int, rival: Rival) {
  spec (ticks, gain) = (rival.ticks_per_ms, rival.gain())
  spec length = travel(rival.build, rival.hold, rival.ease)

  require curves.is_drawn_stop(curve, stop, speed), rival.is_under(curve, speed * ticks * ticks)

  claim (stop.reversed().travel() - 6 * stop.gain()) * ticks * gain <= length * stop.gain()

  (build, hold, ease, less) = (stop.build - 1, stop.hold, stop.ease - 1, stop.gain() - 2)
  prove gain == rival.build + 2 * rival.hold + rival.ease
  lag = stop.reversed().travel() - 6 * stop.gain()
  if less > 0 {
    shorter_ramps_are_too_steep(curve, stop, speed)
    steeper(curve.build.units, build * less, speed, ticks * ticks, rival.build * gain)
    steeper(curve.ease.units, ease * less, speed, ticks * ticks, rival.ease * gain)
    if hold > 0 {
      steeper(curves.plateau(curve), less, speed, ticks * ticks, ticks * gain)
    } else if gain < less * ticks {
      products_grow(gain + 1, gain + 1, less * ticks, less * ticks)
    }

    // A rival's peak is no higher than the harsh stop's.
    prove less * ticks <= gain
    harsher_is_shorter(
      build * ticks,
      hold * ticks,
      ease * ticks,
      rival.build,
      rival.hold,
      rival.ease,
    )
    harsh = travel(build, hold, ease)
    prove travel(build * ticks, hold * ticks, ease * ticks) == harsh * ticks * ticks
    cancel(harsh * ticks * gain, length * less, ticks)
    prove lag * less <= harsh * stop.gain() by { rounding_costs_little(build, hold, ease) }
    mul_monotonic(lag * less, harsh * stop.gain(), ticks * gain)
    mul_monotonic(harsh * ticks * gain, length * less, stop.gain())
  }
}

proof fn steeper(slope: Int, harsh: Int, speed: Int, scale: Int, rival: Int) {
  require slope > 0, scale >= 0, slope * harsh <= speed, speed * scale <= slope * rival
  claim harsh * scale <= rival
}

proof fn shorter_ramps_are_too_steep(curve: Curve, stop: Pulse, speed: Int) {
  spec (build, ease, less) = (curve.build.units, curve.ease.units, stop.gain() - 2)

  require curves.is_drawn_stop(curve, stop, speed)

  claim (stop.build - 1) * build * less <= speed and (stop.ease - 1) * ease * less <= speed

  level = max((stop.build - 1) * build, (stop.ease - 1) * ease)
  prove curves.brakes_harder(curve, speed, level)
  if stop.hold > 0 {
    mul_monotonic(level, curves.plateau(curve), less)
  } else {
    cancel(level * less, speed, build * ease)
  }

  prove level * less <= speed
}

proof fn rounding_costs_little(build: Int, hold: Int, ease: Int) {
  spec gain = build + 2 * hold + ease

  require build >= 0, hold >= 0, ease >= 0

  claim (travel(build + 1, hold, ease + 1) - 6 * (gain + 2)) * gain
    <= travel(build, hold, ease) * (gain + 2)
}

// From one speed, a stop that's at least as high and as steep is no longer. A stop's peak is
// `speed / gain`, and a ramp's slope is `speed / (gain × time)`.
proof fn harsher_is_shorter(
  build: Int,
  hold: Int,
  ease: Int,
  soft_build: Int,
  soft_hold: Int,
  soft_ease: Int,
) {
  spec (gain, soft) = (build + 2 * hold + ease, soft_build + 2 * soft_hold + soft_ease)

  require build >= 0, hold >= 0, ease >= 0, soft_build >= 0, soft_hold >= 0, soft_ease >= 0
  require 0 < gain <= soft, build * gain <= soft_build * soft, ease * gain <= soft_ease * soft

  claim travel(build, hold, ease) * soft <= travel(soft_build, soft_hold, soft_ease) * gain

  (x, y, soft_x, soft_y) = (build * gain, ease * gain, soft_build * soft, soft_ease * soft)
  (length, soft_length) = (travel(build, hold, ease), travel(soft_build, soft_hold, soft_ease))
  gentler_is_longer(soft, x, y, soft_x, soft_y)
  lower_is_longer(gain, soft, x, y)
  squares_cancel(length, soft_length, gain, soft, by_slopes(gain, x, y), by_slopes(soft, x, y))
}

proof fn squares_cancel(length: Int, soft_length: Int, gain: Int, soft: Int, low: Int, high: Int) {
  require gain > 0, soft > 0, low == 4 * length * gain * gain, high <= 4 * soft_length * soft * soft
  require low * soft * soft * soft <= high * gain * gain * gain
  claim length * soft <= soft_length * gain
}

// This is `4 × travel × gain²`, where x and y are each ramp's time, multiplied by the gain.
spec fn by_slopes(gain: Int, x: Int, y: Int) -> Int {
  6 * x * gain * gain + 3 * gain * gain * gain * gain + y * y - x * x
}

proof fn gentler_is_longer(gain: Int, x: Int, y: Int, soft_x: Int, soft_y: Int) {
  require 0 <= x <= soft_x <= gain * gain, 0 <= y <= soft_y
  claim by_slopes(gain, x, y) <= by_slopes(gain, soft_x, soft_y)
}

proof fn lower_is_longer(gain: Int, soft: Int, x: Int, y: Int) {
  require 0 < gain <= soft, x >= 0, y >= 0, x + y <= gain * gain
  claim by_slopes(gain, x, y) * soft * soft * soft <= by_slopes(soft, x, y) * gain * gain * gain

  (both, spread) = (gain * soft, soft * soft + gain * soft + gain * gain)
  slack = 3 * both * both * both - 6 * x * both * both - (y * y - x * x) * spread
  if y <= x {
    mul_nonnegative(soft - gain, soft - gain)
    products_grow(y, y, x, x)
    products_grow(y, y, both - x, both - x)
  } else {
    mul_monotonic((x + y) * spread, 3 * both * both, y - x)
    mul_monotonic(x + y, both, both * both)
  }

  mul_nonnegative(soft - gain, slack)
}

proof fn scale_by_speed(
  speed: Int,
  lag: Int,
  ticks: Int,
  gain: Int,
  rival_lag: Int,
  scale: Int,
  length: Int,
  rival_length: Int,
) {
  require speed >= 0, lag * ticks * gain <= rival_lag * scale
  require length == speed * lag, rival_length == speed * ticks * ticks * rival_lag
  claim length * ticks * ticks * ticks * gain <= rival_length * scale
}
