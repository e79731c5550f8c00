// A call is refused when the planned stop would overshoot. That would be unfair if a better stop
// were to be had, so this compares it with every stop that stays under the drawn curve.
import ./arithmetic { cancel, products_grow }
import ./curves
import ./physics { Car }
import ./profile { Profile }
import ./pulse { Pulse }
import ./shape { Curve, Shape }

part proofs/braking

// Any two ramps and a hold. They're timed in ticks, which can be as fine as you like, and speeds
// and lengths are in the units that ticks give.
pub spec data Rival { ticks_per_ms: Int, build: Int, hold: Int, ease: Int }

// The speed that it takes off for each unit of its peak. So its peak is `speed / gain()`.
pub spec fn Rival.gain(self) -> Int {
  physics.at_rest(0).after_ramp(@build, 1).after_ramp(@hold, 1).after_ramp(@ease, 0).speed
}

pub spec fn Rival.is_under(self, curve: Curve, speed: Int) -> Bool {
  @ticks_per_ms >= 1
    and @build >= 1
    and @hold >= 0
    and @ease >= 1
    and speed <= curves.plateau(curve) * @ticks_per_ms * @gain()
    and speed <= curve.build.units * @build * @gain()
    and speed <= curve.ease.units * @ease * @gain()
}

// How far it takes to stop, multiplied by the gain.
pub spec fn Rival.length(self, speed: Int) -> Int {
  moving = Car { distance: 0, speed: speed * @gain(), acceleration: 0 }
  moving.after_ramp(@build, -speed).after_ramp(@hold, -speed).after_ramp(@ease, 0).distance
}

// No rival stops the car sooner by more than it cruises in 2 ms.
pub proof fn no_stop_is_much_shorter(shape: Shape, fitted: Profile, rival: Rival) {
  spec ticks = rival.ticks_per_ms
  spec speed = fitted.speed * ticks * ticks

  require curves.are_followed(shape, fitted), rival.is_under(shape.stopping, speed)

  spec started = physics.after_start(fitted)
  spec planned = physics.after_trip(fitted, 0).distance - started.distance
  spec allowance = started.after_ramp(2, 0).distance - started.distance
  claim (planned - allowance) * ticks * ticks * ticks * rival.gain()
    <= rival.length(speed) * fitted.scale()

  (stop, scale) = (fitted.stop, fitted.scale())
  lag = stop.reversed().travel() - 6 * scale
  prove planned - allowance == fitted.speed * lag
  rival_lags_too(shape.stopping, stop, fitted.speed, rival)
  scale_by_speed(
    fitted.speed,
    lag,
    ticks,
    rival.gain(),
    travel(rival.build, rival.hold, rival.ease),
    scale,
    planned - allowance,
    rival.length(speed),
  )
}
