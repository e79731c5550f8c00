// What the trip's chart shows about last moments, presses and stops.
import ./axis { Axis }
import ./doors { Stage }
import ./flight { Flight }
import ./lanes { Lane }
import ./motion
import ./playback
import ./wording

// The way that the car would go from each floor's last moment, if it were called there.
pub view Branches(lane: Lane, seconds: Axis, down: Axis) {
  for moment in playback.last_moments {
    car = motion.car_at(moment.flight, moment.time)
    samples = motion.of(moment.flight.ride.trip).trace(time: car.time, per_leg: 8)
    <path
      class="branch"
      class.gone={moment.time < playback.now}
      d={axis.line(seconds, down, lane.points(moment.flight, samples))}
    />
  }
}

// The direct trip, which the car was on before a call stopped it.
pub view Abandoned(lane: Lane, seconds: Axis, down: Axis) {
  live samples = motion.of(playback.direct.trip).trace()

  <path
    class="abandoned"
    d={axis.line(seconds, down, lane.points(Flight(playback.direct, 0), @samples))}
  />
}

// One stage of the doors' work at every stop. Each is a band, with the car's level line across it.
pub view Standing(lane: Lane, stage: Stage, seconds: Axis, down: Axis) {
  live stretches = playback.stops.map(stop => {
    times = playback.current.doors
    height = playback.direct.building.floors[stop.floor].height
    (
      F64(stop.arrives + times.begins(stage)) / 1000.0,
      F64(stop.arrives + times.ends(stage)) / 1000.0,
      if lane == :height { F64(height) } else { 0.0 },
    )
  })

  live bands = @stretches.map(
    ((from, to, _)) => [(from, down.from), (to, down.from), (to, down.to), (from, down.to)].list()
  )
  live levels = @stretches.map(((from, to, level)) => [(from, level), (to, level)].list())

  <path class="band {stage.name}" d={axis.lines(seconds, down, @bands)}/>
  <path class="trace {stage.name}" d={axis.lines(seconds, down, @levels)}/>
}

// Marks where the car is at each floor's last moment.
pub view LastMoments(seconds: Axis, down: Axis) {
  live times = playback.last_moments.map(moment => F64(moment.time) / 1000.0)
  live has_room = axis.spaced_out(@times.map(time => seconds.percent(time)), 3.5)

  for index, moment in playback.last_moments {
    car = motion.car_at(moment.flight, moment.time)
    x = seconds.at(@times[index])
    y = down.at(Lane.height.read(moment.flight.ride, car))
    <g class="last-moment" class.gone={moment.time < playback.now}>
      <circle cx={x} cy={y} r="3.5"/>
      if @has_room[index] {
        <text x={x} y={y} dy={if playback.direct.direction() > 0 { "-8" } else { "16" }}>
          {playback.direct.building.floors[moment.floor].name}
        </text>
      }
    </g>
  }
}

// Marks each call and cancellation. Only the latest has a label, since quick presses would pile
// them up.
pub view Presses(seconds: Axis) {
  live judged = playback.verdicts.filter(it => it.answer.changes_stops or it.answer.is_too_late)

  for index, verdict in @judged key index {
    x = seconds.at(F64(verdict.press.time) / 1000.0)
    is_cancellation = verdict.answer.is_cancellation
    <g
      class={if is_cancellation { "cancellation" } else { "call" }}
      class.refused={verdict.answer.is_too_late}
    >
      <line x1={x} x2={x} y1="0" y2="100%"/>
      if index == @judged.size - 1 {
        // A cancellation's label is longer, so it goes on whichever side has more room.
        is_early = verdict.press.time < playback.span / if is_cancellation { 2 } else { 10 }
        <text class.early={is_early} x={x} y="100%" dx={if is_early { "4" } else { "-4" }} dy="-5">
          {wording.label(verdict)}
        </text>
      }
    </g>
  }
}
