// The journey against time. Dragging across it moves the car.
import browser
import ./axis { Axis }
import ./doors { Stage }
import ./drawing { Rule, Stretched, TimeGrid }
import ./figures
import ./fingers
import ./lanes { Lane, Phase }
import ./marks
import ./playback
import ./studio

live seconds = Axis { from: 0.0, to: F64(playback.span) / 1000.0 }
live traces = Phase.all.map(phase => playback.current.flights.map(it => phase.trace(it.ride.trip)))

live winder = fingers.guard<Int>(on.pass: playback.seek(value))

var is_scrubbing = false

fn scrub(event: PointerEvent) {
  if not @is_scrubbing { return }
  @winder.ask((F64(playback.span) * event.x / event.width).round().to_int_clamped())
}

pub view Chart() {
  <div class="chart">
    <p class="key">
      <span class="starting">"starting"</span>
      <span class="cruising">"cruising"</span>
      <span class="stopping">"stopping"</span>
      <span class="opening">"doors opening"</span>
      <span class="dwell">"dwell"</span>
      <span class="closing">"closing"</span>
      <span class="last">"last moment to call a floor, and the stop that follows"</span>
      <span class="called">"call"</span>
      <span class="canceled">"cancellation"</span>
    </p>
    for lane in Lane.all {
      <div class="lane {lane.name}">
        <Reading lane={lane}/>
        <Plot lane={lane}/>
      </div>
    }
    <div class="lane clock">
      <p class="reading">
        <span>"Clock"</span><b>"{figures.seconds(playback.now)} "<small>"s"</small></b>
      </p>
      <input
        key={@winder.scrolls}
        type="range"
        aria-label="Clock"
        aria-valuetext="{figures.seconds(playback.now)} s"
        min="0"
        max={playback.span}
        value={playback.now}
        on.mount={@winder.watch(element)}
        on.input={@winder.ask(value)}
      />
    </div>
  </div>
}

view Reading(lane: Lane) {
  <p class="reading">
    <span>{lane.label}</span>
    <b>"{lane.text(lane.read(playback.flight.ride, playback.car))} "<small>{lane.unit}</small></b>
  </p>
}

view Plot(lane: Lane) {
  live down = lane.scale(playback.direct)
  live playhead = @seconds.at(F64(playback.now) / 1000.0)

  <div
    class="plot"
    on.mount={@winder.watch(element)}
    on.pointerdown={
      @is_scrubbing = event.button == 0
      scrub(event)
    }
    on.pointermove={scrub(event)}
    on.pointerup={@is_scrubbing = false}
    on.pointercancel={@is_scrubbing = false}
  >
    <svg role="img" aria-label="{lane.label} against time">
      <TimeGrid seconds={@seconds} most={8} has_labels={lane == :jerk}/>
      if lane == :height { <FloorLines down={@down}/> } else { <Bounds lane={lane} down={@down}/> }
      <Stretched>
        if not playback.stops.is_empty() {
          for stage in Stage.all {
            <marks.Standing lane={lane} stage={stage} seconds={@seconds} down={@down}/>
          }
        }
        if lane is :height | :speed {
          <marks.Branches lane={lane} seconds={@seconds} down={@down}/>
        }
        if not playback.stops.is_empty() {
          <marks.Abandoned lane={lane} seconds={@seconds} down={@down}/>
        }
        for phase in [Phase.cruising, :starting, :stopping] {
          <Trace lane={lane} phase={phase} down={@down}/>
        }
      </Stretched>
      if lane == :height { <marks.LastMoments seconds={@seconds} down={@down}/> }
      if lane == :speed { <marks.Presses seconds={@seconds}/> }
      <line class="playhead" x1={@playhead} x2={@playhead} y1="-7" y2="100%"/>
      <circle
        class="playhead"
        cx={@playhead}
        cy={@down.at(lane.read(playback.flight.ride, playback.car))}
        r="4"
      />
    </svg>
  </div>
}

// One phase of every flight.
view Trace(lane: Lane, phase: Phase, down: Axis) {
  live pieces = List.filled_by(
    playback.current.flights.size,
    index => lane.points(playback.current.flights[index], @traces[Int(phase)][index]),
  )

  if lane != :height {
    <path
      class="area {phase.name}"
      d={axis.lines(@seconds, down, @pieces.map(it => down_to_zero(it)))}
    />
  }
  <path class="trace {phase.name}" d={axis.lines(@seconds, down, @pieces)}/>
}

fn down_to_zero(points: [(F64, F64)]) -> List<(F64, F64)> {
  [first, .., last] = points else return points.list()
  points + [(last.0, 0.0), (first.0, 0.0)]
}

view Bounds(lane: Lane, down: Axis) {
  <Rule class="zero" y={down.at(0.0)}/>
  for index, bound in lane.bounds(studio.shape.limits) key index {
    <Rule class="limit" y={down.at(bound)}/>
    <text class="value" x="-6" y={down.at(bound)}>{figures.signed(bound)}</text>
  }
}

view FloorLines(down: Axis) {
  live floors = studio.building.floors.filter(floor => down.to <= F64(floor.height) <= down.from)
  live has_room = axis.spaced_out(@floors.map(floor => down.percent(F64(floor.height))), 9.0)

  for index, floor in @floors key index {
    <Rule class="grid" y={down.at(F64(floor.height))}/>
    if @has_room[index] {
      <text class="value" x="-6" y={down.at(F64(floor.height))}>{floor.name}</text>
    }
  }
}
