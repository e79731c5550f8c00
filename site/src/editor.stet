// The two curves, with handles to drag.
import widgets/toasts
import ./axis { Axis }
import ./drawing { Rule, Stretched, TimeGrid }
import ./entries { HundredthsField }
import ./limits
import ./outline { Outline, Part, Point }
import ./playback
import ./shape { Hundredths, Shape, Side, to_float }
import ./studio

// A handle that's being held. The time axis is kept as it was, so that it doesn't slide under the
// pointer.
data Grip { side: Side, part: Part, pointer: Int, x: F64, y: F64, before: Shape, seconds: Axis }

var grip: Grip? = none

// Both curves have the same scale, so that their slopes can be compared.
live seconds = @grip?.seconds
  else Axis { from: 0.0, to: 1.3 * max(outline_of(:starting).eased, outline_of(:stopping).eased) }

fn outline_of(side: Side) -> Outline {
  outline.of(studio.shape.curve(side), studio.shape.limits.speed)
}

// Braking is negative acceleration, so the stopping curve hangs from the top.
fn heights(side: Side) -> Axis {
  end = 1.2 * to_float(studio.shape.limits.acceleration)
  if side == :starting { Axis { from: end, to: 0.0 } } else { Axis { from: 0.0, to: end } }
}

fn grab(side: Side, part: Part, event: PointerEvent) {
  if event.button != 0 or @grip is not none { return }
  (x, y) = (event.client_x, event.client_y)
  @grip = Grip { side, part, pointer: event.id, x, y, before: studio.shape, seconds: @seconds }
}

// The event has to come from the plot, since that's where its size is read from.
fn drag(side: Side, event: PointerEvent) {
  held = @grip else return
  if held.pointer != event.id or held.side != side { return }
  by = Point {
    time: held.seconds.across((event.client_x - held.x) / event.width),
    height: heights(side).across((event.client_y - held.y) / event.height),
  }

  studio.preview(outline.dragged(held.before, side, held.part, by))
}

fn release(event: PointerEvent) {
  if @grip?.pointer != event.id { return }
  @grip = none
  studio.keep_preview()
}

// The handles and the limits' sliders share one preview, so this gives up a drag of either.
pub fn cancel_drag() {
  @grip = none
  if studio.drop_preview() { limits.release_sliders() }
}

fn set_part(side: Side, part: Part, wanted: Hundredths) {
  cancel_drag()
  studio.set_shape(outline.with_value(studio.shape, side, part, wanted))
}

fn type_part(side: Side, part: Part, wanted: Hundredths) {
  set_part(side, part, wanted)
  most = outline.most(studio.shape.limits, part)
  if wanted > most {
    toasts.show("That's over the limit, so it stays at {most} {part.unit}.")
  }

  if wanted < shape.least { toasts.show("The least is {shape.least} {part.unit}.") }
}

// An arrow key moves a handle the way that it points. One that points across the handle's track
// raises or lowers the value, as on any slider.
table step_for(key: Str, part: Part, side: Side) -> Hundredths? {
  "ArrowUp"    | :plateau | :stopping => -0.05
  "ArrowDown"  | :plateau | :stopping => 0.05
  "ArrowUp"    | _        | _         => 0.05
  "ArrowDown"  | _        | _         => -0.05
  "ArrowRight" | :plateau | _         => 0.05
  "ArrowLeft"  | :plateau | _         => -0.05
  "ArrowRight" | _        | _         => -0.05
  "ArrowLeft"  | _        | _         => 0.05
  _            | _        | _         => none
}

fn nudge(side: Side, part: Part, event: KeyEvent) {
  step = step_for(event.key, part, side) else return
  event.prevent_default()
  set_part(side, part, outline.value(studio.shape.curve(side), part) + step)
}

pub view CurveEditor(side: Side) {
  live curve = studio.shape.curve(side)

  <section class="curve {side.name}" aria-label="{side.label} curve">
    <header>
      <h2>{side.label}</h2>
      <p class="muted">
        "{outline_of(side).eased.to_fixed(2)} s"
        if side == :starting { " to full speed" } else { " from full speed" }
        if not outline.reaches_plateau(@curve, studio.shape.limits.speed) { ", with no plateau" }
      </p>
    </header>
    <Plot side={side}/>
    <div class="parts">
      for part in Part.all {
        <label>
          <span>{part.label}</span>
          <span class="input">
            <HundredthsField
              aria-label="{side.label} {part.label} in {part.unit}"
              amount={outline.value(@curve, part)}
              on.enter={type_part(side, part, value)}
            />
            <span>{part.unit}</span>
          </span>
        </label>
      }
    </div>
  </section>
}

view Plot(side: Side) {
  live drawn = outline_of(side)
  live fitted = outline.of_trip(playback.flight.ride.trip, side)
  live is_trimmed = playback.flight.ride.trip.kind() != :full
  live down = heights(side)

  <div
    class="plot"
    on.pointermove={drag(side, event)}
    on.pointerup={release(event)}
    on.pointercancel={cancel_drag()}
  >
    <svg aria-hidden="true">
      <TimeGrid seconds={@seconds} most={7}/>
      for index, tick in @down.ticks(4) key index {
        <Rule class={if tick == 0.0 { "zero" } else { "grid" }} y={@down.at(tick)}/>
        <text class="tick value" x="-6" y={@down.at(tick)}>
          if side == :stopping and tick > 0.0 { "−{tick}" } else { "{tick}" }
        </text>
      }
      <OutOfBounds side={side}/>
      <Stretched>
        <path class="drawn" d={axis.line(@seconds, @down, @drawn.corners())}/>
        if @is_trimmed {
          <path class="trimmed" d={axis.line(@seconds, @down, @fitted.corners())}/>
        }
        for index, part in Part.all key index {
          <path
            class="edge {part.name}"
            d={axis.line(@seconds, @down, @drawn.corners()[index..index + 2])}
            on.pointerdown={grab(side, part, event)}
            // Having this handler makes the line capture the pointer, so the plot goes on hearing
            // its moves even once it's outside.
            on.pointermove={}
          />
        }
      </Stretched>
      if @is_trimmed {
        middle = @fitted.handle(:plateau)
        <text
          class="trimmed-name"
          x="{max(@seconds.percent(middle.time), 10.0)}%"
          y={@down.at(0.0)}
          dy={if side == :starting { "-5" } else { "13" }}
        >
          "this trip"
        </text>
      }
    </svg>
    // The plateau's handle goes underneath, since a short plateau puts it by a ramp's.
    for part in [Part.plateau, :build, :ease] {
      <Handle side={side} part={part} at={@drawn.handle(part)}/>
    }
  </div>
}

// Shades what's steeper than the jerk limit or higher than the acceleration limit.
view OutOfBounds(side: Side) {
  live limit = to_float(studio.shape.limits.acceleration)
  live steepest = @limit / to_float(studio.shape.limits.jerk)
  live down = heights(side)
  live border: List<(F64, F64)> = [(0.0, 0.0), (@steepest, @limit), (@seconds.to, @limit)]
  live beyond: List<(F64, F64)> = [(@seconds.to, 2.0 * @limit), (0.0, 2.0 * @limit)]

  <Stretched>
    <path class="out-of-bounds" d={axis.line(@seconds, @down, @border + @beyond)}/>
    <path class="limit" d={axis.line(@seconds, @down, @border)}/>
  </Stretched>
  <text class="limit-name" x="100%" dx="-6" y={@down.at(1.1 * @limit)}>
    "limits: {studio.shape.limits.acceleration} m/s², {studio.shape.limits.jerk} m/s³"
  </text>
}

view Handle(side: Side, part: Part, at: Point) {
  live amount = outline.value(studio.shape.curve(side), part)

  <div
    class="handle {part.name}"
    class.held={@grip is some(held) and held.side == side and held.part == part}
    role="slider"
    tabindex="0"
    aria-label="{side.label} {part.label}"
    aria-orientation={if part == :plateau { "vertical" } else { "horizontal" }}
    aria-valuemin="{shape.least}"
    aria-valuemax="{outline.most(studio.shape.limits, part)}"
    aria-valuenow="{@amount}"
    aria-valuetext="{@amount} {part.unit}"
    style.left="{min(@seconds.percent(at.time), 100.0)}%"
    style.top="{heights(side).percent(at.height)}%"
    on.pointerdown={grab(side, part, event)}
    // This captures the pointer, as it does on a curve's line.
    on.pointermove={}
    on.keydown={nudge(side, part, event)}
  ></div>
}
