// The fields for the three limits.
import browser
import widgets/toasts
import ./entries { HundredthsField }
import ./fingers
import ./shape { Hundredths, Limits, Shape }
import ./studio

table Limit    | label: Str     | unit: Str | most: Hundredths {
  speed        | "Speed"        | "m/s"     | shape.most_speed
  acceleration | "Acceleration" | "m/s²"    | shape.most_acceleration
  jerk         | "Jerk"         | "m/s³"    | shape.most_jerk
}

fn amount(limit: Limit) -> Hundredths {
  match limit {
    :speed => studio.shape.limits.speed
    :acceleration => studio.shape.limits.acceleration
    :jerk => studio.shape.limits.jerk
  }
}

// This starts from the kept shape, so a slider that goes down and back up doesn't flatten the
// curves.
fn limited(limit: Limit, wanted: Hundredths) -> Shape {
  (limits, allowed) = (studio.kept.shape.limits, wanted.clamp(shape.least, limit.most))
  studio.kept.shape.with_limits(match limit {
    :speed => Limits { ..limits, speed: allowed }
    :acceleration => Limits { ..limits, acceleration: allowed }
    :jerk => Limits { ..limits, jerk: allowed }
  })
}

const moving_keys: List<Text> = [
  "ArrowLeft", "ArrowRight", "ArrowUp", "ArrowDown", "PageUp", "PageDown", "Home", "End",
]

// A slider's input doesn't say whether a key or the pointer moved it.
var is_key_down = false

// A streak is a series of key presses on one slider, with no other change to the design among them.
// `change_count` is the studio's, as the latest key left it.
data Streak { began_with: Shape, change_count: Int }

var streak: Streak? = none

// Each key's step is kept at once. But it works from the shape that its streak began with, so a
// limit that comes back brings the curves back with it.
fn step_to(limits: Limits) {
  began_with = copy match @streak {
    some(unbroken) if unbroken.change_count == studio.change_count => unbroken.began_with
    else => studio.kept.shape
  }

  studio.set_shape(began_with.with_limits(limits))
  @streak = Streak { began_with, change_count: studio.change_count }
}

fn slide(limit: Limit, wanted: Hundredths) {
  moved = limited(limit, wanted)
  if @is_key_down { step_to(moved.limits) } else { studio.preview(moved) }
}

fn set(limit: Limit, wanted: Hundredths) {
  studio.set_shape(limited(limit, wanted))
  if amount(limit) != wanted {
    toasts.show("This limit can be from {shape.least} to {limit.most} {limit.unit}.")
  }
}

pub view LimitFields() {
  <section class="limits" aria-label="Limits">
    <header><h2>"Limits"</h2></header>
    for limit in Limit.all {
      <div class="limit-field">
        <label>
          <span>{limit.label}</span>
          <span class="input">
            <HundredthsField
              aria-label="{limit.label} limit in {limit.unit}"
              amount={amount(limit)}
              on.enter={set(limit, value)}
            />
            <span>{limit.unit}</span>
          </span>
        </label>
        <Slider limit={limit}/>
      </div>
    }
  </section>
}

var drags_given_up = 0

// Makes the sliders stop following the pointer.
pub fn release_sliders() { @drags_given_up += 1 }

view Slider(limit: Limit) {
  live guard = fingers.guard<Hundredths>(on.pass: slide(limit, value))

  <input
    // The browser's own drag can only be ended by replacing the slider, which a new key does.
    key={(@drags_given_up, @guard.scrolls)}
    type="range"
    aria-label="{limit.label} limit"
    min="{shape.least}"
    max="{limit.most}"
    step="0.05"
    value={amount(limit)}
    on.mount={@guard.watch(element)}
    on.input={@guard.ask(value)}
    on.change={studio.keep_preview()}
    // A slider that's replaced gets no blur, so the last streak is ended on coming back.
    on.focus={@streak = none}
    on.keydown={@is_key_down = moving_keys.has(event.key)}
    on.keyup={@is_key_down = false}
    on.pointerdown={@is_key_down = false}
    // A slider that ends where it began sends no change.
    on.pointerup={studio.keep_preview()}
    on.pointercancel={if studio.drop_preview() { release_sliders() }}
  />
}
