// The fields for the three door times.
import widgets/toasts
import ./doors { Stage }
import ./entries { HundredthsField }
import ./shape { Hundredths }
import ./studio

fn set(stage: Stage, wanted: Hundredths) {
  studio.set_doors(studio.door_times.with_time(stage, wanted))
  if studio.door_times.time(stage) != wanted {
    toasts.show("A door time can be from {doors.least} to {doors.most} s.")
  }
}

pub view DoorFields() {
  <section class="door-times" aria-label="Door times">
    <header><h2>"Doors"</h2><p class="muted">"In seconds"</p></header>
    <div class="parts">
      for stage in Stage.all {
        <label>
          <span>{stage.label}</span>
          <HundredthsField
            aria-label="{stage.label} time in s"
            amount={studio.door_times.time(stage)}
            on.enter={set(stage, value)}
          />
        </label>
      }
    </div>
  </section>
}
