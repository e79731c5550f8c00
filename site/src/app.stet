import widgets/dialog
import widgets/toasts
import widgets/tooltips
import ./chart
import ./controls
import ./door_fields
import ./editor
import ./floors
import ./late_calls
import ./limits
import ./matrix
import ./shaft
import ./stops
import ./toolbar

view Page() {
  <div class="app" on.keydown={toolbar.hear_key(event)}>
    <header class="top">
      <hgroup>
        <h1>"Elevator Ride Shaper"</h1>
        <p>"Drag the ramps and plateaus. Every trip is refitted to land on its floor."</p>
      </hgroup>
      <toolbar.Toolbar/>
    </header>
    <main>
      <div class="panel shaper">
        <editor.CurveEditor side={:starting}/>
        <editor.CurveEditor side={:stopping}/>
        <div class="settings">
          <limits.LimitFields/>
          <door_fields.DoorFields/>
        </div>
      </div>
      <section id="trip" class="panel trip" aria-label="Trip">
        <controls.Controls/>
        <chart.Chart/>
      </section>
      <shaft.Shaft/>
      // This comes after the building, so that on a phone a new stop doesn't move the buttons.
      <stops.Stops/>
      <matrix.TripTimes/>
      <div class="pair">
        <late_calls.LateCalls/>
        <floors.Floors/>
      </div>
    </main>
    <dialog.ConfirmDialog/>
    <toasts.ToastList/>
    <tooltips.Tooltips/>
  </div>
}
