// A finger that lands on a lane or a slider may only be there to scroll the page, and the browser
// doesn't say so until it has moved. So what it asks for has to wait.
import browser

// In pixels. A browser has begun to scroll by the time that a finger has gone this far.
const drag_distance = 16.0

// When the page last moved, if it hasn't yet come to rest.
var scrolled_at: MonotonicTime? = none

task follow_scrolling {
  window.on_scroll(_ => @scrolled_at = Clock.monotonic(), capture: true)
  window.on_scrollend(_ => @scrolled_at = none, capture: true)
  await sleep(forever)
}

// Some browsers never say that the page has come to rest, so this goes by the time too.
fn is_page_moving() -> Bool {
  @scrolled_at is some(time) and Clock.monotonic() - time < 100ms
}

// A finger or a pen. One that lands on a moving page is there to stop it, and so can't tap.
data Finger { id: Int, x: F64, y: F64, can_tap: Bool }

// Passes on what's asked of the controls that it watches. While a finger is on one, that's held
// back until the finger has tapped or dragged sideways, and is dropped if it scrolls.
pub helper guard<T: Copy + Owned>(on.pass: T) {
  var undecided: Finger? = none
  var held: T? = none

  // A slider goes on following a finger that scrolls, unless it's replaced whenever this changes.
  pub var scrolls = 0

  pub fn ask(wanted: T) {
    if @undecided is none { on.pass(wanted) } else { @held = wanted }
  }

  // These capture, so that they run before the control's own handlers.
  pub fn watch(control: HTMLElement) {
    control.on_pointerdown(event => press(event), capture: true)
    control.on_pointermove(event => move(event), capture: true)
    control.on_pointerup(event => lift(event), capture: true)
    control.on_pointercancel(_ => decide(false), capture: true)

    // A second finger that comes down during a scroll has no pointer events, yet it moves a slider.
    control.on_touchstart(_ => if @undecided is none { decide(false) }, passive: true)
  }

  fn press(event: browser.PointerEvent) {
    @held = none
    @undecided = none
    if event.pointer_type is not "touch" | "pen" { return }
    (x, y) = (event.client_x, event.client_y)
    @undecided = Finger { id: event.pointer_id, x, y, can_tap: not is_page_moving() }
  }

  fn move(event: browser.PointerEvent) {
    finger = @undecided else return
    (across, down) = ((event.client_x - finger.x).abs(), (event.client_y - finger.y).abs())
    if finger.id == event.pointer_id and across > max(drag_distance, down) { decide(true) }
  }

  fn lift(event: browser.PointerEvent) {
    if @undecided is some(finger) and finger.id == event.pointer_id { decide(finger.can_tap) }
  }

  fn decide(is_meant: Bool) {
    @undecided = none
    wanted = @held.take()
    if not is_meant { @scrolls += 1 } else if wanted is some(value) { on.pass(value) }
  }
}
