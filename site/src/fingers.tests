import test_tabs { BrowserTab, css, open_tab, wait }
import ./helpers { advice, center, clock, open_phone, press_floor, readings, summary }

with test_tabs

// Swipes straight up from halfway down a target, this far from the screen's left edge. The page has
// to scroll.
fn swipe_up(tab: BrowserTab, target: Str, from_edge: F64) {
  center(tab, target)
  box = tab.bounding_box(target)
  (x, y) = (from_edge - box.x, box.height / 2.0)
  tab.finger_down(target, x, y)
  top = tab.bounding_box(css("main")).y
  tab.finger_move(target, x, y - 80.0)
  tab.finger_up()
  expect tab.bounding_box(css("main")).y < top
}

test "the car runs on while a finger scrolls past the chart to make a call" {
  set_time_limit(120s)
  tab = open_phone()
  tab.tap("Run")
  wait(1s)
  swipe_up(tab, css(".lane.jerk .plot"), 300.0)
  expect tab.is_visible("Pause") and 800 <= clock(tab) <= 2000
  tab.tap("Call at 4")
  expect advice(tab).starts_with("Accepted. The call at 4") and summary(tab)[0] == "25.656 s"
}

test "scrolling from a lane or the clock's slider loses no stop, and a tap still moves the clock" {
  set_time_limit(120s)
  tab = open_phone()
  press_floor(tab, "4", 5000)
  tab.type("Clock", "6000")
  for target in [css(".lane.jerk .plot"), css(".lane.height .plot"), "Clock"] {
    swipe_up(tab, target, 100.0)
    expect readings(tab)[4] == "6.000 s" and clock(tab) == 6000
  }

  tab.tap("Call at 5")
  expect tab.texts(css(".stop button")) == ["5", "4"] and summary(tab)[0] == "36.725 s"
  tab.tap(css(".lane.speed .plot"))
  expect 18_300 <= clock(tab) <= 18_420
}

// At the speed under the finger, the trip would be over by now.
test "scrolling from a limit's slider doesn't stop the run" {
  set_time_limit(120s)
  tab = open_phone()
  tab.type("Clock", "12500")
  tab.tap("¼×")
  tab.tap("Run")
  center(tab, "Speed limit")
  tab.finger_down("Speed limit", 250.0, 8.0)
  wait(300ms)
  tab.finger_move("Speed limit", 250.0, -70.0)
  tab.finger_up()
  expect tab.is_visible("Pause") and 12_500 < clock(tab) < 13_000
  expect summary(tab)[0] == "14.119 s" and tab.is_disabled("Undo")
}

// All that follows a finger sideways, and lets it scroll up and down.
const sliding: List<Text> = [
  ".lane.height .plot",
  ".lane.speed .plot",
  ".lane.acceleration .plot",
  ".lane.jerk .plot",
  "[aria-label='Clock']",
  "[aria-label='Speed limit']",
  "[aria-label='Acceleration limit']",
  "[aria-label='Jerk limit']",
]

// One of each other kind of thing that a finger can land on.
const others: List<Text> = [
  ".starting .plot",
  ".stopping .plot",
  "[aria-label='Dwell time in s']",
  "[aria-label='To']",
  ".run",
  "[aria-label='Call at 5']",
  "[aria-label='G to 2']",
  "[aria-label='Call 2 at the last moment']",
  "[aria-label='Remove 8']",
]

// The corners of swipes that scroll: straight, after a wobble, and on the diagonal.
const swipes: List<List<(F64, F64)>> = [
  [(0.0, -60.0)],
  [(10.0, 0.0), (10.0, -60.0)],
  [(-48.0, -48.0)],
]

// The design, the journey, the latest answer and whether the car is running.
fn state(tab: BrowserTab) -> List<Text> {
  tab.texts(css(".shaper, .trip dd, .stops td, .advice, .run"))
    + [tab.stored(:local, "elevator-ride") else ""]
}

test "wherever a scroll begins, it never changes the design, the clock, the run or the presses" {
  set_time_limit(300s)
  is_running = each(false, true)
  tab = open_phone()
  expect tab.count(css(".lane .plot, [type=range]")) == sliding.size
  press_floor(tab, "4", 5000)
  press_floor(tab, "5", 20_000)
  tab.type("Clock", "12000")
  tab.click("¼×")
  if is_running { tab.click("Run") }
  before = state(tab)

  for target in (sliding + others).map(selector => css(selector)) {
    for corners in swipes {
      center(tab, target)
      (box, began) = (tab.bounding_box(target), clock(tab))
      (x, y) = (box.width * 0.9, box.height / 2.0)
      tab.finger_down(target, x, y)
      expect state(tab) == before
      for (right, down) in corners { tab.finger_move(target, x + right, y + down) }
      tab.finger_up()
      expect tab.bounding_box(target) != box and state(tab) == before
      expect 0 <= clock(tab) - began <= if is_running { 200 } else { 0 }
    }
  }

  tab.type("Clock", "20000")
  expect summary(tab)[0] == "36.725 s" and tab.is_disabled("Undo")
}

test "a second finger that comes down during a scroll does nothing" {
  set_time_limit(240s)
  tab = open_phone()
  before = (readings(tab), state(tab))
  for target in sliding.map(selector => css(selector)) {
    center(tab, target)
    box = tab.bounding_box(target)
    tab.finger_down(css("html"), 4.0, box.y - tab.bounding_box(css("html")).y)
    tab.finger_move(target, 4.0 - box.x, -60.0)
    tab.finger_down(target, 200.0, 8.0, finger: 2)
    tab.finger_up(finger: 2)
    tab.finger_up()
    expect tab.bounding_box(target) != box and (readings(tab), state(tab)) == before
  }
}

test "a finger that stops a moving page isn't a tap" {
  set_time_limit(240s)
  tab = open_phone()
  before = (readings(tab), state(tab))
  for target in sliding.map(selector => css(selector)) {
    center(tab, target)

    // A test's page never coasts, so it's only told that it has moved.
    tab.fire_event(css("html"), "scroll")
    tab.tap(target)
    expect (readings(tab), state(tab)) == before
  }

  wait(200ms)
  tab.tap("Jerk limit")
  expect state(tab) != before.1
}

test "a tap or a sideways drag does just what the mouse does" {
  set_time_limit(240s)
  (phone, desk) = (open_phone(), open_tab("/", browser: "desk"))
  desk.resize(390, 800)
  for target in sliding.map(selector => css(selector)) {
    for (from, to) in [(200.0, 200.0), (150.0, 90.0)] {
      before = (readings(phone), state(phone))
      center(phone, target)
      phone.finger_down(target, from, 8.0)
      desk.point_at(target, from, 8.0)
      desk.pointer_down()
      if to != from {
        phone.finger_move(target, to, 12.0)
        desk.point_at(target, to, 12.0)
        expect (readings(phone), state(phone)) == (readings(desk), state(desk))
      }

      phone.finger_up()
      desk.pointer_up()
      expect (readings(phone), state(phone)) == (readings(desk), state(desk))
      expect (readings(phone), state(phone)) != before
    }
  }
}
