import test_tabs { BrowserTab, css, open_blank_tab, wait }
import ./chart { readings, summary }
import ./shaft { advice, call }

with test_tabs

pub fn open_phone() -> BrowserTab {
  tab = open_blank_tab()
  tab.add_touch_screen()
  tab.resize(390, 800)
  tab.visit("/")
  tab.set_frame_rate(10)
  tab
}

// Turns the wheel until the target is about halfway down the screen, so a finger has room to move.
pub fn center(tab: BrowserTab, target: Str) {
  tab.hover(target)
  tab.scroll_by(target, 0.0, tab.bounding_box(target).y - 400.0)
}

// Swipes straight up from halfway down a target, this far from the screen's left edge. The page has
// to scroll.
pub fn swipe_up(tab: BrowserTab, target: Str, from_edge: F64) {
  center(tab, target)
  box = tab.bounding_box(target)
  (x, y) = (from_edge - box.x, box.height / 2.0)
  tab.finger_down(target, x, y)
  top = tab.bounding_box(css("main")).y
  tab.finger_move(target, x, y - 80.0)
  tab.finger_up()
  expect tab.bounding_box(css("main")).y < top
}

fn clock(tab: BrowserTab) -> Int {
  tab.value("Clock").to_int() else panic("the clock is a number")
}

test "the car runs on while a finger scrolls past the chart to make a call" {
  set_time_limit(120s)
  tab = open_phone()
  tab.tap("Run")
  wait(1s)
  swipe_up(tab, css(".lane.jerk .plot"), 300.0)
  expect tab.is_visible("Pause") and 800 <= clock(tab) <= 2000
  tab.tap("Call at 4")
  expect advice(tab).starts_with("Accepted. The call at 4") and summary(tab)[0] == "25.656 s"
}

test "scrolling from a lane or the clock's slider loses no stop, and a tap still moves the clock" {
  set_time_limit(120s)
  tab = open_phone()
  call(tab, "4", 5000)
  tab.type("Clock", "6000")
  for target in [css(".lane.jerk .plot"), css(".lane.height .plot"), "Clock"] {
    swipe_up(tab, target, 100.0)
    expect readings(tab)[4] == "6.000 s" and clock(tab) == 6000
  }

  tab.tap("Call at 5")
  expect tab.texts(css(".stop button")) == ["5", "4"] and summary(tab)[0] == "36.725 s"
  tab.tap(css(".lane.speed .plot"))
  expect 18_300 <= clock(tab) <= 18_420
}

// At the speed under the finger, the trip would be over by now.
test "scrolling from a limit's slider doesn't stop the run" {
  set_time_limit(120s)
  tab = open_phone()
  tab.type("Clock", "12500")
  tab.tap("¼×")
  tab.tap("Run")
  center(tab, "Speed limit")
  tab.finger_down("Speed limit", 250.0, 8.0)
  wait(300ms)
  tab.finger_move("Speed limit", 250.0, -70.0)
  tab.finger_up()
  expect tab.is_visible("Pause") and 12_500 < clock(tab) < 13_000
  expect summary(tab)[0] == "14.119 s" and tab.is_disabled("Undo")
}
