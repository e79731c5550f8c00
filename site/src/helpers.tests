// What the page's tests share. A helper that just one file uses stays in that file.
import json
import test_tabs { BrowserTab, css, open_blank_tab }
import ./design { Design }

// First come the things that a user does.

pub fn open_phone() -> BrowserTab {
  tab = open_blank_tab()
  tab.add_touch_screen()
  tab.resize(390, 800)
  tab.visit("/")
  tab.set_frame_rate(10)
  tab
}

pub fn enter(tab: BrowserTab, field: Str, text: Str) {
  tab.type(field, text)
  tab.press("enter")
}

pub fn set_door_times(tab: BrowserTab, opening: Str, dwell: Str, closing: Str) {
  enter(tab, "Opening time in s", opening)
  enter(tab, "Dwell time in s", dwell)
  enter(tab, "Closing time in s", closing)
}

// Winds the clock to this time, and presses a floor's button.
pub fn press_floor(tab: BrowserTab, floor: Str, milliseconds: Int) {
  tab.type("Clock", "{milliseconds}")
  tab.click("Call at {floor}")
}

pub fn check_accepted(tab: BrowserTab, floor: Str, milliseconds: Int, spare: Str) {
  press_floor(tab, floor, milliseconds)
  expect advice(tab) == "Accepted. The call at {floor} came with {spare} s to spare."
}

// Takes hold of a handle, and moves it by a share of its plot's width and height.
pub fn pull(tab: BrowserTab, side: Str, part: Str, right: F64, down: F64) {
  plot = css(".{side} .plot")
  (box, handle) = (tab.bounding_box(plot), tab.bounding_box(css(".{side} .handle.{part}")))
  (x, y) = (handle.x + handle.width / 2.0 - box.x, handle.y + handle.height / 2.0 - box.y)
  tab.point_at(plot, x, y)
  tab.pointer_down()
  tab.point_at(plot, x + right * box.width, y + down * box.height)
}

// Turns the wheel until the target is about halfway down the screen, so a finger has room to move.
pub fn center(tab: BrowserTab, target: Str) {
  tab.hover(target)
  tab.scroll_by(target, 0.0, tab.bounding_box(target).y - 400.0)
}

// If the page asks before it replaces the design, this and `choose_file` leave the question open.
pub fn choose_example(tab: BrowserTab, label: Str) {
  tab.click("Examples")
  tab.click(label)
}

pub fn choose_file(tab: BrowserTab, name: Str, text: Str) {
  tab.add_file(name, "application/json", text.bytes)
  tab.type(css("input[type=file]"), name)
}

// Downloads an item of the menu, and returns the file's text.
pub fn fetch(tab: BrowserTab, item: Str) -> Text {
  tab.click("Download")
  tab.click(item)
  (tab.downloads().last() else panic("nothing was downloaded")).text()
}

// The page hears this as another tab's save.
pub fn store_design(tab: BrowserTab, stored: Design) {
  tab.store(:local, "elevator-ride", json.encode(stored))
}

// The rest read the page back.

pub fn saved_design(tab: BrowserTab) -> Design {
  text = tab.stored(:local, "elevator-ride") else panic("nothing was saved")
  json.try_decode<Design>(text) else panic("what was saved isn't a design")
}

// The three numbers under a curve.
pub fn parts(tab: BrowserTab, side: Str) -> List<Text> {
  ["in", "", "out"].map(ramp => {
    tab.value(if ramp == "" { "{side} plateau in m/s²" } else { "{side} ramp {ramp} in m/s³" })
  })
}

// The journey's time, distance and top speed, and its fit or what its stops cost.
pub fn summary(tab: BrowserTab) -> List<Text> { tab.texts(css(".trip dd")) }

// The height, speed, acceleration, jerk and clock.
pub fn readings(tab: BrowserTab) -> List<Text> { tab.texts(css(".reading b")) }

// Where the clock's slider is, in milliseconds.
pub fn clock(tab: BrowserTab) -> Int {
  tab.value("Clock").to_int() else panic("the clock is a number")
}

// The points of a path, in percent of its plot.
pub fn points(tab: BrowserTab, selector: Str) -> List<Text> {
  path = tab.attribute(css(selector), "d") else panic("that isn't a path")
  path.replace("M", "").split(' ').list().map(point => Text(point))
}

// The answer to the latest press, or the hint if there's none.
pub fn advice(tab: BrowserTab) -> Text { tab.texts(css(".advice"))[0] }

pub const no_answer = "Press a floor to send the car. On the way, press another to make a late call, and again to cancel it."

// The words beside a floor's button.
pub fn note(tab: BrowserTab, floor: Str) -> Text {
  tab.texts(css("[aria-label='Call at {floor}'] + span"))[0]
}

// How far open the car's doors are drawn.
pub fn door_gap(tab: BrowserTab) -> Text? {
  style = try tab.attribute(css(".car"), "style")
  Text((try style.cut_text("--open:").1).cut(';').0.trim())
}

// Each stop's floor, arrival and departure.
pub fn listed_stops(tab: BrowserTab) -> List<Text> {
  tab.texts(css(".stops td")).chunks(3).map(row => row.join(" "))
}
