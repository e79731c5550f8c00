import test_tabs { BrowserTab, css, open_tab }
import ./design
import ./helpers { center, enter, open_phone, parts, points, pull, saved_design }

with test_tabs

test "each curve is drawn from its own numbers" {
  tab = open_tab("/")
  expect parts(tab, "Stopping") == ["1.00", "0.80", "0.60"]
  expect tab.texts(css(".curve header p")) == ["3.50 s to full speed", "4.19 s from full speed"]

  // The plots are 5.449 s across and 1.44 m/s² high. The start's corners are at 1, 2.5 and 3.5 s.
  expect tab.attribute(css(".starting .drawn"), "d")
    == "M0,100 18.351,30.556 45.879,30.556 64.23,100"
  expect tab.attribute(css(".stopping .drawn"), "d") == "M0,0 14.681,55.556 52.455,55.556 76.923,0"
}

test "each handle follows the pointer" {
  tab = open_tab("/")
  pull(tab, "starting", "build", 1.0 / 5.449, 0.1)
  tab.pointer_up()
  expect parts(tab, "Starting") == ["0.50", "1.00", "1.00"]

  pull(tab, "starting", "ease", 0.5 / 5.449, 0.0)
  tab.pointer_up()
  expect parts(tab, "Starting") == ["0.50", "1.00", "0.50"]

  pull(tab, "stopping", "plateau", 0.1, -0.3 / 1.44)
  tab.pointer_up()
  expect parts(tab, "Stopping") == ["1.00", "0.50", "0.60"]
}

test "a handle stops at the limit, and stays put once it's let go" {
  tab = open_tab("/")
  pull(tab, "starting", "plateau", 0.0, -0.3)
  tab.pointer_up()
  tab.point_at(css(".starting .plot"), 100.0, 100.0)
  expect parts(tab, "Starting") == ["1.00", "1.20", "1.00"]
}

test "Escape gives up a drag" {
  tab = open_tab("/")
  pull(tab, "starting", "build", 1.0 / 5.449, 0.0)
  expect parts(tab, "Starting")[0] == "0.50"
  tab.press("escape")
  tab.point_at(css(".starting .plot"), 200.0, 50.0)
  tab.pointer_up()
  expect parts(tab, "Starting")[0] == "1.00"
}

test "the arrow keys move a handle the way that they point" {
  tab = open_tab("/")
  tab.press_in("Starting ramp in", "right")
  tab.press_in("Starting plateau", "up")
  tab.press_in("Stopping plateau", "up")
  expect parts(tab, "Starting") == ["0.95", "1.05", "1.00"]
  expect parts(tab, "Stopping") == ["1.00", "0.75", "0.60"]
}

test "a number that's typed past the limit is held there, and the page says so" {
  tab = open_tab("/")
  enter(tab, "Stopping ramp out in m/s³", "5")
  expect parts(tab, "Stopping") == ["1.00", "0.80", "1.60"]
  expect tab.is_visible("That's over the limit, so it stays at 1.60 m/s³.")
}

test "a curve whose ramps meet says that it has no plateau" {
  tab = open_tab("/")
  enter(tab, "Starting ramp in in m/s³", "0.1")
  expect tab.is_visible("7.42 s to full speed, with no plateau")
}

test "a short trip's trimmed curves are drawn inside the full ones" {
  tab = open_tab("/")
  expect tab.count(css(".trimmed")) == 0
  tab.type("To", "M")

  // It pushes for 1.657 s, and then eases off for 1 s.
  expect tab.attribute(css(".starting .trimmed"), "d")
    == "M0,100 18.351,30.556 30.408,30.556 48.76,100"

  // Its stop holds 0.7997 m/s² for 1.005 s, and ends after 3.139 s.
  expect tab.attribute(css(".stopping .trimmed"), "d")
    == "M0,0 14.681,55.535 33.124,55.535 57.605,0"
}

test "a touch that the browser takes away leaves the curve as it was" {
  tab = test_tabs.open_blank_tab()
  tab.add_touch_screen()
  tab.visit("/")
  tab.finger_down("Starting plateau", 10.0, 5.0)
  tab.finger_move("Starting plateau", 10.0, 45.0)
  expect parts(tab, "Starting")[1] != "1.00"
  tab.cancel_touch()
  expect parts(tab, "Starting")[1] == "1.00" and tab.is_disabled("Undo")
}

test "a ramp can be dragged by its line, as well as by its handle" {
  tab = open_tab("/")
  plot = css(".starting .plot")
  box = tab.bounding_box(plot)

  // The middle of the first ramp is at 0.5 s and 0.5 m/s².
  y = box.height * (1.0 - 0.5 / 1.44)
  tab.point_at(plot, box.width * 0.5 / 5.449, y)
  tab.pointer_down()
  tab.point_at(plot, box.width * 1.5 / 5.449, y)
  tab.pointer_up()
  expect parts(tab, "Starting") == ["0.50", "1.00", "1.00"]
}

test "pulling on a plateau that the ramps don't reach never makes it gentler" {
  tab = open_tab("/")
  tab.type("Speed limit", "0.5")

  // The ramp's handle covers the middle of the plateau's, so this takes it by its end.
  tab.point_at("Stopping plateau", 1.0, 6.0)
  tab.pointer_down()
  tab.point_at("Stopping plateau", 1.0, 26.0)
  expect tab.count(css(".stopping .plateau.held")) == 1
  tab.pointer_up()
  expect parts(tab, "Stopping") == ["1.00", "0.80", "0.60"]
}

// A point of a curve's line, in pixels from its plot's corner. `share` is how far along the line it
// is.
fn on_line(tab: BrowserTab, side: Str, part: Str, share: F64) -> (F64, F64) {
  box = tab.bounding_box(css(".{side} .plot"))
  ends = points(tab, ".{side} .edge.{part}").map(point => {
    point.split(',').list().map(percent => (percent.to_float() else panic("it's a number")) / 100.0)
  })

  between = [0, 1].map(axis => ends[0][axis] + share * (ends[1][axis] - ends[0][axis]))
  (between[0] * box.width, between[1] * box.height)
}

test "a finger drags a ramp or a plateau by its line, as one step to undo" {
  tab = open_phone()
  plot = css(".starting .plot")
  (x, y) = on_line(tab, "starting", "build", 0.5)
  tab.finger_down(plot, x, y)
  tab.finger_move(plot, x + 40.0, y)
  tab.finger_up()
  expect parts(tab, "Starting") == ["0.59", "1.00", "1.00"]
  tab.tap("Undo")
  expect parts(tab, "Starting") == ["1.00", "1.00", "1.00"] and tab.is_disabled("Undo")

  // The page is scrolled a little, so that a finger going down could scroll it back.
  tab.scroll_by(plot, 0.0, 50.0)
  (box, (clear_x, level)) = (tab.bounding_box(plot), on_line(tab, "starting", "plateau", 0.86))
  tab.finger_down(plot, clear_x, level)
  tab.finger_move(plot, clear_x, level + 20.0)
  tab.finger_up()
  expect parts(tab, "Starting") == ["1.00", "0.81", "1.00"] and tab.bounding_box(plot) == box
}

test "a finger drags every line and handle just as a mouse does, whichever way it goes" {
  set_time_limit(300s)
  (phone, desk) = (open_phone(), open_tab("/", browser: "desk"))
  desk.resize(390, 800)
  for side in ["starting", "stopping"] {
    plot = css(".{side} .plot")
    places = [
      on_line(phone, side, "build", 0.5), on_line(phone, side, "build", 1.0),
      on_line(phone, side, "plateau", 0.86), on_line(phone, side, "plateau", 0.5),
      on_line(phone, side, "ease", 0.5), on_line(phone, side, "ease", 1.0),
    ]

    for (x, y) in places {
      for (right, down) in [(40.0, 10.0), (-10.0, -40.0)] {
        center(phone, plot)
        box = phone.bounding_box(plot)
        phone.finger_down(plot, x, y)
        phone.finger_move(plot, x + right, y + down)
        phone.finger_up()
        desk.point_at(plot, x, y)
        desk.pointer_down()
        desk.point_at(plot, x + right, y + down)
        desk.pointer_up()
        expect phone.bounding_box(plot) == box and saved_design(phone) == saved_design(desk)
        for tab in [phone, desk] {
          tab.click("Undo")
          expect saved_design(tab) == design.office and tab.is_disabled("Undo")
        }
      }
    }
  }
}

test "a swipe from an empty part of a curve's drawing scrolls the page" {
  set_time_limit(120s)
  tab = open_phone()
  for side in ["starting", "stopping"] {
    plot = css(".{side} .plot")
    (x, y) = on_line(tab, side, "ease", 0.5)

    // Under the curve, on each side of a ramp, and far from it all.
    for right in [-80.0, -26.0, 26.0, 90.0] {
      center(tab, plot)
      box = tab.bounding_box(plot)
      tab.finger_down(plot, x + right, y)
      tab.finger_move(plot, x + right, y - 60.0)
      tab.finger_up()
      expect tab.bounding_box(plot).y < box.y and tab.is_disabled("Undo")
    }
  }
}
