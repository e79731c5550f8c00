import test_tabs { BrowserTab, css, open_tab }
import ./chart { summary }
import ./editor { parts }

with test_tabs

test "lowering a limit brings the curves under it" {
  tab = open_tab("/")
  tab.type("Jerk limit in m/s³", "0.7")
  tab.press("enter")
  tab.type("Acceleration limit", "0.9")
  expect parts(tab, "Starting") == ["0.70", "0.90", "0.70"]
  expect parts(tab, "Stopping") == ["0.70", "0.80", "0.60"]
  expect tab.texts(css(".limit-name")) == List.filled(2, "limits: 0.90 m/s², 0.70 m/s³")

  // The border of the shading climbs for 0.9 / 0.7 s, in a plot that's 5.672 s across.
  expect tab.attribute(css(".starting path.limit"), "d") == "M0,100 22.668,16.667 100,16.667"
}

test "a slider that dips and comes back leaves the curves alone" {
  tab = open_tab("/")
  tab.point_at("Jerk limit", 90.0, 8.0)
  tab.pointer_down()
  tab.point_at("Jerk limit", 1.0, 8.0)
  expect parts(tab, "Starting") == ["0.10", "1.00", "0.10"]
  tab.point_at("Jerk limit", 90.0, 8.0)
  tab.pointer_up()
  expect parts(tab, "Starting") == ["1.00", "1.00", "1.00"]
}

test "a limit that's out of range is held at the end of it, and words are ignored" {
  tab = open_tab("/")
  tab.type("Speed limit in m/s", "0")
  tab.press("enter")
  expect tab.value("Speed limit in m/s") == "0.10"
  expect tab.is_visible("This limit can be from 0.10 to 20.00 m/s.")

  tab.type("Speed limit in m/s", "fast")
  tab.press("tab")
  expect tab.value("Speed limit in m/s") == "0.10"
}

test "Escape gives up a slider's drag, even if the pointer moves before it's let go" {
  tab = open_tab("/")
  tab.point_at("Jerk limit", 35.0, 8.0)
  tab.pointer_down()
  tab.point_at("Jerk limit", 1.0, 8.0)
  tab.press("escape")
  tab.point_at("Jerk limit", 2.0, 8.0)
  tab.pointer_up()
  expect parts(tab, "Starting") == ["1.00", "1.00", "1.00"]
  expect tab.value("Jerk limit in m/s³") == "1.60"
}

fn press_times(tab: BrowserTab, key: Str, count: Int) {
  for _ in 0..count { tab.press(key) }
}

// The acceleration limit and the starting plateau.
fn accelerations(tab: BrowserTab) -> List<Text> {
  [tab.value("Acceleration limit in m/s²"), parts(tab, "Starting")[1]]
}

test "arrow keys that take a limit down and back leave the curves alone" {
  tab = open_tab("/")
  tab.focus("Acceleration limit")
  press_times(tab, "left", 8)
  expect accelerations(tab) == ["0.80", "0.80"] and summary(tab)[0] == "14.331 s"
  press_times(tab, "right", 2)
  expect accelerations(tab) == ["0.90", "0.90"]
  press_times(tab, "right", 6)
  expect accelerations(tab) == ["1.20", "1.00"] and summary(tab)[0] == "14.119 s"
}

test "leaving a slider ends its run of keys" {
  tab = open_tab("/")
  tab.focus("Acceleration limit")
  press_times(tab, "left", 8)
  tab.press("tab")
  tab.press("shift+tab")
  press_times(tab, "right", 8)
  expect accelerations(tab) == ["1.20", "0.80"]
}
