import test_tabs { BrowserTab, css, open_tab, wait }
import ./design { Design }
import ./helpers { enter, parts, saved_design, store_design, summary }

with test_tabs

test "lowering a limit brings the curves under it" {
  tab = open_tab("/")
  enter(tab, "Jerk limit in m/s³", "0.7")
  tab.type("Acceleration limit", "0.9")
  expect parts(tab, "Starting") == ["0.70", "0.90", "0.70"]
  expect parts(tab, "Stopping") == ["0.70", "0.80", "0.60"]
  expect tab.texts(css(".limit-name")) == List.filled(2, "limits: 0.90 m/s², 0.70 m/s³")

  // The border of the shading climbs for 0.9 / 0.7 s, in a plot that's 5.672 s across.
  expect tab.attribute(css(".starting path.limit"), "d") == "M0,100 22.668,16.667 100,16.667"
}

test "a slider that dips and comes back leaves the curves alone" {
  tab = open_tab("/")
  tab.point_at("Jerk limit", 90.0, 8.0)
  tab.pointer_down()
  tab.point_at("Jerk limit", 1.0, 8.0)
  expect parts(tab, "Starting") == ["0.10", "1.00", "0.10"]
  tab.point_at("Jerk limit", 90.0, 8.0)
  tab.pointer_up()
  expect parts(tab, "Starting") == ["1.00", "1.00", "1.00"]
}

test "a limit that's out of range is held at the end of it, and words are ignored" {
  tab = open_tab("/")
  enter(tab, "Speed limit in m/s", "0")
  expect tab.value("Speed limit in m/s") == "0.10"
  expect tab.is_visible("This limit can be from 0.10 to 20.00 m/s.")

  tab.type("Speed limit in m/s", "fast")
  tab.press("tab")
  expect tab.value("Speed limit in m/s") == "0.10"
}

test "each limit has its own upper end, and a curve has the same lower end as the limits" {
  tab = open_tab("/")
  for (field, entry, held, message) in [
    ("Acceleration limit in m/s²", "5", "3.00", "This limit can be from 0.10 to 3.00 m/s²."),
    ("Jerk limit in m/s³", "11", "10.00", "This limit can be from 0.10 to 10.00 m/s³."),
    ("Speed limit in m/s", "25", "20.00", "This limit can be from 0.10 to 20.00 m/s."),
    ("Starting ramp in in m/s³", "0.05", "0.10", "The least is 0.10 m/s³."),
  ] {
    enter(tab, field, entry)
    expect tab.value(field) == held and tab.is_visible(message)
  }
}

test "Escape gives up a slider's drag, even if the pointer moves before it's let go" {
  tab = open_tab("/")
  tab.point_at("Jerk limit", 35.0, 8.0)
  tab.pointer_down()
  tab.point_at("Jerk limit", 1.0, 8.0)
  tab.press("escape")
  tab.point_at("Jerk limit", 2.0, 8.0)
  tab.pointer_up()
  expect parts(tab, "Starting") == ["1.00", "1.00", "1.00"]
  expect tab.value("Jerk limit in m/s³") == "1.60"
}

fn press_times(tab: BrowserTab, key: Str, count: Int) {
  for _ in 0..count { tab.press(key) }
}

// The acceleration limit and the starting plateau.
fn accelerations(tab: BrowserTab) -> List<Text> {
  [tab.value("Acceleration limit in m/s²"), parts(tab, "Starting")[1]]
}

test "arrow keys that take a limit down and back leave the curves alone" {
  tab = open_tab("/")
  tab.focus("Acceleration limit")
  press_times(tab, "left", 8)
  expect accelerations(tab) == ["0.80", "0.80"] and summary(tab)[0] == "14.331 s"
  press_times(tab, "right", 2)
  expect accelerations(tab) == ["0.90", "0.90"]
  press_times(tab, "right", 6)
  expect accelerations(tab) == ["1.20", "1.00"] and summary(tab)[0] == "14.119 s"
}

test "leaving a slider ends its streak of keys" {
  tab = open_tab("/")
  tab.focus("Acceleration limit")
  press_times(tab, "left", 8)
  tab.press("tab")
  tab.press("shift+tab")
  press_times(tab, "right", 8)
  expect accelerations(tab) == ["1.20", "0.80"]
}

// Each key has to move the limit, and at once save the curves of `began` under the new limit.
fn check_steps(tab: BrowserTab, keys: Str, began: Shape) {
  for key in keys.split(' ') {
    before = saved_design(tab).shape
    tab.press(key)
    after = saved_design(tab).shape
    expect after.limits != before.limits and after == began.with_limits(after.limits)
  }
}

// What can come between two keys on a slider.
table Interruption | ends_streak: Bool {
  nothing          | false
  idle_keys        | false
  leaving          | true
  undo             | true
  undo_and_redo    | true
  drag             | true
  drag_given_up    | true
  other_tab        | true
}

fn interrupt(tab: BrowserTab, slider: Str, interruption: Interruption) {
  before = saved_design(tab)
  match interruption {
    :nothing => {}
    :idle_keys => for key in ["escape", "a", "ctrl+shift+z"] { tab.press(key) }
    :leaving => for key in ["shift+tab", "tab"] { tab.press(key) }
    :undo => tab.press("ctrl+z")
    :undo_and_redo => for key in ["ctrl+z", "ctrl+shift+z"] { tab.press(key) }
    :drag | :drag_given_up => {
      tab.point_at(slider, 1.0, 8.0)
      tab.pointer_down()
      tab.point_at(slider, 90.0, 8.0)
      expect saved_design(tab) == before
      if interruption == :drag_given_up { tab.press("escape") }
      tab.pointer_up()
      expect saved_design(tab).shape == before.shape.with_limits(saved_design(tab).shape.limits)
      tab.focus(slider)
    }
    :other_tab => {
      changed = Design { ..before, building: before.building.with_new_top() }
      store_design(tab, changed)
    }
  }
}

test "every key on a slider works from the curves as they were when its streak began" {
  set_time_limit(120s)
  tab = open_tab("/")
  for interruption in Interruption.all {
    for slider in ["Acceleration limit", "Jerk limit"] {
      store_design(tab, design.office)
      tab.focus(slider)
      check_steps(tab, "left down pagedown left", design.office.shape)
      interrupt(tab, slider, interruption)
      began = if interruption.ends_streak { saved_design(tab).shape } else { design.office.shape }
      check_steps(tab, "right up pageup home end", began)
    }
  }
}

test "a number with three decimals or a comma is refused, and the page says what to type" {
  tab = open_tab("/")
  for (field, text, before) in [
    ("Speed limit in m/s", "1.778", "2.50"),
    ("Speed limit in m/s", "1,600", "2.50"),
    ("Starting plateau in m/s²", "1,100", "1.00"),
  ] {
    enter(tab, field, text)
    expect tab.is_disabled("Undo") and summary(tab)[0] == "14.119 s"
    expect tab.is_visible("Use a point and at most two decimals, as in 1.25.")
    expect tab.value(field) == before
    wait(10s)
    expect not tab.is_visible("Use a point and at most two decimals, as in 1.25.")
  }
}
