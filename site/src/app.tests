import test_tabs { BrowserTab, css, open_blank_tab, open_tab, wait }
import ./design { Example }
import ./helpers { advice, choose_example, clock, enter, listed_stops, summary }

with test_tabs

test "README.md's example runs as shown" {
  tab = open_tab("/")
  expect summary(tab)[0] == "14.119 s" and tab.is_visible("4.19 s from full speed")
  enter(tab, "Stopping plateau in m/s²", "0.6")
  expect summary(tab)[0] == "14.482 s" and tab.is_visible("4.97 s from full speed")
  expect tab.attribute("G to M", "aria-description") == "6.02 s. Plateaus trimmed."

  expect tab.texts("Call 4 at the last moment") == ["6.782"]
  tab.click("Call 4 at the last moment")
  expect advice(tab) == "Accepted. The call at 4 came with 0.000 s to spare." and clock(tab) == 6782
  expect listed_stops(tab) == ["4 11.750 19.250"] and summary(tab)[0] == "26.332 s"
  tab.click("Call at 3")
  expect advice(tab)
    == "Refused. The call at 3 was 1.460 s late, so the car would overshoot by 3,650 mm."
  tab.click("Call at 4")
  expect advice(tab) == "Canceled. The car won't stop at 4, which saves 11.850 s."
}

test "every example fits a phone" {
  tab = open_tab("/")
  tab.resize(360, 740)
  for example in Example.all {
    choose_example(tab, example.label)
    expect not tab.overflows_horizontally(css("html"))
  }
}

test "the page survives random use" {
  set_time_limit(120s)
  tab = open_tab("/")
  tab.set_frame_rate(4)
  tab.run_random_steps(120)
}

test "whatever is being dragged, Escape leaves the design as it was" {
  set_time_limit(120s)
  tab = open_tab("/")
  tab.resize(1400, 900)
  shown = tab.texts(css(".shaper, .trip dd"))
  boxes = tab.bounding_boxes(css(".shaper :is([role=slider], [type=range])"))
  expect boxes.size == 9

  panel = tab.bounding_box(css(".shaper"))
  for box in boxes {
    (x, y) = (box.x + box.width / 2.0 - panel.x, box.y + box.height / 2.0 - panel.y)
    tab.point_at(css(".shaper"), x, y)
    tab.pointer_down()
    tab.point_at(css(".shaper"), x + 20.0, y + 8.0)
    expect tab.texts(css(".shaper, .trip dd")) != shown
    tab.press("escape")
    tab.point_at(css(".shaper"), x + 30.0, y + 9.0)
    tab.pointer_up()
    expect tab.texts(css(".shaper, .trip dd")) == shown and tab.is_disabled("Undo")
  }
}

// The field has to go back to what it was, and the advice has to be all that the page says.
fn check_refused(tab: BrowserTab, field: Str, entries: [Str], advice: Str) {
  before = tab.value(field)
  for entry in entries {
    enter(tab, field, entry)
    expect tab.texts(css("#notices, [data-kind]")) == ["{advice} ×"]
    expect tab.value(field) == before and tab.is_disabled("Undo")
    wait(10s)
  }
}

test "in any language, every kind of number field says what it takes when it refuses an entry" {
  set_time_limit(240s)
  var decimal_fields: List<Text> = [
    "Speed limit in m/s",
    "Acceleration limit in m/s²",
    "Jerk limit in m/s³",
    "Opening time in s",
    "Dwell time in s",
    "Closing time in s",
  ]
  for side in ["Starting", "Stopping"] {
    for part in ["ramp in in m/s³", "plateau in m/s²", "ramp out in m/s³"] {
      decimal_fields.push("{side} {part}")
    }
  }

  // A German browser has a decimal comma, and puts points between thousands.
  for language in ["en", "de"] {
    tab = open_blank_tab(browser: language)
    tab.set_language(language)
    tab.visit("/")
    expect tab.count(css("[inputmode=decimal]")) == decimal_fields.size
    for field in decimal_fields {
      entries: List<Str> = ["0.555", "1.100", "0,5", "1,100", "fast"]
      check_refused(tab, field, entries, "Use a point and at most two decimals, as in 1.25.")
    }

    for field in ["Rise to 1 in mm", "Height of 1 in mm"] {
      entries: List<Str> = ["11.5", "11.500", "11,50", "115,00", "11500.5", "11 m"]
      check_refused(tab, field, entries, "Use whole millimeters, as in 3650.")
    }
  }
}

test "a number is taken in any of its usual spellings, and a blank is passed over" {
  tab = open_tab("/")
  for (entry, speed) in [
    (".5", "0.50"), ("2.", "2.00"), (" +1.6\u{a0}", "1.60"), ("２.５", "2.50"), ("١٫٧٥", "1.75"),
    ("1e1", "10.00"), ("", "10.00"),
  ] {
    enter(tab, "Speed limit in m/s", entry)
    tab.press("tab")
    expect tab.value("Speed limit").to_float() == speed.to_float()
  }

  for (entry, rise) in [
    ("40,000", "7350"), ("３９０００", "6350"), (" 038000 ", "5350"), ("1,00,000", "67350"),
    ("1,000,000", "967350"), (" ", "967350"),
  ] {
    enter(tab, "Height of 8 in mm", entry)
    tab.press("tab")
    expect tab.value("Rise to 8 in mm") == rise
  }

  expect tab.count(css("#notices, [data-kind]")) == 0
}
