import csv
import json
import test_tabs { BrowserTab, css, open_tab }
import ./design { Design, Example }
import ./helpers { choose_example, choose_file, enter, fetch, parts, pull, saved_design, summary }

with test_tabs

test "the design is still there after a reload" {
  tab = open_tab("/")
  enter(tab, "Starting plateau in m/s²", "0.7")
  enter(tab, "Rise to M in mm", "5001")
  tab.reload()
  expect parts(tab, "Starting")[1] == "0.70" and tab.value("Height of M in mm") == "8851"
}

const unreadable = "Your saved design couldn't be read, so this is an example."

test "a saved design that breaks a rule is set aside, and the page says so" {
  tab = open_tab("/")
  enter(tab, "Starting plateau in m/s²", "0.7")
  saved = tab.stored(:local, "elevator-ride") else panic("nothing was saved")
  tab.store(:local, "elevator-ride", saved.replace("0.70", "2.70"))
  tab.reload()
  expect parts(tab, "Starting")[1] == "1.00"
  expect tab.is_visible(unreadable)
}

test "whatever has been saved, the page either shows it or says that it couldn't" {
  set_time_limit(120s)
  good = json.encode(Example.hospital.design())
  damaged = [
    "null", Text(good[..good.size / 2]), good.replace("floors", "stories"),
    good.replace("4150", "-1"), good.replace("ICU", "ER"), good.replace("1.60", "99"),
  ]

  tab = open_tab("/")
  expect not tab.is_visible(unreadable)
  for text in damaged[..] + [good] {
    tab.store(:local, "elevator-ride", text)
    tab.reload()
    expect (tab.is_visible("Call at Heli"), tab.is_visible(unreadable))
      == (text == good, text != good)
  }
}

test "a whole drag is one step to undo" {
  tab = open_tab("/")
  pull(tab, "starting", "build", 0.1, 0.0)
  tab.point_at(css(".starting .plot"), 200.0, 50.0)
  tab.pointer_up()
  dragged = parts(tab, "Starting")
  expect dragged[0] != "1.00"
  tab.press("ctrl+z")
  expect parts(tab, "Starting")[0] == "1.00" and tab.is_disabled("Undo")
  tab.click("Redo")
  expect parts(tab, "Starting") == dragged and tab.is_disabled("Redo")
}

test "an example replaces the design, until that's undone" {
  tab = open_tab("/")
  enter(tab, "Name of M", "Mezz")
  choose_example(tab, "Tower, with an express zone")
  tab.click("Replace")
  expect tab.is_visible("From P to Sky") and summary(tab)[1..3] == ["202,675 mm", "7.00 m/s"]
  tab.click("Undo")
  expect tab.is_visible("From B to 8") and tab.is_visible("Call at Mezz")
}

test "one press on an example doesn't cost the engineer their design" {
  tab = open_tab("/")
  enter(tab, "Name of M", "Mezz")
  choose_example(tab, "Tower, with an express zone")
  tab.reload()
  expect tab.is_visible("Call at Mezz")
}

test "two tabs share the design, and neither can undo the other's work" {
  (first, second) = (open_tab("/"), open_tab("/"))
  enter(first, "Rise to M in mm", "5000")
  first.click("Run")
  second.click("Remove 6")
  expect first.value("Rise to 7 in mm") == "6830" and second.value("Rise to M in mm") == "5000"
  expect first.is_disabled("Undo") and second.is_enabled("Undo")
}

test "the spreadsheets agree with the page" {
  tab = open_tab("/")
  expect fetch(tab, "All trip times (CSV)").contains("\nG,6,25385,14.119,2.500,")
  expect fetch(tab, "All late calls (CSV)").contains("\nG,6,3,5.734,9.927,11.465\r")
}

test "the spreadsheets end with what a stop costs, and the time from door to door" {
  tab = open_tab("/")
  expect fetch_rows(tab, "All late calls (CSV)")[0] == ["B", "G", "D", "1.189", "4.744", "10.389"]
  trips = fetch_rows(tab, "All trip times (CSV)").filter(row => row[..2] == ["G", "6"])
  expect trips[0][3] == "14.119" and trips[0].last() == "18.619"
}

// The rows under the header, as a program that reads CSV sees them.
fn fetch_rows(tab: BrowserTab, item: Str) -> List<List<Text>> {
  csv.rows(fetch(tab, item), ',')[1..].list()
}

test "a basement keeps its name in both spreadsheets" {
  tab = open_tab("/")
  enter(tab, "Name of B", "-2")
  enter(tab, "Name of D", "-1")
  expect fetch_rows(tab, "All trip times (CSV)")[0][..4] == ["-2", "-1", "2700", "4.744"]
  expect fetch_rows(tab, "All late calls (CSV)")[0] == ["-2", "G", "-1", "1.189", "4.744", "10.389"]
}

fn column(rows: [List<Text>], index: Size) -> Set<Text> { Set.of(rows.map(row => row[index])) }

test "a name that could run as a formula is marked, in every column of each spreadsheet" {
  tab = open_tab("/")
  for (floor, name) in [("B", "=1+1"), ("D", "-1+1"), ("G", "+1"), ("M", "-01")] {
    enter(tab, "Name of {floor}", name)
  }

  names = "'=1+1 '-1+1 '+1 '-01 1 2 3 4 5 6 7 8".split(' ').list().map(name => Text(name))
  trips = fetch_rows(tab, "All trip times (CSV)")
  expect column(trips, 0) == Set.of(names) and column(trips, 1) == Set.of(names)

  // No trip passes the lowest floor or the highest.
  calls = fetch_rows(tab, "All late calls (CSV)")
  expect column(calls, 0) == Set.of(names) and column(calls, 1) == Set.of(names)
  expect column(calls, 2) == Set.of(names[1..11])
}

test "a downloaded design opens in another browser, and a damaged one doesn't" {
  tab = open_tab("/")
  enter(tab, "Rise to M in mm", "5001")
  file = fetch(tab, "This design, to open later")

  other = open_tab("/", browser: "other")
  choose_file(other, "damaged.json", file.replace("8851", "3851"))
  expect other.is_visible("That file isn't a valid design, so nothing has changed.")
  expect other.value("Rise to M in mm") == "4620"
  choose_file(other, "ride.json", file)
  expect other.value("Rise to M in mm") == "5001"
}

// Opens each example from its menu, and then one from a file.
fn open_another(tab: BrowserTab, way: Int) -> Design {
  if Example.all.get(way) is some(example) {
    choose_example(tab, example.label)
    return example.design()
  }

  choose_file(tab, "tower.json", json.encode(Example.tower.design()))
  Example.tower.design()
}

test "however another design is opened, the engineer's own stays saved until they agree" {
  set_time_limit(120s)
  tab = open_tab("/")
  for way in 0..=Example.all.size {
    // Their work is on the curves one time, and on the floors the next.
    if way % 2 == 0 {
      enter(tab, "Starting plateau in m/s²", "0.33")
    } else {
      tab.click("Remove G")
    }

    own = saved_design(tab)
    _ = open_another(tab, way)
    expect saved_design(tab) == own
    tab.click("Cancel")
    expect saved_design(tab) == own

    other = open_another(tab, way)
    tab.click("Replace")
    expect saved_design(tab) == other
  }
}

// Presses a button's keys until it's disabled, and lists the design after each press.
fn designs_from(tab: BrowserTab, button: Str, keys: Str) -> List<Design> {
  var designs = List<Design>()
  while tab.is_enabled(button) {
    tab.press(keys)
    designs.push(saved_design(tab))
  }

  designs
}

test "Undo and Redo reach through every change, with 1,050 steps on a slider" {
  set_time_limit(20m)
  tab = open_tab("/")
  enter(tab, "Name of M", "Mezz")
  var designs: List<Design> = [design.office, saved_design(tab)]
  choose_example(tab, "Hospital, with a gentle ride")
  tab.click("Replace")
  designs.push(saved_design(tab))
  tab.focus("Speed limit")
  for key in ["right", "left", "right"] {
    for _ in 0..350 {
      tab.press(key)
      designs.push(saved_design(tab))
    }
  }

  undone = designs_from(tab, "Undo", "ctrl+z")
  expect undone.size == 1052
  expect undone == designs.reversed()[1..] and tab.is_visible("Call at M")
  expect designs_from(tab, "Redo", "ctrl+shift+z") == designs[1..]
  expect tab.is_visible("Call at Heli") and tab.value("Speed limit in m/s") == "19.10"
}
