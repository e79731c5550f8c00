import test_tabs { BrowserTab, css, open_tab }
import ./design { Example }
import ./helpers { choose_file, enter, fetch, parts, set_door_times }

with test_tabs

fn times(tab: BrowserTab) -> List<Text> {
  ["Opening", "Dwell", "Closing"].map(stage => tab.value("{stage} time in s"))
}

const range = "A door time can be from 0.00 to 60.00 s."

// This is how the page wrote a design before there were door times.
const old_design = `{"shape":{"limits":{"speed":1.60,"acceleration":0.80,"jerk":0.80},`
  + `"starting":{"build":0.40,"plateau":0.60,"ease":0.50},`
  + `"stopping":{"build":0.50,"plateau":0.50,"ease":0.30}},`
  + `"building":{"floors":[{"name":"Lab","height":0},{"name":"ER","height":4150}]}}`

fn check_old_design(tab: BrowserTab) {
  expect parts(tab, "Starting") == ["0.40", "0.60", "0.50"]
  expect parts(tab, "Stopping") == ["0.50", "0.50", "0.30"]
  expect tab.texts(css(".landings button")) == ["ER", "Lab"]
  expect tab.value("Height of ER in mm") == "4150"
  expect times(tab) == ["2.00", "3.00", "2.50"]
}

test "a door time is refused, held in range and saved as a limit is, and an old file has the usual ones" {
  tab = open_tab("/")
  enter(tab, "Closing time in s", "2,5")
  expect times(tab) == ["2.00", "3.00", "2.50"]
  expect tab.is_visible("Use a point and at most two decimals, as in 1.25.")
  enter(tab, "Dwell time in s", "75")
  expect times(tab) == ["2.00", "60.00", "2.50"] and tab.is_visible(range)
  tab.reload()
  expect times(tab) == ["2.00", "60.00", "2.50"]

  choose_file(tab, "old.json", old_design)
  tab.click("Replace")
  check_old_design(tab)
}

test "both ends of the range are taken, and each entry is one step to undo" {
  tab = open_tab("/")
  set_door_times(tab, "0", "60", "1.5")
  expect times(tab) == ["0.00", "60.00", "1.50"] and not tab.is_visible(range)
  enter(tab, "Closing time in s", "-0.01")
  expect times(tab) == ["0.00", "60.00", "0.00"] and tab.is_visible(range)
  tab.click("Undo")
  tab.click("Undo")
  expect times(tab) == ["0.00", "60.00", "2.50"]
  tab.click("Redo")
  expect times(tab) == ["0.00", "60.00", "1.50"]
}

test "the examples, and a design that was saved without door times, have the usual ones" {
  expect Example.all.all(example => example.design().doors == doors.usual)
  tab = open_tab("/")
  tab.store(:local, "elevator-ride", old_design)
  tab.reload()
  check_old_design(tab)
}

test "a downloaded design has its door times, and is refused if one is out of range" {
  tab = open_tab("/")
  set_door_times(tab, "11.11", "22.22", "33.33")
  file = fetch(tab, "This design, to open later")

  other = open_tab("/", browser: "other")
  for (time, wrong) in [("11.11", "-0.01"), ("22.22", "60.01"), ("33.33", "75")] {
    choose_file(other, "{wrong}.json", file.replace(time, wrong))
    expect other.is_visible("That file isn't a valid design, so nothing has changed.")
    other.reload()
    expect times(other) == ["2.00", "3.00", "2.50"]
  }

  choose_file(other, "ride.json", file)
  expect times(other) == ["11.11", "22.22", "33.33"]
}
