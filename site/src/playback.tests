import json
import test_tabs { BrowserTab, css, open_tab }
import ./design { Design }
import ./doors { Doors }
import ./helpers {
  advice, choose_example, choose_file, enter, listed_stops, press_floor, readings, saved_design,
  summary,
}

with test_tabs

// This leaves G and 1 to 7, which is as many floors as the hospital has.
fn open_with_eight_floors() -> BrowserTab {
  tab = open_tab("/")
  for name in ["B", "D", "M", "8"] { tab.click("Remove {name}") }
  tab
}

fn open_hospital(tab: BrowserTab) {
  choose_example(tab, "Hospital, with a gentle ride")
  tab.click("Replace")
}

// The clock has to be at 0, and winding it to its end has to bring no press back.
fn check_forgotten(tab: BrowserTab) {
  expect readings(tab)[4] == "0.000 s" and tab.is_visible("Run")
  tab.type("Clock", tab.attribute("Clock", "max") else panic("the clock has an end"))
  expect advice(tab).starts_with("Press a floor to send the car.") and listed_stops(tab).is_empty()
}

test "undoing or redoing the opening of an example forgets the presses" {
  tab = open_with_eight_floors()
  open_hospital(tab)
  press_floor(tab, "2", 1000)
  tab.click("Undo")
  check_forgotten(tab)
  expect tab.is_visible("From G to 7") and summary(tab)[0] == "15.485 s"

  press_floor(tab, "2", 1000)
  tab.click("Redo")
  check_forgotten(tab)
}

test "opening an example in another tab forgets the presses" {
  tab = open_with_eight_floors()
  press_floor(tab, "4", 1000)
  open_hospital(open_tab("/"))
  expect tab.is_visible("Call at Heli")
  check_forgotten(tab)
}

test "naming a floor keeps its stop, and so does undoing that" {
  tab = open_tab("/")
  press_floor(tab, "4", 5000)
  enter(tab, "Name of 4", "Lab")
  expect listed_stops(tab) == ["Lab 11.387 18.887"]
  tab.click("Undo")
  expect listed_stops(tab) == ["4 11.387 18.887"] and readings(tab)[4] == "5.000 s"
}

test "opening the design that's on show forgets the presses, though there's nothing to undo" {
  tab = open_tab("/")
  press_floor(tab, "4", 5000)
  choose_example(tab, "Office block")
  expect not tab.is_visible("Replace") and tab.is_disabled("Undo")
  check_forgotten(tab)
  expect tab.is_visible("From B to 8") and summary(tab)[0] == "19.117 s"
}

// The page has to be as a call at 4, at 5 s, left it.
fn check_still_stopping(tab: BrowserTab) {
  expect readings(tab)[4] == "5.000 s" and listed_stops(tab) == ["4 11.387 18.887"]
}

test "a change that's declined or refused keeps the presses, and isn't a step to undo" {
  tab = open_tab("/")
  enter(tab, "Name of M", "Mezz")
  press_floor(tab, "4", 5000)
  choose_example(tab, "Hospital, with a gentle ride")
  tab.click("Cancel")
  check_still_stopping(tab)

  choose_file(tab, "empty.json", `{}`)
  expect tab.is_visible("That file isn't a valid design, so nothing has changed.")
  check_still_stopping(tab)

  enter(tab, "Name of Mezz", "G")
  expect tab.is_visible("Another floor has that name.")
  check_still_stopping(tab)

  tab.click("Undo")
  expect tab.is_visible("Call at M") and tab.is_disabled("Undo")
}

test "a building can't grow past 1 km or 40 floors, and a floor that's refused keeps the presses" {
  set_time_limit(120s)
  tab = open_tab("/")
  enter(tab, "Height of 8 in mm", "1000001")
  expect tab.value("Height of 8 in mm") == "37880"
  expect tab.is_visible("The top floor can be up to 1,000,000 mm above the lowest.")

  for _ in 0..28 { tab.click("Add a floor on top") }
  press_floor(tab, "4", 5000)
  tab.click("Add a floor on top")
  expect tab.is_visible("A building can have up to 40 floors.")
  expect tab.count(css(".landings button")) == 40
  check_still_stopping(tab)
}

// Each change that can be made to a design, and whether its floors stay the same floors.
table Change | is_to_floors: Bool | keeps_presses: Bool {
  name       | true               | true
  example    | true               | false
  height     | true               | true
  file_alike | false              | false
  shape      | false              | true
  added      | true               | false
  rise       | true               | true
  removed    | true               | false
  file_moved | true               | false
  doors      | false              | true
}

fn make(tab: BrowserTab, change: Change) {
  before = saved_design(tab)
  (lowest, pressed) = (before.building.floors[0].name, before.building.floors[4])
  match change {
    :name => enter(tab, "Name of {pressed.name}", "New")
    :example => open_hospital(tab)
    :height => enter(tab, "Height of {pressed.name} in mm", "{pressed.height + 1}")
    :file_alike => open_file(tab, Design { ..before, doors: Doors { ..before.doors, opening: 1 } })
    :shape => enter(tab, "Stopping plateau in m/s²", "0.45")
    :added => tab.click("Add a floor on top")
    :rise => enter(tab, "Rise to {pressed.name} in mm", "4000")
    :removed => tab.click("Remove {lowest}")
    :file_moved => {
      open_file(tab, Design { ..before, building: before.building.without(0).with_new_top() })
    }
    :doors => enter(tab, "Dwell time in s", "4")
  }
}

fn open_file(tab: BrowserTab, opened: Design) {
  choose_file(tab, "ride.json", json.encode(opened))
  tab.click("Replace")
}

// Calls the fifth floor, and then takes a step. That stop has to be all that's kept, or nothing is.
fn check_step(tab: BrowserTab, keeps_presses: Bool, step: fn()) {
  floors = saved_design(tab).building.floors
  tab.click("{floors[0].name} to {floors[floors.size - 1].name}")
  press_floor(tab, floors[4].name, 1000)
  expect tab.texts(css(".stop button")) == [floors[4].name]

  step()
  if not keeps_presses { return check_forgotten(tab) }
  expect tab.texts(css(".stop button")) == [saved_design(tab).building.floors[4].name]
  expect readings(tab)[4] == "1.000 s"
}

test "through every change, its Undo and its Redo, a press stays at its floor or is forgotten" {
  set_time_limit(300s)
  tab = open_with_eight_floors()
  for change in Change.all {
    check_step(tab, change.keeps_presses, () => make(tab, change))
  }

  for change in reverse Change.all {
    check_step(tab, change.keeps_presses, () => tab.click("Undo"))
  }

  for change in Change.all {
    check_step(tab, change.keeps_presses, () => tab.click("Redo"))
  }
}

test "another tab's change forgets the presses just if it's to the floors" {
  set_time_limit(300s)
  (tab, other) = (open_with_eight_floors(), open_tab("/"))
  for change in Change.all {
    check_step(tab, not change.is_to_floors, () => make(other, change))
  }

  // What this tab does next is judged by itself.
  check_step(tab, true, () => make(tab, :name))
  check_step(tab, true, () => tab.click("Undo"))
  check_step(tab, true, () => enter(other, "Dwell time in s", "5"))
}

test "when storage is full, changes are still undone, and keep or forget the presses as ever" {
  tab = open_tab("/")
  tab.set_storage_full(true)
  press_floor(tab, "4", 5000)
  enter(tab, "Name of M", "Mezz")
  check_still_stopping(tab)
  tab.click("Remove 8")
  check_forgotten(tab)
  tab.click("Undo")
  expect tab.is_visible("Call at 8") and tab.is_visible("Call at Mezz")
}

test "the presses outlast damage to the save, but not its erasure, which changes the floors" {
  tab = open_tab("/")
  enter(tab, "Name of M", "Mezz")
  press_floor(tab, "4", 5000)
  tab.store(:local, "elevator-ride", "damaged")
  expect tab.is_visible("Call at Mezz")
  check_still_stopping(tab)

  enter(tab, "Name of B", "Low")
  tab.store(:local, "elevator-ride", none)
  expect tab.is_visible("Call at M") and tab.is_disabled("Undo")
  check_forgotten(tab)
}
