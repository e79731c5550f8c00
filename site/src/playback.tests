import json
import test_tabs { BrowserTab, css, open_tab }
import ./chart { readings, summary }
import ./design { Design }
import ./floors { enter }
import ./shaft { advice, call }
import ./stops { listed }
import ./toolbar { choose_file, saved_design }

with test_tabs

// This leaves G and 1 to 7, which is as many floors as the hospital has.
fn open_with_eight_floors() -> BrowserTab {
  tab = open_tab("/")
  for name in ["B", "D", "M", "8"] { tab.click("Remove {name}") }
  tab
}

fn open_hospital(tab: BrowserTab) {
  tab.click("Examples")
  tab.click("Hospital, with a gentle ride")
  tab.click("Replace")
}

// The clock has to be at 0, and winding it to its end has to bring no press back.
fn check_forgotten(tab: BrowserTab) {
  expect readings(tab)[4] == "0.000 s" and tab.is_visible("Run")
  tab.type("Clock", tab.attribute("Clock", "max") else panic("the clock has an end"))
  expect advice(tab).starts_with("Press a floor to send the car.") and listed(tab).is_empty()
}

test "undoing or redoing the opening of an example forgets the presses" {
  tab = open_with_eight_floors()
  open_hospital(tab)
  call(tab, "2", 1000)
  tab.click("Undo")
  check_forgotten(tab)
  expect tab.is_visible("From G to 7") and summary(tab)[0] == "15.485 s"

  call(tab, "2", 1000)
  tab.click("Redo")
  check_forgotten(tab)
}

test "opening an example in another tab forgets the presses" {
  tab = open_with_eight_floors()
  call(tab, "4", 1000)
  open_hospital(open_tab("/"))
  expect tab.is_visible("Call at Heli")
  check_forgotten(tab)
}

test "naming a floor keeps its stop, and so does undoing that" {
  tab = open_tab("/")
  call(tab, "4", 5000)
  enter(tab, "Name of 4", "Lab")
  expect listed(tab) == ["Lab 11.387 18.887"]
  tab.click("Undo")
  expect listed(tab) == ["4 11.387 18.887"] and readings(tab)[4] == "5.000 s"
}
