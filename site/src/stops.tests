import test_tabs { css, open_tab }
import ./building { Floor }
import ./design { Design }
import ./helpers {
  check_accepted, listed_stops, note, press_floor, set_door_times, store_design, summary,
}

with test_tabs

test "stops are made in the order that the car meets them" {
  tab = open_tab("/")
  check_accepted(tab, "4", 1000, "6.194")
  check_accepted(tab, "5", 2000, "18.265")
  check_accepted(tab, "2", 3000, "1.274")
  expect listed_stops(tab) == ["2 8.467 15.967", "4 22.922 30.422", "5 35.591 43.091"]
  expect summary(tab)[0] == "48.260 s" and note(tab, "3") == "call by 17.402 s"
}

test "with no door time, the car leaves a stop as it arrives" {
  tab = open_tab("/")
  set_door_times(tab, "0", "0", "0")
  tab.click("8 to B")
  check_accepted(tab, "G", 1000, "12.384")
  check_accepted(tab, "D", 2000, "16.400")
  expect listed_stops(tab) == ["G 17.577 17.577", "D 21.128 21.128"]
  expect summary(tab) == ["25.872 s", "37,880 mm", "2.50 m/s", "6.755 s"]
}

test "the top speed is that of the journey's fastest trip" {
  tab = open_tab("/")
  tab.click("G to M")
  fastest = summary(tab)[2]
  tab.click("D to 1")
  expect summary(tab)[2] != fastest
  for floor in ["G", "M"] { press_floor(tab, floor, 1) }
  expect summary(tab)[2] == fastest
}

test "38 stops are all listed on a phone, and adding them doesn't move the buttons" {
  set_time_limit(240s)
  stack = List.filled_by(40, floor => Floor { name: "F{floor}", height: floor * 14_905 })
  tab = open_tab("/")
  tab.resize(360, 740)
  store_design(tab, Design { ..design.office, building: building.of(stack) })
  tab.type("From", "F0")
  tab.type("To", "F39")
  tab.type("Clock", "1")
  above = tab.bounding_box(css(".shaft")).y - tab.bounding_box(css("main")).y
  for floor in reverse 1..39 { tab.click("Call at F{floor}") }
  expect tab.bounding_box(css(".shaft")).y - tab.bounding_box(css("main")).y == above

  // Each trip takes 9.927 s, and each stop 7.5 s.
  expect listed_stops(tab) == List.filled_by(38, index => {
    leaves = (index + 1) * 17_427
    "F{index + 1} {figures.seconds(leaves - 7500)} {figures.seconds(leaves)}"
  })

  expect summary(tab)[0] == "672.153 s" and not tab.overflows_horizontally(css("html"))
  expect tab.bounding_boxes(css(".stops td")).all(cell => cell.x + cell.width <= 340.0)
}
