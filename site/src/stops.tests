import test_tabs { BrowserTab, css, open_tab }
import ./building { Floor }
import ./design { Design }
import ./helpers { advice, call, door_gap, enter, listed_stops, note, readings, set_door_times, store_design, summary }

with test_tabs

fn check_accepted(tab: BrowserTab, floor: Str, milliseconds: Int, spare: Str) {
  call(tab, floor, milliseconds)
  expect advice(tab) == "Accepted. The call at {floor} came with {spare} s to spare."
}

fn stopping_at_4() -> BrowserTab {
  tab = open_tab("/")
  check_accepted(tab, "4", 5000, "2.194")
  tab
}

test "the car stops for a call, works its doors and goes on, until the clock is wound back" {
  tab = stopping_at_4()
  expect listed_stops(tab) == ["4 11.387 18.887"]
  expect summary(tab) == ["25.656 s", "25,385 mm", "2.50 m/s", "11.537 s"]
  expect tab.is_visible("Stops cost") and not tab.is_visible("Fit")
  for (time, gap) in [
    (11_387, "0%"), (13_386, "99.95%"), (13_387, "100%"), (16_387, "100%"), (16_388, "99.96%"),
    (18_887, "0%"),
  ] {
    tab.type("Clock", "{time}")
    expect readings(tab)[..4] == ["22,405 mm", "0.00 m/s", "0.00 m/s²", "0.00 m/s³"]
    expect door_gap(tab) == gap
  }

  tab.type("Clock", "25656")
  expect readings(tab)[0] == "29,235 mm" and note(tab, "6") == "arrived"

  tab.type("Clock", "4999")
  expect summary(tab) == ["14.119 s", "25,385 mm", "2.50 m/s", "Reaches full speed"]
  expect tab.is_visible("Fit") and tab.count(css(".stops, .stop, .band")) == 0
}

test "a floor can be called while the doors are opening" {
  tab = stopping_at_4()
  expect note(tab, "5") == "call by 20.265 s"
  check_accepted(tab, "5", 12_000, "8.265")
  expect listed_stops(tab) == ["4 11.387 18.887", "5 24.056 31.556"]
  expect summary(tab) == ["36.725 s", "25,385 mm", "2.50 m/s", "22.606 s"]
}

test "a call that adds no stop is answered, and changes nothing" {
  tab = stopping_at_4()
  call(tab, "2", 6000)
  expect advice(tab)
    == "Refused. The call at 2 was 1.726 s late, so the car would overshoot by 4,315 mm."
  for (floor, answer) in [
    ("4", "The car is at 4."),
    ("6", "The car is already stopping at 6."),
    ("3", "Refused. Floor 3 isn't on the way."),
    ("7", "Refused. Floor 7 isn't on the way."),
  ] {
    call(tab, floor, 17_000)
    expect advice(tab) == answer and door_gap(tab) == "75.48%"
    expect listed_stops(tab) == ["4 11.387 18.887"] and summary(tab)[0] == "25.656 s"
  }

  tab.click("Call at 4")
  tab.type("Clock", "18888")
  expect advice(tab) == "The car was at 4."
}

test "a call is judged again when a door time changes" {
  tab = stopping_at_4()
  check_accepted(tab, "5", 20_265, "0.000")
  enter(tab, "Dwell time in s", "2.99")
  expect advice(tab).starts_with("Refused. The call at 5 was 0.010 s late")
  expect summary(tab)[0] == "25.646 s"
  tab.click("Undo")
  expect advice(tab) == "Accepted. The call at 5 came with 0.000 s to spare."
  expect summary(tab)[0] == "36.725 s"
}

test "stops are made in the order that the car meets them" {
  tab = open_tab("/")
  check_accepted(tab, "4", 1000, "6.194")
  check_accepted(tab, "5", 2000, "18.265")
  check_accepted(tab, "2", 3000, "1.274")
  expect listed_stops(tab) == ["2 8.467 15.967", "4 22.922 30.422", "5 35.591 43.091"]
  expect summary(tab)[0] == "48.260 s" and note(tab, "3") == "call by 17.402 s"
}

test "with no door time, the car leaves a stop as it arrives" {
  tab = open_tab("/")
  set_door_times(tab, "0", "0", "0")
  tab.click("8 to B")
  check_accepted(tab, "G", 1000, "12.384")
  check_accepted(tab, "D", 2000, "16.400")
  expect listed_stops(tab) == ["G 17.577 17.577", "D 21.128 21.128"]
  expect summary(tab) == ["25.872 s", "37,880 mm", "2.50 m/s", "6.755 s"]
}

fn check_canceled(tab: BrowserTab, floor: Str, milliseconds: Int, saving: Str) {
  call(tab, floor, milliseconds)
  expect advice(tab) == "Canceled. The car won't stop at {floor}, which saves {saving} s."
}

test "pressing a stop again cancels it, until the clock is wound back" {
  tab = stopping_at_4()
  check_canceled(tab, "4", 6000, "11.537")
  expect summary(tab) == ["14.119 s", "25,385 mm", "2.50 m/s", "Reaches full speed"]
  expect tab.is_visible("Fit") and tab.count(css(".stops, .stop, .band, .abandoned")) == 0
  expect ["4", "5", "6"].map(floor => note(tab, floor))
    == ["call by 7.194 s", "call by 8.560 s", "next stop"]

  tab.type("Clock", "5999")
  expect listed_stops(tab) == ["4 11.387 18.887"] and summary(tab)[0] == "25.656 s"
}

test "a canceled floor can be called again, and canceled again" {
  tab = stopping_at_4()
  check_canceled(tab, "4", 6000, "11.537")
  check_accepted(tab, "4", 6500, "0.694")
  expect listed_stops(tab) == ["4 11.387 18.887"] and summary(tab)[0] == "25.656 s"
  check_canceled(tab, "4", 6500, "11.537")
  expect listed_stops(tab).is_empty() and summary(tab)[0] == "14.119 s"
}

fn stopping_at_2_4_and_5() -> BrowserTab {
  tab = open_tab("/")
  for (floor, time) in [("4", 1000), ("5", 2000), ("2", 3000)] { call(tab, floor, time) }
  expect summary(tab)[0] == "48.260 s"
  tab
}

test "canceling the next stop brings the others forward" {
  tab = stopping_at_2_4_and_5()
  check_canceled(tab, "2", 3500, "11.535")
  expect listed_stops(tab) == ["4 11.387 18.887", "5 24.056 31.556"]
    and summary(tab)[0] == "36.725 s"
}

test "a stop can be canceled while the doors are opening at the one before" {
  tab = stopping_at_2_4_and_5()
  check_canceled(tab, "4", 10_000, "11.373")
  expect listed_stops(tab) == ["2 8.467 15.967", "5 24.218 31.718"]
  expect summary(tab) == ["36.887 s", "25,385 mm", "2.50 m/s", "22.768 s"]
  expect note(tab, "4") == "call by 18.138 s" and note(tab, "2") == "doors opening"
}

test "the destination can't be canceled, and nor can a stop that the car has reached" {
  tab = stopping_at_4()
  for (floor, time, answer) in [
    ("6", 6000, "The car is already stopping at 6."),
    ("4", 12_000, "The car is at 4."),
    ("4", 20_000, "Refused. Floor 4 isn't on the way."),
  ] {
    call(tab, floor, time)
    expect advice(tab) == answer
    expect listed_stops(tab) == ["4 11.387 18.887"] and summary(tab)[0] == "25.656 s"
  }
}

test "a stop can be canceled on the way down" {
  tab = open_tab("/")
  tab.click("8 to B")
  call(tab, "G", 1000)
  call(tab, "D", 2000)
  check_canceled(tab, "G", 3000, "10.591")
  expect listed_stops(tab) == ["D 18.037 25.537"] and summary(tab)[0] == "30.281 s"
}

test "two refused calls become a call and its cancellation when a door time changes" {
  tab = stopping_at_4()
  call(tab, "5", 20_500)
  expect advice(tab).starts_with("Refused. The call at 5 was 0.235 s late")
  call(tab, "5", 21_000)
  expect advice(tab).starts_with("Refused. The call at 5 was 0.735 s late")

  enter(tab, "Dwell time in s", "4.00")
  expect advice(tab) == "Canceled. The car won't stop at 5, which saves 12.069 s."
  expect summary(tab)[0] == "26.656 s" and tab.count(css(".call.refused")) == 0

  tab.click("Undo")
  expect advice(tab).starts_with("Refused. The call at 5 was 0.735 s late")
  expect summary(tab)[0] == "25.656 s" and tab.count(css(".call.refused")) == 2
}

test "a stop can't be canceled once the car is braking for it" {
  tab = stopping_at_4()
  for (time, late) in [(11_386, "4.192"), (7195, "0.001")] {
    tab.type("Clock", "{time}")
    before = readings(tab)
    tab.click("Call at 4")
    expect advice(tab)
      == "Refused. It was {late} s too late to cancel 4, since the car was committed to that stop."
    expect readings(tab) == before and listed_stops(tab) == ["4 11.387 18.887"]
    expect tab.count(css(".advice.refused")) == 1
  }

  tab.type("Clock", "7194")
  cruising = readings(tab)
  check_canceled(tab, "4", 7194, "11.537")
  expect readings(tab) == cruising
}

test "a cancellation is judged again when the shape changes" {
  tab = stopping_at_4()
  check_canceled(tab, "4", 7000, "11.537")
  enter(tab, "Stopping plateau in m/s²", "0.5")
  expect advice(tab).contains("too late to cancel 4") and note(tab, "4") == "next stop"
  tab.click("Undo")
  expect summary(tab)[0] == "14.119 s"
}

test "the top speed is that of the journey's fastest trip" {
  tab = open_tab("/")
  tab.click("G to M")
  fastest = summary(tab)[2]
  tab.click("D to 1")
  expect summary(tab)[2] != fastest
  for floor in ["G", "M"] { call(tab, floor, 1) }
  expect summary(tab)[2] == fastest
}

test "38 stops are all listed on a phone, and adding them doesn't move the buttons" {
  set_time_limit(240s)
  stack = List.filled_by(40, floor => Floor { name: "F{floor}", height: floor * 14_905 })
  tab = open_tab("/")
  tab.resize(360, 740)
  store_design(tab, Design { ..design.office, building: building.of(stack) })
  tab.type("From", "F0")
  tab.type("To", "F39")
  tab.type("Clock", "1")
  above = tab.bounding_box(css(".shaft")).y - tab.bounding_box(css("main")).y
  for floor in reverse 1..39 { tab.click("Call at F{floor}") }
  expect tab.bounding_box(css(".shaft")).y - tab.bounding_box(css("main")).y == above

  // Each trip takes 9.927 s, and each stop 7.5 s.
  expect listed_stops(tab) == List.filled_by(38, index => {
    leaves = (index + 1) * 17_427
    "F{index + 1} {figures.seconds(leaves - 7500)} {figures.seconds(leaves)}"
  })

  expect summary(tab)[0] == "672.153 s" and not tab.overflows_horizontally(css("html"))
  expect tab.bounding_boxes(css(".stops td")).all(cell => cell.x + cell.width <= 340.0)
}

test "after winding back, only a press that adds or cancels a stop erases the later ones" {
  tab = stopping_at_4()
  check_canceled(tab, "4", 6000, "11.537")
  call(tab, "6", 5500)
  expect advice(tab) == "The car is already stopping at 6."
  tab.click("Call at 2")
  expect advice(tab).starts_with("Refused. The call at 2 was 1.226 s late")
  tab.type("Clock", "7000")
  expect advice(tab).starts_with("Canceled. The car won't stop at 4")
  expect summary(tab)[0] == "14.119 s"

  check_accepted(tab, "5", 5500, "14.765")
  tab.type("Clock", "7000")
  expect tab.count(css(".cancellation")) == 0 and summary(tab)[0] == "36.725 s"
}

test "a refused press takes its place by its time, and is judged again there" {
  tab = open_tab("/")
  check_accepted(tab, "5", 6000, "2.560")
  call(tab, "2", 4300)
  expect advice(tab).starts_with("Refused. The call at 2 was 0.026 s late")
  enter(tab, "Speed limit in m/s", "2")
  expect advice(tab).starts_with("Accepted. The call at 2")
  tab.type("Clock", "6000")
  expect tab.texts(css(".stop button")) == ["5", "2"]
}
