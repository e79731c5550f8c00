import test_tabs { BrowserTab, css, open_tab, wait }
import ./figures
import ./helpers { advice, call, clock, door_gap, enter, no_answer, note, readings, summary }

with test_tabs

test "a floor's button sends the car there from wherever it's standing" {
  tab = open_tab("/")
  tab.set_frame_rate(10)
  tab.click("Call at G")
  expect tab.is_visible("Run")

  tab.click("Call at M")
  expect tab.texts(css(".destination span")) == ["next stop"]
  wait(6s)
  expect (readings(tab)[0], tab.texts(css(".destination span"))[0]) == ("8,470 mm", "arrived")

  tab.click("Call at B")
  expect readings(tab)[0] == "8,470 mm"
  wait(8s)
  expect readings(tab)[0] == "0 mm"
}

fn bottom(tab: BrowserTab, selector: Str) -> F64 {
  box = tab.bounding_box(css(selector))
  box.y + box.height
}

test "the floors are drawn to scale, and the car stands on them" {
  tab = open_tab("/")
  levels = tab.bounding_boxes(css(".slab")).map(box => box.y)
  expect ((levels[0] - levels[2]) / (levels[0] - levels[11])).is_near(3850.0 / 37_880.0, 0.002)
  expect bottom(tab, ".car").is_near(levels[2], 0.6)
  tab.type("Clock", "14119")
  expect bottom(tab, ".car").is_near(levels[9], 0.6)
}

fn next_stop(tab: BrowserTab) -> Text? {
  tab.texts(css(".landings button"))[try tab.texts(css(".landings span")).find("next stop")]
}

// To stop at 3, the car brakes 14.905 - 4.944 m along, which it gets to after 5.7343 s.
test "each floor on the way shows its last moment, until that has gone" {
  tab = open_tab("/")
  tab.type("Clock", "5734")
  expect tab.texts(css(".landings span")).filter(note => note != "") == [
    "next stop", "call by 8.560 s", "call by 7.194 s", "call by 5.734 s",
    "too late", "too late", "too late", "start",
  ]
  tab.type("Clock", "5735")
  expect tab.texts(css(".callable button")) == ["5", "4"]
}

test "a call at the last moment stops the car, without moving it" {
  set_time_limit(120s)
  tab = open_tab("/")
  tab.type("Clock", "5734")
  before = readings(tab)
  tab.click("Call at 3")
  expect advice(tab) == "Accepted. The call at 3 came with 0.000 s to spare."
  expect readings(tab) == before

  // It takes 9.927 s to 3, stands for 7.5 s, and takes 8.157 s from there.
  expect summary(tab)[..2] == ["25.584 s", "25,385 mm"]
  tab.type("Clock", "9927")
  expect readings(tab) == ["18,755 mm", "0.00 m/s", "0.00 m/s²", "0.00 m/s³", "9.927 s"]

  tab.set_frame_rate(10)
  tab.click("Run")
  wait(17s)
  expect readings(tab) == ["29,235 mm", "0.00 m/s", "0.00 m/s²", "0.00 m/s³", "25.584 s"]
  tab.click("Replay")
  tab.type("Clock", "9000")
  expect next_stop(tab) == "6"
}

test "a call that's a millisecond late is refused" {
  tab = open_tab("/")
  call(tab, "3", 5735)
  expect advice(tab)
    == "Refused. The call at 3 was 0.001 s late, so the car would overshoot by 2 mm."
  expect summary(tab)[..2] == ["14.119 s", "25,385 mm"]
}

// Floor 3 is 10,480 mm below 6. The start and the stop cover 4,375 and 4,944.4 mm, so the car can
// cruise for 464.2 ms.
test "going down, a floor is measured from the top" {
  tab = open_tab("/")
  tab.click("6 to G")
  call(tab, "3", 3965)
  expect advice(tab).starts_with("Refused. The call at 3 was 0.001 s late")
  call(tab, "3", 3964)
  expect advice(tab) == "Accepted. The call at 3 came with 0.000 s to spare."
  tab.type("Clock", "14000")
  expect readings(tab)[..2] == ["18,755 mm", "0.00 m/s"] and summary(tab)[0] == "25.584 s"
}

test "a call to a running car is judged at the time on the clock" {
  set_time_limit(120s)
  tab = open_tab("/")
  tab.set_frame_rate(10)
  tab.click("Run")
  wait(5s)
  time = clock(tab)
  tab.click("Call at 2")
  expect advice(tab).starts_with("Refused. The call at 2 was {figures.seconds(time - 4274)} s late")
  tab.click("Call at 3")
  expect advice(tab)
    == "Accepted. The call at 3 came with {figures.seconds(5734 - time)} s to spare."
  wait(6s)
  expect readings(tab)[..4] == ["18,755 mm", "0.00 m/s", "0.00 m/s²", "0.00 m/s³"]
  wait(16s)
  expect readings(tab) == ["29,235 mm", "0.00 m/s", "0.00 m/s²", "0.00 m/s³", "25.584 s"]
}

test "a call is judged again when its floor moves" {
  tab = open_tab("/")
  call(tab, "3", 5734)
  enter(tab, "Height of 3 in mm", "18754")
  expect advice(tab)
    == "Refused. The call at 3 was 0.001 s late, so the car would overshoot by 1 mm."
  enter(tab, "Height of 3 in mm", "18756")
  tab.type("Clock", "14000")
  expect readings(tab)[0] == "18,756 mm"
}

test "other calls get an answer too" {
  tab = open_tab("/")
  call(tab, "3", 1000)
  tab.click("Call at 6")
  expect advice(tab) == "The car is already stopping at 6."
  tab.click("Call at 7")
  expect advice(tab) == "Refused. Floor 7 isn't on the way."
  tab.click("Call at M")
  expect advice(tab) == "Accepted. The call at M came with 0.657 s to spare."
}

test "winding back takes a call back, and a new call replaces it" {
  tab = open_tab("/")
  call(tab, "3", 5000)
  tab.type("Clock", "4999")
  expect next_stop(tab) == "6"
  tab.click("Call at 4")
  tab.type("Clock", "6000")
  expect next_stop(tab) == "4"
}

test "a call is judged again when the shape changes" {
  tab = open_tab("/")
  call(tab, "3", 5700)
  enter(tab, "Stopping plateau in m/s²", "0.5")
  expect advice(tab).starts_with("Refused. The call at 3 was ")
  expect next_stop(tab) == "6"
}

test "the orange stretch runs from the car to the nearest stop" {
  tab = open_tab("/")
  tab.type("Clock", "5734")
  floor_3 = tab.bounding_boxes(css(".slab"))[6].y
  expect tab.bounding_box(css(".committed")).y.is_near(floor_3, 0.6)
  expect bottom(tab, ".committed").is_near(bottom(tab, ".car"), 0.6)
}

test "a button is level with its floor, unless its neighbors are too close" {
  tab = open_tab("/")
  levels = tab.bounding_boxes(css(".slab")).map(box => box.y)
  button = tab.bounding_box("Call at 7")
  expect (button.y + button.height / 2.0).is_near(levels[10], 0.6)
  (upper, lower) = (tab.bounding_box("Call at G"), tab.bounding_box("Call at D"))
  expect upper.y + upper.height <= lower.y
}

test "the hint says how to cancel, before the car sets off and on the way" {
  tab = open_tab("/")
  expect advice(tab) == no_answer
  tab.type("Clock", "1")
  expect advice(tab).starts_with("Press a floor to make a late call, and again to cancel it.")
}

test "a call that falls after the car's arrival isn't judged, until it's in the trip again" {
  tab = open_tab("/")
  enter(tab, "Speed limit in m/s", "0.5")
  call(tab, "5", 40_000)
  accepted = "Accepted. The call at 5 came with 3.911 s to spare."

  // It takes 45.546 s to 5, stands for 7.5 s, and takes 8.425 s from there.
  expect advice(tab) == accepted and summary(tab)[0] == "61.471 s"

  enter(tab, "Speed limit in m/s", "2.5")
  expect tab.texts(css(".destination :is(button, span)")) == ["6", "arrived"]
  expect summary(tab)[0] == "14.119 s"
  expect advice(tab) == no_answer and tab.count(css(".call")) == 0

  enter(tab, "Speed limit in m/s", "0.5")
  expect advice(tab) == accepted and summary(tab)[0] == "61.471 s"
  expect tab.texts(css(".call text")) == ["call at 5"]
}

test "a call that's still within a faster trip is marked and refused" {
  tab = open_tab("/")
  enter(tab, "Speed limit in m/s", "2")
  call(tab, "5", 10_000)
  expect advice(tab) == "Accepted. The call at 5 came with 0.816 s to spare."
  enter(tab, "Speed limit in m/s", "2.5")
  expect advice(tab).starts_with("Refused. The call at 5 was 1.440 s late")
  expect tab.texts(css(".call.refused text")) == ["call at 5"]
}

test "a call isn't judged after an arrival that an earlier call's refusal brought forward" {
  tab = open_tab("/")
  call(tab, "3", 5700)
  call(tab, "5", 19_000)
  expect tab.count(css(".call:not(.refused)")) == 2

  enter(tab, "Stopping plateau in m/s²", "0.5")
  expect tab.count(css(".call")) == 1 and tab.texts(css(".call.refused text")) == ["call at 3"]
  expect tab.is_visible("arrived") and advice(tab).starts_with("Refused. The call at 3 was ")

  enter(tab, "Stopping plateau in m/s²", "0.8")
  expect tab.count(css(".call:not(.refused)")) == 2 and next_stop(tab) == "5"
}

test "a call is judged again even if the car was running when its trip got shorter" {
  tab = open_tab("/")
  tab.set_frame_rate(10)
  enter(tab, "Speed limit in m/s", "0.5")
  call(tab, "5", 40_000)
  tab.click("Run")
  enter(tab, "Speed limit in m/s", "2.5")
  wait(1s)
  expect advice(tab) == no_answer and tab.is_visible("Replay")
  enter(tab, "Speed limit in m/s", "0.5")
  expect advice(tab) == "Accepted. The call at 5 came with 3.911 s to spare."
}

test "every stop is marked, and says how far the car has got with it" {
  tab = open_tab("/")
  for floor in ["2", "4", "5"] { call(tab, floor, 1000) }
  expect tab.texts(css(".stop button")) == ["5", "4", "2"]
  tab.type("Clock", "16000")
  expect ["G", "2", "4", "5", "6"].map(floor => note(tab, floor))
    == ["start", "stopped", "next stop", "will stop", "destination"]
}

test "the doors follow the clock, and are shut whenever the car moves" {
  tab = open_tab("/")
  call(tab, "4", 1)
  for (time, gap, words) in [
    (1, "0%", "next stop"), (11_386, "0%", "next stop"), (11_387, "0%", "doors opening"),
    (11_887, "25%", "doors opening"), (15_000, "100%", "doors open"),
    (18_387, "20%", "doors closing"), (18_887, "0%", "doors shut"), (18_888, "0%", "stopped"),
    (25_655, "0%", "stopped"), (25_656, "100%", "stopped"),
  ] {
    tab.type("Clock", "{time}")
    expect door_gap(tab) == gap and note(tab, "4") == words
  }
}
