import test_tabs { BrowserTab, css, open_tab, wait }
import ./helpers { advice, door_gap, no_answer, note, press_floor, readings }

with test_tabs

test "a floor's button sends the car there from wherever it's standing" {
  tab = open_tab("/")
  tab.set_frame_rate(10)
  tab.click("Call at G")
  expect tab.is_visible("Run")

  tab.click("Call at M")
  expect tab.texts(css(".destination span")) == ["next stop"]
  wait(6s)
  expect (readings(tab)[0], tab.texts(css(".destination span"))[0]) == ("8,470 mm", "arrived")

  tab.click("Call at B")
  expect readings(tab)[0] == "8,470 mm"
  wait(8s)
  expect readings(tab)[0] == "0 mm"
}

fn bottom(tab: BrowserTab, selector: Str) -> F64 {
  box = tab.bounding_box(css(selector))
  box.y + box.height
}

test "the floors are drawn to scale, and the car stands on them" {
  tab = open_tab("/")
  levels = tab.bounding_boxes(css(".slab")).map(box => box.y)
  expect ((levels[0] - levels[2]) / (levels[0] - levels[11])).is_near(3850.0 / 37_880.0, 0.002)
  expect bottom(tab, ".car").is_near(levels[2], 0.6)
  tab.type("Clock", "14119")
  expect bottom(tab, ".car").is_near(levels[9], 0.6)
}

// To stop at 3, the car brakes 14.905 - 4.944 m along, which it gets to after 5.7343 s.
test "each floor on the way shows its last moment, until that has gone" {
  tab = open_tab("/")
  tab.type("Clock", "5734")
  expect tab.texts(css(".landings span")).filter(note => note != "") == [
    "next stop", "call by 8.560 s", "call by 7.194 s", "call by 5.734 s",
    "too late", "too late", "too late", "start",
  ]
  tab.type("Clock", "5735")
  expect tab.texts(css(".callable button")) == ["5", "4"]
}

test "the orange stretch runs from the car to the nearest stop" {
  tab = open_tab("/")
  tab.type("Clock", "5734")
  floor_3 = tab.bounding_boxes(css(".slab"))[6].y
  expect tab.bounding_box(css(".committed")).y.is_near(floor_3, 0.6)
  expect bottom(tab, ".committed").is_near(bottom(tab, ".car"), 0.6)
}

test "a button is level with its floor, unless its neighbors are too close" {
  tab = open_tab("/")
  levels = tab.bounding_boxes(css(".slab")).map(box => box.y)
  button = tab.bounding_box("Call at 7")
  expect (button.y + button.height / 2.0).is_near(levels[10], 0.6)
  (upper, lower) = (tab.bounding_box("Call at G"), tab.bounding_box("Call at D"))
  expect upper.y + upper.height <= lower.y
}

test "the hint says how to cancel, before the car sets off and on the way" {
  tab = open_tab("/")
  expect advice(tab) == no_answer
  tab.type("Clock", "1")
  expect advice(tab).starts_with("Press a floor to make a late call, and again to cancel it.")
}

test "every stop is marked, and says how far the car has got with it" {
  tab = open_tab("/")
  for floor in ["2", "4", "5"] { press_floor(tab, floor, 1000) }
  expect tab.texts(css(".stop button")) == ["5", "4", "2"]
  tab.type("Clock", "16000")
  expect ["G", "2", "4", "5", "6"].map(floor => note(tab, floor))
    == ["start", "stopped", "next stop", "will stop", "destination"]
}

test "the doors follow the clock, and are shut whenever the car moves" {
  tab = open_tab("/")
  press_floor(tab, "4", 1)
  for (time, gap, words) in [
    (1, "0%", "next stop"), (11_386, "0%", "next stop"), (11_387, "0%", "doors opening"),
    (11_887, "25%", "doors opening"), (15_000, "100%", "doors open"),
    (18_387, "20%", "doors closing"), (18_887, "0%", "doors shut"), (18_888, "0%", "stopped"),
    (25_655, "0%", "stopped"), (25_656, "100%", "stopped"),
  ] {
    tab.type("Clock", "{time}")
    expect door_gap(tab) == gap and note(tab, "4") == words
  }
}
