// How the page judges a press at a floor during a journey.
import test_tabs { BrowserTab, css, open_tab, wait }
import ./figures
import ./helpers {
  advice, check_accepted, clock, door_gap, enter, listed_stops, no_answer, note, press_floor,
  readings, summary,
}

with test_tabs

fn check_canceled(tab: BrowserTab, floor: Str, milliseconds: Int, saving: Str) {
  press_floor(tab, floor, milliseconds)
  expect advice(tab) == "Canceled. The car won't stop at {floor}, which saves {saving} s."
}

fn stopping_at_4() -> BrowserTab {
  tab = open_tab("/")
  check_accepted(tab, "4", 5000, "2.194")
  tab
}

fn stopping_at_2_4_and_5() -> BrowserTab {
  tab = open_tab("/")
  for (floor, time) in [("4", 1000), ("5", 2000), ("2", 3000)] { press_floor(tab, floor, time) }
  expect summary(tab)[0] == "48.260 s"
  tab
}

fn next_stop(tab: BrowserTab) -> Text? {
  tab.texts(css(".landings button"))[try tab.texts(css(".landings span")).find("next stop")]
}

// First come the calls.

test "a call at the last moment stops the car, without moving it" {
  set_time_limit(120s)
  tab = open_tab("/")
  tab.type("Clock", "5734")
  before = readings(tab)
  tab.click("Call at 3")
  expect advice(tab) == "Accepted. The call at 3 came with 0.000 s to spare."
  expect readings(tab) == before

  // It takes 9.927 s to 3, stands for 7.5 s, and takes 8.157 s from there.
  expect summary(tab)[..2] == ["25.584 s", "25,385 mm"]
  tab.type("Clock", "9927")
  expect readings(tab) == ["18,755 mm", "0.00 m/s", "0.00 m/s²", "0.00 m/s³", "9.927 s"]

  tab.set_frame_rate(10)
  tab.click("Run")
  wait(17s)
  expect readings(tab) == ["29,235 mm", "0.00 m/s", "0.00 m/s²", "0.00 m/s³", "25.584 s"]
  tab.click("Replay")
  tab.type("Clock", "9000")
  expect next_stop(tab) == "6"
}

test "a call that's a millisecond late is refused" {
  tab = open_tab("/")
  press_floor(tab, "3", 5735)
  expect advice(tab)
    == "Refused. The call at 3 was 0.001 s late, so the car would overshoot by 2 mm."
  expect summary(tab)[..2] == ["14.119 s", "25,385 mm"]
}

// Floor 3 is 10,480 mm below 6. The start and the stop cover 4,375 and 4,944.4 mm, so the car can
// cruise for 464.2 ms.
test "going down, a floor is measured from the top" {
  tab = open_tab("/")
  tab.click("6 to G")
  press_floor(tab, "3", 3965)
  expect advice(tab).starts_with("Refused. The call at 3 was 0.001 s late")
  press_floor(tab, "3", 3964)
  expect advice(tab) == "Accepted. The call at 3 came with 0.000 s to spare."
  tab.type("Clock", "14000")
  expect readings(tab)[..2] == ["18,755 mm", "0.00 m/s"] and summary(tab)[0] == "25.584 s"
}

test "a call to a running car is judged at the time on the clock" {
  set_time_limit(120s)
  tab = open_tab("/")
  tab.set_frame_rate(10)
  tab.click("Run")
  wait(5s)
  time = clock(tab)
  tab.click("Call at 2")
  expect advice(tab).starts_with("Refused. The call at 2 was {figures.seconds(time - 4274)} s late")
  tab.click("Call at 3")
  expect advice(tab)
    == "Accepted. The call at 3 came with {figures.seconds(5734 - time)} s to spare."
  wait(6s)
  expect readings(tab)[..4] == ["18,755 mm", "0.00 m/s", "0.00 m/s²", "0.00 m/s³"]
  wait(16s)
  expect readings(tab) == ["29,235 mm", "0.00 m/s", "0.00 m/s²", "0.00 m/s³", "25.584 s"]
}

test "other presses get an answer too" {
  tab = open_tab("/")
  press_floor(tab, "3", 1000)
  tab.click("Call at 6")
  expect advice(tab) == "The car is already stopping at 6."
  tab.click("Call at 7")
  expect advice(tab) == "Refused. Floor 7 isn't on the way."
  tab.click("Call at M")
  expect advice(tab) == "Accepted. The call at M came with 0.657 s to spare."
}

test "the car stops for a call, works its doors and goes on, until the clock is wound back" {
  tab = stopping_at_4()
  expect listed_stops(tab) == ["4 11.387 18.887"]
  expect summary(tab) == ["25.656 s", "25,385 mm", "2.50 m/s", "11.537 s"]
  expect tab.is_visible("Stops cost") and not tab.is_visible("Fit")
  for (time, gap) in [
    (11_387, "0%"), (13_386, "99.95%"), (13_387, "100%"), (16_387, "100%"), (16_388, "99.96%"),
    (18_887, "0%"),
  ] {
    tab.type("Clock", "{time}")
    expect readings(tab)[..4] == ["22,405 mm", "0.00 m/s", "0.00 m/s²", "0.00 m/s³"]
    expect door_gap(tab) == gap
  }

  tab.type("Clock", "25656")
  expect readings(tab)[0] == "29,235 mm" and note(tab, "6") == "arrived"

  tab.type("Clock", "4999")
  expect summary(tab) == ["14.119 s", "25,385 mm", "2.50 m/s", "Reaches full speed"]
  expect tab.is_visible("Fit") and tab.count(css(".stops, .stop, .band")) == 0
}

test "a floor can be called while the doors are opening" {
  tab = stopping_at_4()
  expect note(tab, "5") == "call by 20.265 s"
  check_accepted(tab, "5", 12_000, "8.265")
  expect listed_stops(tab) == ["4 11.387 18.887", "5 24.056 31.556"]
  expect summary(tab) == ["36.725 s", "25,385 mm", "2.50 m/s", "22.606 s"]
}

test "a press that adds no stop is answered, and changes nothing" {
  tab = stopping_at_4()
  press_floor(tab, "2", 6000)
  expect advice(tab)
    == "Refused. The call at 2 was 1.726 s late, so the car would overshoot by 4,315 mm."
  for (floor, answer) in [
    ("4", "The car is at 4."),
    ("6", "The car is already stopping at 6."),
    ("3", "Refused. Floor 3 isn't on the way."),
    ("7", "Refused. Floor 7 isn't on the way."),
  ] {
    press_floor(tab, floor, 17_000)
    expect advice(tab) == answer and door_gap(tab) == "75.48%"
    expect listed_stops(tab) == ["4 11.387 18.887"] and summary(tab)[0] == "25.656 s"
  }

  tab.click("Call at 4")
  tab.type("Clock", "18888")
  expect advice(tab) == "The car was at 4."
}

// These are about canceling a stop.

test "pressing a stop again cancels it, until the clock is wound back" {
  tab = stopping_at_4()
  check_canceled(tab, "4", 6000, "11.537")
  expect summary(tab) == ["14.119 s", "25,385 mm", "2.50 m/s", "Reaches full speed"]
  expect tab.is_visible("Fit") and tab.count(css(".stops, .stop, .band, .abandoned")) == 0
  expect ["4", "5", "6"].map(floor => note(tab, floor))
    == ["call by 7.194 s", "call by 8.560 s", "next stop"]

  tab.type("Clock", "5999")
  expect listed_stops(tab) == ["4 11.387 18.887"] and summary(tab)[0] == "25.656 s"
}

test "a canceled floor can be called again, and canceled again" {
  tab = stopping_at_4()
  check_canceled(tab, "4", 6000, "11.537")
  check_accepted(tab, "4", 6500, "0.694")
  expect listed_stops(tab) == ["4 11.387 18.887"] and summary(tab)[0] == "25.656 s"
  check_canceled(tab, "4", 6500, "11.537")
  expect listed_stops(tab).is_empty() and summary(tab)[0] == "14.119 s"
}

test "canceling the next stop brings the others forward" {
  tab = stopping_at_2_4_and_5()
  check_canceled(tab, "2", 3500, "11.535")
  expect listed_stops(tab) == ["4 11.387 18.887", "5 24.056 31.556"]
    and summary(tab)[0] == "36.725 s"
}

test "a stop can be canceled while the doors are opening at the one before" {
  tab = stopping_at_2_4_and_5()
  check_canceled(tab, "4", 10_000, "11.373")
  expect listed_stops(tab) == ["2 8.467 15.967", "5 24.218 31.718"]
  expect summary(tab) == ["36.887 s", "25,385 mm", "2.50 m/s", "22.768 s"]
  expect note(tab, "4") == "call by 18.138 s" and note(tab, "2") == "doors opening"
}

test "the destination can't be canceled, and nor can a stop that the car has reached" {
  tab = stopping_at_4()
  for (floor, time, answer) in [
    ("6", 6000, "The car is already stopping at 6."),
    ("4", 12_000, "The car is at 4."),
    ("4", 20_000, "Refused. Floor 4 isn't on the way."),
  ] {
    press_floor(tab, floor, time)
    expect advice(tab) == answer
    expect listed_stops(tab) == ["4 11.387 18.887"] and summary(tab)[0] == "25.656 s"
  }
}

test "a stop can be canceled on the way down" {
  tab = open_tab("/")
  tab.click("8 to B")
  press_floor(tab, "G", 1000)
  press_floor(tab, "D", 2000)
  check_canceled(tab, "G", 3000, "10.591")
  expect listed_stops(tab) == ["D 18.037 25.537"] and summary(tab)[0] == "30.281 s"
}

test "a stop can't be canceled once the car is braking for it" {
  tab = stopping_at_4()
  for (time, late) in [(11_386, "4.192"), (7195, "0.001")] {
    tab.type("Clock", "{time}")
    before = readings(tab)
    tab.click("Call at 4")
    expect advice(tab)
      == "Refused. It was {late} s too late to cancel 4, since the car was committed to that stop."
    expect readings(tab) == before and listed_stops(tab) == ["4 11.387 18.887"]
    expect tab.count(css(".advice.refused")) == 1
  }

  tab.type("Clock", "7194")
  cruising = readings(tab)
  check_canceled(tab, "4", 7194, "11.537")
  expect readings(tab) == cruising
}

// The color of the answer on show.
fn tone(tab: BrowserTab) -> Str {
  match (tab.count(css(".advice.accepted")), tab.count(css(".advice.refused"))) {
    (0, 0) => "neither"
    (1, 0) => "green"
    (0, 1) => "red"
    else => "both"
  }
}

// How many presses the chart marks, and how many of those in red.
fn mark_counts(tab: BrowserTab) -> (Int, Int) {
  (tab.count(css(".call, .cancellation")), tab.count(css(".chart .refused")))
}

test "a press gets a color and a mark only if it changes the stops or comes too late to" {
  tab = stopping_at_4()
  expect tone(tab) == "green" and mark_counts(tab) == (1, 0)
  for (floor, time) in [("7", 5500), ("6", 6000)] {
    press_floor(tab, floor, time)
    expect tone(tab) == "neither" and mark_counts(tab) == (1, 0)
    expect tab.texts(css(".call text")) == ["call at 4"]
  }

  press_floor(tab, "2", 6000)
  expect tone(tab) == "red" and mark_counts(tab) == (2, 1)
  press_floor(tab, "4", 12_000)
  expect advice(tab) == "The car is at 4."
  expect tone(tab) == "neither" and mark_counts(tab) == (2, 1)
  press_floor(tab, "5", 13_000)
  check_canceled(tab, "5", 14_000, "11.069")
  expect tone(tab) == "green" and mark_counts(tab) == (4, 1)
}

// These press a floor after winding the clock back.

test "winding back takes a call back, and a new call replaces it" {
  tab = open_tab("/")
  press_floor(tab, "3", 5000)
  tab.type("Clock", "4999")
  expect next_stop(tab) == "6"
  tab.click("Call at 4")
  tab.type("Clock", "6000")
  expect next_stop(tab) == "4"
}

test "after winding back, only a press that adds or cancels a stop erases the later ones" {
  tab = stopping_at_4()
  check_canceled(tab, "4", 6000, "11.537")
  press_floor(tab, "6", 5500)
  expect advice(tab) == "The car is already stopping at 6."
  tab.click("Call at 2")
  expect advice(tab).starts_with("Refused. The call at 2 was 1.226 s late")
  tab.type("Clock", "7000")
  expect advice(tab).starts_with("Canceled. The car won't stop at 4")
  expect summary(tab)[0] == "14.119 s"

  check_accepted(tab, "5", 5500, "14.765")
  tab.type("Clock", "7000")
  expect tab.count(css(".cancellation")) == 0 and summary(tab)[0] == "36.725 s"
}

test "a refused press takes its place by its time, and is judged again there" {
  tab = open_tab("/")
  check_accepted(tab, "5", 6000, "2.560")
  press_floor(tab, "2", 4300)
  expect advice(tab).starts_with("Refused. The call at 2 was 0.026 s late")
  enter(tab, "Speed limit in m/s", "2")
  expect advice(tab).starts_with("Accepted. The call at 2")
  tab.type("Clock", "6000")
  expect tab.texts(css(".stop button")) == ["5", "2"]
}

// In the rest, the design changes and the presses are judged again.

test "a call is judged again when its floor moves" {
  tab = open_tab("/")
  press_floor(tab, "3", 5734)
  enter(tab, "Height of 3 in mm", "18754")
  expect advice(tab)
    == "Refused. The call at 3 was 0.001 s late, so the car would overshoot by 1 mm."
  enter(tab, "Height of 3 in mm", "18756")
  tab.type("Clock", "14000")
  expect readings(tab)[0] == "18,756 mm"
}

test "a call is judged again when the shape changes" {
  tab = open_tab("/")
  press_floor(tab, "3", 5700)
  enter(tab, "Stopping plateau in m/s²", "0.5")
  expect advice(tab).starts_with("Refused. The call at 3 was ")
  expect next_stop(tab) == "6"
}

test "a call is judged again when a door time changes" {
  tab = stopping_at_4()
  check_accepted(tab, "5", 20_265, "0.000")
  enter(tab, "Dwell time in s", "2.99")
  expect advice(tab).starts_with("Refused. The call at 5 was 0.010 s late")
  expect summary(tab)[0] == "25.646 s"
  tab.click("Undo")
  expect advice(tab) == "Accepted. The call at 5 came with 0.000 s to spare."
  expect summary(tab)[0] == "36.725 s"
}

test "a cancellation is judged again when the shape changes" {
  tab = stopping_at_4()
  check_canceled(tab, "4", 7000, "11.537")
  enter(tab, "Stopping plateau in m/s²", "0.5")
  expect advice(tab).contains("too late to cancel 4") and note(tab, "4") == "next stop"
  tab.click("Undo")
  expect summary(tab)[0] == "14.119 s"
}

test "two refused calls become a call and its cancellation when a door time changes" {
  tab = stopping_at_4()
  press_floor(tab, "5", 20_500)
  expect advice(tab).starts_with("Refused. The call at 5 was 0.235 s late")
  press_floor(tab, "5", 21_000)
  expect advice(tab).starts_with("Refused. The call at 5 was 0.735 s late")

  enter(tab, "Dwell time in s", "4.00")
  expect advice(tab) == "Canceled. The car won't stop at 5, which saves 12.069 s."
  expect summary(tab)[0] == "26.656 s" and tab.count(css(".call.refused")) == 0

  tab.click("Undo")
  expect advice(tab).starts_with("Refused. The call at 5 was 0.735 s late")
  expect summary(tab)[0] == "25.656 s" and tab.count(css(".call.refused")) == 2
}

test "a call that falls after the car's arrival isn't judged, until it's in the trip again" {
  tab = open_tab("/")
  enter(tab, "Speed limit in m/s", "0.5")
  press_floor(tab, "5", 40_000)
  accepted = "Accepted. The call at 5 came with 3.911 s to spare."

  // It takes 45.546 s to 5, stands for 7.5 s, and takes 8.425 s from there.
  expect advice(tab) == accepted and summary(tab)[0] == "61.471 s"

  enter(tab, "Speed limit in m/s", "2.5")
  expect tab.texts(css(".destination :is(button, span)")) == ["6", "arrived"]
  expect summary(tab)[0] == "14.119 s"
  expect advice(tab) == no_answer and tab.count(css(".call")) == 0

  enter(tab, "Speed limit in m/s", "0.5")
  expect advice(tab) == accepted and summary(tab)[0] == "61.471 s"
  expect tab.texts(css(".call text")) == ["call at 5"]
}

test "a call that's still within a faster trip is marked and refused" {
  tab = open_tab("/")
  enter(tab, "Speed limit in m/s", "2")
  press_floor(tab, "5", 10_000)
  expect advice(tab) == "Accepted. The call at 5 came with 0.816 s to spare."
  enter(tab, "Speed limit in m/s", "2.5")
  expect advice(tab).starts_with("Refused. The call at 5 was 1.440 s late")
  expect tab.texts(css(".call.refused text")) == ["call at 5"]
}

test "a call isn't judged after an arrival that an earlier call's refusal brought forward" {
  tab = open_tab("/")
  press_floor(tab, "3", 5700)
  press_floor(tab, "5", 19_000)
  expect tab.count(css(".call:not(.refused)")) == 2

  enter(tab, "Stopping plateau in m/s²", "0.5")
  expect tab.count(css(".call")) == 1 and tab.texts(css(".call.refused text")) == ["call at 3"]
  expect tab.is_visible("arrived") and advice(tab).starts_with("Refused. The call at 3 was ")

  enter(tab, "Stopping plateau in m/s²", "0.8")
  expect tab.count(css(".call:not(.refused)")) == 2 and next_stop(tab) == "5"
}

test "a call is judged again even if the car was running when its trip got shorter" {
  tab = open_tab("/")
  tab.set_frame_rate(10)
  enter(tab, "Speed limit in m/s", "0.5")
  press_floor(tab, "5", 40_000)
  tab.click("Run")
  enter(tab, "Speed limit in m/s", "2.5")
  wait(1s)
  expect advice(tab) == no_answer and tab.is_visible("Replay")
  enter(tab, "Speed limit in m/s", "0.5")
  expect advice(tab) == "Accepted. The call at 5 came with 3.911 s to spare."
}
