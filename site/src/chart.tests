import test_tabs { BrowserTab, css, open_tab, wait }
import ./helpers { clock, enter, points, press_floor, readings, summary }

with test_tabs

// From G to 6 is 25,385 mm. The start takes 3.5 s and 4.375 m, and the stop 4.192 s and 4.944 m,
// which leaves 6.4263 s of cruising.
test "the first trip's figures are right" {
  tab = open_tab("/")
  expect summary(tab) == ["14.119 s", "25,385 mm", "2.50 m/s", "Reaches full speed"]
  expect readings(tab) == ["3,850 mm", "0.00 m/s", "0.00 m/s²", "0.00 m/s³", "0.000 s"]
  tab.type("Clock", "3000")
  expect readings(tab) == ["6,996 mm", "2.38 m/s", "0.50 m/s²", "−1.00 m/s³", "3.000 s"]
}

test "each lane is drawn from its own quantity, between its limits" {
  tab = open_tab("/")

  // The start ends 3.5 s into 14.119 s, and 4.375 m into 25.385 m.
  expect points(tab, ".lane.height .trace.starting").last() == "24.789,82.765"
  expect points(tab, ".lane.height .trace.stopping").last() == "99.995,0"
  expect points(tab, ".lane.speed .trace.cruising").all(point => point.ends_with(",0"))

  // At 1 s, the acceleration is 1 of 1.2 m/s², and the jerk drops from 1 of 1.6 m/s³ to none.
  expect points(tab, ".lane.acceleration .trace.starting").has("7.083,8.333")
  expect points(tab, ".lane.jerk .trace.starting").filter(it => it.starts_with("7.083,"))
    == ["7.083,18.75", "7.083,50"]
  expect tab.texts(css(".lane.height .value")) == ["G", "M", "1", "2", "3", "4", "5", "6"]
}

test "the car runs in real time, and stops at its floor's exact height" {
  tab = open_tab("/")
  tab.set_frame_rate(10)
  tab.click("Run")
  wait(5s)
  tab.click("Pause")
  paused = readings(tab)
  expect 4800 <= clock(tab) <= 5000
  wait(1s)
  expect readings(tab) == paused

  tab.click("4×")
  tab.click("Run")
  wait(3s)
  expect readings(tab) == ["29,235 mm", "0.00 m/s", "0.00 m/s²", "0.00 m/s³", "14.119 s"]
  tab.click("Replay")
  expect readings(tab)[0] == "3,850 mm"
}

// The start and the stop each take 3 s and 3 m, which leaves exactly 12 ms of cruising.
test "a car that arrives on a whole millisecond is at rest" {
  tab = open_tab("/")
  enter(tab, "Speed limit in m/s", "2")
  enter(tab, "Stopping plateau in m/s²", "1")
  enter(tab, "Stopping ramp out in m/s³", "1")
  enter(tab, "Rise to M in mm", "6024")
  tab.type("To", "M")
  tab.type("Clock", "6012")
  expect readings(tab) == ["9,874 mm", "0.00 m/s", "0.00 m/s²", "0.00 m/s³", "6.012 s"]
}

test "a short hop says what it gave up, and turning it around takes the same time" {
  tab = open_tab("/")
  tab.type("To", "D")
  down = summary(tab)
  expect down[1..] == ["1,150 mm", "0.68 m/s", "No plateau left"]
  expect points(tab, ".lane.height .trace.starting")[0] == "0,0"

  tab.type("To", "G")
  expect (tab.value("From"), tab.value("To")) == ("1", "2")
  expect summary(tab) == down
  tab.type("From", "M")
  expect summary(tab)[3] == "Plateaus trimmed"
}

test "dragging across a lane moves the car" {
  tab = open_tab("/")
  plot = css(".lane.speed .plot")
  width = tab.bounding_box(plot).width
  tab.point_at(plot, 5.0, 10.0)
  expect tab.value("Clock") == "0"
  tab.pointer_down()
  tab.point_at(plot, width / 2.0, 10.0)
  tab.pointer_up()
  tab.point_at(plot, 5.0, 10.0)
  expect 7040 <= clock(tab) <= 7080
}

test "each floor's last moment is marked, with the way from there to the floor" {
  tab = open_tab("/")
  expect tab.texts(css(".last-moment text")) == ["M", "1", "2", "3", "4", "5"]
  tab.type("To", "1")

  // The trip takes 7.072 s. At 1.657 s it has gone 0.711 of 7.605 m, and M is at 4.620 m.
  expect tab.attribute(css(".last-moment circle"), "cx") == "23.43%"
  branch = points(tab, ".lane.height .branch")
  expect branch[0] == "23.43,90.651" and branch[branch.size - 1].ends_with(",39.25")
}

test "after a call, the chart covers the whole journey and shows the trip that was given up" {
  tab = open_tab("/")
  press_floor(tab, "M", 3000)
  expect tab.count(css(".abandoned")) == 0 and tab.texts(css(".call.refused text")) == ["call at M"]
  tab.click("Call at 3")

  // Of 25.584 s, the direct trip took 14.118. The car is at 3 from 9.926 s to 17.427 s.
  expect points(tab, ".lane.height .abandoned").last() == "55.184,0"
  expect points(tab, ".lane.height .trace.stopping").has("38.799,41.284")
  expect points(tab, ".lane.height .trace.starting").has("68.117,41.284")
  expect points(tab, ".lane.height .trace.stopping").last() == "99.997,0"
  expect tab.count(css(".last-moment.gone")) == 2
    and tab.texts(css(".last-moment.gone text")) == ["M"]

  // The last moment for 4 is 1.435 s after the car leaves 3, and its branch ends at that floor.
  expect tab.count(css(`.last-moment circle[cx="73.726%"]`)) == 1
  expect points(tab, `.lane.height .branch[d^="M73.726,"]`).last()?.ends_with(",26.906") == true
}

test "the clock keeps its scale when it's wound back past a call" {
  tab = open_tab("/")
  press_floor(tab, "4", 5000)
  tab.type("Clock", "4999")
  expect summary(tab)[0] == "14.119 s" and tab.attribute("Clock", "max") == "25656"
  tab.click("Call at 7")
  expect tab.attribute("Clock", "max") == "25656"
  tab.click("Call at 5")
  expect tab.attribute("Clock", "max") == "25422"
}

test "the clock keeps its scale when it's wound back past a cancellation" {
  tab = open_tab("/")
  for time in [5000, 6000] { press_floor(tab, "4", time) }
  for (time, duration) in [
    ("6000", "14.119 s"), ("5999", "25.656 s"), ("4999", "14.119 s"), ("25656", "14.119 s"),
  ] {
    tab.type("Clock", time)
    expect summary(tab)[0] == duration and tab.attribute("Clock", "max") == "25656"
  }

  expect readings(tab) == ["29,235 mm", "0.00 m/s", "0.00 m/s²", "0.00 m/s³", "25.656 s"]
  tab.click("Replay")
  expect tab.attribute("Clock", "max") == "14119"
}

test "after a cancellation, the car runs past that floor and the clock stops at its arrival" {
  tab = open_tab("/")
  tab.set_frame_rate(10)
  for time in [5000, 6000] { press_floor(tab, "4", time) }
  tab.type("Clock", "5500")
  tab.click("4×")
  tab.click("Run")
  wait(3s)
  expect readings(tab) == ["29,235 mm", "0.00 m/s", "0.00 m/s²", "0.00 m/s³", "14.119 s"]
  expect tab.is_visible("Replay")
}

fn place(tab: BrowserTab, selector: Str, name: Str) -> Text {
  tab.attribute(css(selector), name) else panic("it has no such attribute")
}

test "the limits, the playhead and the marks are each where they belong" {
  tab = open_tab("/")
  expect tab.texts(css(".lane:not(.height) .value")) == ["2.50", "1.20", "−1.20", "1.60", "−1.60"]

  press_floor(tab, "1", 2000)
  tab.type("Clock", "2100")

  // With that stop, the journey takes 25.649 s.
  expect place(tab, ".call line", "x1") == "7.798%"

  // The speed is 1.6 of 2.5 m/s, and the acceleration is 1 of 1.2 m/s².
  expect place(tab, ".speed circle.playhead", "cx") == "8.187%"
  expect place(tab, ".speed circle.playhead", "cy") == "36%"
  expect place(tab, ".acceleration circle.playhead", "cy") == "8.333%"

  // M's last moment is 0.711 m into 25.385 m.
  expect place(tab, ".last-moment:first-of-type circle", "cy") == "97.199%"
  expect points(tab, ".lane.speed .abandoned").has("13.646,0")
}

// Of 25.656 s, the stages begin at 11.387, 13.387 and 16.387 s, and the last ends at 18.887 s.
test "a stop has a band for each stage of the doors, with the car level across it" {
  tab = open_tab("/")
  expect tab.count(css(".band")) == 0
  press_floor(tab, "4", 5000)
  for (stage, from, to) in [
    ("opening", "44.383", "52.179"), ("dwell", "52.179", "63.872"), ("closing", "63.872", "73.616"),
  ] {
    expect points(tab, ".lane.jerk .band.{stage}")
      == ["{from},0", "{to},0", "{to},100", "{from},100"]
    expect points(tab, ".lane.height .trace.{stage}") == ["{from},26.906", "{to},26.906"]
    expect points(tab, ".lane.speed .trace.{stage}") == ["{from},100", "{to},100"]
  }
}

test "an early call's label stays on the chart" {
  tab = open_tab("/")
  press_floor(tab, "4", 1)
  expect tab.bounding_box(css(".call text")).x >= tab.bounding_box(css(".lane.speed .plot")).x
}

// The clock has room for 25.656 s.
test "a cancellation is marked apart from a call, and so is one that came too late" {
  tab = open_tab("/")
  press_floor(tab, "4", 5000)
  press_floor(tab, "4", 6000)
  expect place(tab, ".call:not(.refused) line", "x1") == "19.489%"
  expect place(tab, ".cancellation:not(.refused) line", "x1") == "23.386%"
  expect tab.texts(css(":is(.call, .cancellation) text")) == ["4 canceled"]

  // What's drawn is the direct trip, with 4 among the floors that it passes.
  expect points(tab, ".lane.height .trace.stopping").last() == "55.029,0"
  expect tab.texts(css(".last-moment:not(.gone) text")) == ["4", "5"]

  tab.type("Clock", "5999")
  expect tab.count(css(".cancellation")) == 0 and tab.texts(css(".call text")) == ["call at 4"]

  // Canceling 4 and calling it again erases the later cancellation.
  for _ in 0..2 { tab.click("Call at 4") }
  press_floor(tab, "4", 8000)
  expect place(tab, ".cancellation.refused line", "x1") == "31.182%"
  expect tab.texts(css(":is(.call, .cancellation) text")) == ["too late to cancel 4"]
}

test "on a phone, a cancellation's label stays on the chart" {
  tab = open_tab("/")
  tab.resize(360, 740)
  press_floor(tab, "M", 1)
  press_floor(tab, "M", 3000)
  (label, plot) =
    (tab.bounding_box(css(".cancellation text")), tab.bounding_box(css(".speed .plot")))
  expect plot.x <= label.x and label.x + label.width <= plot.x + plot.width
}

test "the clock fits on a laptop's first screen" {
  tab = open_tab("/")
  tab.resize(1280, 800)
  clock = tab.bounding_box("Clock")
  expect clock.y + clock.height <= 800.0
}
