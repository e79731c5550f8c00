import test_tabs { BrowserTab, css, open_tab }
import ./helpers { check_accepted, enter, listed_stops, note, press_floor, readings }

with test_tabs

fn column(tab: BrowserTab, number: Int) -> List<Text> {
  tab.texts(css(".late-calls td:nth-child({number})"))
}

test "each floor that's passed has its last moment, and the car's state then" {
  tab = open_tab("/")
  tab.type("To", "3")
  expect column(tab, 1) == ["M", "1", "2"]
  expect column(tab, 2) == ["1.657", "2.224", "4.274"]

  // By then the car has gone 711, 1,528 and 6,310 mm.
  expect column(tab, 3) == ["3,909", "6,077", "4,945"]
  expect column(tab, 4) == ["1.16", "1.72", "2.50"]
  expect column(tab, 5) == ["5.797", "7.072", "8.467"]
}

test "going down, the floors are listed from the top" {
  tab = open_tab("/")
  tab.click("M to B")
  expect tab.is_visible("From M to B")
  expect (column(tab, 1), column(tab, 2)) == (["G", "D"], ["1.657", "1.892"])
}

test "a trip to the next floor says that it passes none" {
  tab = open_tab("/")
  tab.type("To", "M")
  expect tab.is_visible("This trip passes no floors. Choose a longer one.")
}

test "every listed moment is one at which the call is accepted" {
  tab = open_tab("/")
  for floor in column(tab, 1) {
    tab.click("Call {floor} at the last moment")
    expect tab.is_visible("Accepted. The call at {floor} came with 0.000 s to spare.")
  }

  expect readings(tab)[4] == "8.560 s"
}

test "each floor costs what it would as the only stop, whatever has been called" {
  tab = open_tab("/")
  expect tab.texts(css(".late-calls th")).last() == "Costs (s)"
  expect column(tab, 6) == ["11.449", "11.530", "11.465", "11.465", "11.537", "11.303"]
  direct = tab.texts(css(".late-calls td"))
  tab.click("Call 2 at the last moment")
  expect tab.texts(css(".late-calls td")) == direct
  enter(tab, "Dwell time in s", "4")
  expect column(tab, 6)[0] == "12.449"
}

test "choosing a time forgets the earlier presses and the later ones" {
  tab = open_tab("/")
  press_floor(tab, "4", 1000)
  press_floor(tab, "5", 12_000)
  tab.click("Call 2 at the last moment")
  tab.type("Clock", "13000")
  expect tab.texts(css(".stop button")) == ["2"] and tab.count(css(".call")) == 1
}

test "after a call on the way down, the building follows the journey and the table the direct trip" {
  tab = open_tab("/")
  tab.click("6 to G")
  check_accepted(tab, "3", 1000, "2.964")
  expect listed_stops(tab) == ["3 8.157 15.657"]
  expect ["5", "4", "2", "1", "M"].map(floor => note(tab, floor))
    == ["1.378", "2.089", "17.092", "17.828", "19.543"].map(time => "call by {time} s")
  expect tab.texts(css(".late-calls td")).chunks(6).map(row => row.join(" "))[3]
    == "2 5.424 4,945 2.50 9.617 11.465"
}
