import test_tabs { css, open_tab }
import ./helpers { pull, summary }

with test_tabs

test "the table has the time from each floor to each other one" {
  tab = open_tab("/")
  expect tab.count(css(".matrix td button")) == 12 * 11

  // These were worked out from the continuous equations, and rounded up to a millisecond. G is the
  // tenth row down.
  expect tab.texts(css(".matrix td button"))[9 * 11..10 * 11]
    == ["5.41", "3.55", "5.80", "7.07", "8.47", "9.93", "11.39", "12.75", "14.12", "15.49", "17.58"]
  expect tab.texts(css(".matrix .hop[aria-label]")) == ["3.55", "3.55"]
  expect tab.texts(css(".matrix dd")) == ["9.922 s", "19.117 s", "23 of 66 pairs"]
}

test "choosing a time shows that trip" {
  tab = open_tab("/")
  tab.click("3 to G")
  expect (tab.value("From"), tab.value("To")) == ("6", "2")
  expect tab.texts(css(".matrix [aria-pressed=true]")) == ["9.93"]
  expect summary(tab)[0] == "9.927 s"
}

test "the times follow the shape" {
  tab = open_tab("/")
  tab.type("Speed limit", "1")

  // At 1 m/s, the start and the stop lose 1 s and 1.254 s.
  expect tab.texts(css(".matrix [aria-pressed=true]")) == ["27.64"]
}

test "the times follow a drag as it goes, or in a tall building once it ends" {
  tab = open_tab("/")
  chosen = css(".matrix [aria-pressed=true]")
  pull(tab, "starting", "plateau", 0.0, 0.5 / 1.44)

  // At 0.5 m/s², the start loses 2.75 s in place of 1.75 s.
  expect tab.texts(chosen) == ["15.12"]
  tab.press("escape")
  tab.pointer_up()

  for _ in 0..5 { tab.click("Add a floor on top") }
  pull(tab, "starting", "plateau", 0.0, 0.5 / 1.44)
  expect tab.texts(chosen) == ["14.12"] and summary(tab)[0] == "15.119 s"
  tab.pointer_up()
  expect tab.texts(chosen) == ["15.12"]
}
