import random
import test_tabs { BrowserTab, css, open_tab }
import ./helpers { enter, press_floor, summary }

with test_tabs

test "a new rise moves the floors above, and the trip lands on the new height" {
  tab = open_tab("/")
  enter(tab, "Rise to 2 in mm", "3657")
  expect tab.value("Height of 1 in mm") == "11455" and tab.value("Height of 8 in mm") == "37887"
  expect summary(tab)[1] == "25,392 mm"
  tab.type("Clock", "14122")
  expect tab.texts(css(".lane.height b")) == ["29,242 mm"]
}

test "a new height moves one floor, and changes the rises on each side" {
  tab = open_tab("/")
  enter(tab, "Height of M in mm", "8,000")
  expect (tab.value("Rise to M in mm"), tab.value("Rise to 1 in mm")) == ("4150", "3455")
  expect summary(tab)[1] == "25,385 mm"
}

test "an entry that's refused goes back to what it was, and the page says why" {
  tab = open_tab("/")
  enter(tab, "Height of M in mm", "12000")
  expect tab.value("Height of M in mm") == "8470"
  expect tab.is_visible("Each floor has to be at least 100 mm above the one below.")

  enter(tab, "Name of M", "G")
  expect tab.value("Name of M") == "M" and tab.is_visible("Another floor has that name.")

  // This is in meters, by mistake.
  tab.type("Rise to M in mm", "4.6")
  tab.press("tab")
  expect tab.value("Rise to M in mm") == "4620"
}

test "a rise in meters is refused with a request for millimeters, which may have a comma" {
  tab = open_tab("/")
  enter(tab, "Rise to 1 in mm", "4.62")
  expect tab.is_visible("Use whole millimeters, as in 3650.")
  expect tab.value("Rise to 1 in mm") == "2985"
  enter(tab, "Rise to 1 in mm", "4,620")
  expect tab.value("Height of 1 in mm") == "13090"
}

test "a floor can be added, renamed and ridden to" {
  tab = open_tab("/")
  tab.click("Add a floor on top")
  tab.click("G to 9")
  enter(tab, "Name of 9", "Roof")
  expect tab.is_visible("From G to Roof") and summary(tab)[1] == "39,260 mm"
}

test "removing a floor keeps the trip between the same two, and forgets its presses" {
  tab = open_tab("/")
  press_floor(tab, "3", 1000)
  tab.click("Remove B")
  tab.type("Clock", "2000")
  expect tab.is_visible("From G to 6") and summary(tab)[..2] == ["14.119 s", "25,385 mm"]
}

test "renaming an end of the trip keeps the trip, even after the floors have shifted" {
  tab = open_tab("/")
  tab.click("Remove B")
  enter(tab, "Name of 6", "Six")
  expect tab.texts(css(".late-calls header p")) == ["From G to Six"]
  expect summary(tab)[1] == "25,385 mm"
}

// The model knows each floor by a number that no edit changes.
data Known { id: Int, name: Text }

fn ends(tab: BrowserTab, floors: [Known]) -> List<Int> {
  ["From", "To"].map(field => floors[tab.value(field).to_int() else panic("it's a place")].id)
}

test "no run of edits changes the trip while both of its floors are still there" {
  set_time_limit(120s)
  tab = open_tab("/")
  var floors = List<Known>(), earlier = List<List<Known>>(), rng = random.new(1)
  for id, name in "B D G M 1 2 3 4 5 6 7 8".split(' ').list() { floors.push(Known { id, name }) }

  for step in 0..40 {
    before = ends(tab, floors)

    // Half of the edits are to an end of the trip, since those are the ones that can lose it.
    id = if rng.below(2) == 0 { before[rng.below(2)] } else { floors[rng.below(floors.size)].id }
    place = floors.find_where(floor => floor.id == id) else panic("the floor is there")
    kind = rng.below(5)
    if kind == 0 and earlier.pop() is some(undone) {
      tab.click("Undo")
      floors = undone
    } else if kind <= 2 and floors.size > 3 {
      earlier.push(floors)
      tab.click("Remove {floors[place].name}")
      _ = floors.remove(place)
    } else {
      // A name that has fallen free is the likeliest to be mistaken for the floor that had it.
      name = ["G", "6", "n{step}"].first_where(free => floors.all(floor => floor.name != free))
        else panic("the last is new")
      earlier.push(floors)
      enter(tab, "Name of {floors[place].name}", name)
      floors[place].name = name
    }

    if before.all(end => floors.any(floor => floor.id == end)) {
      expect ends(tab, floors) == before
    }
  }
}

test "floors can be removed from under a moving car, down to the last two" {
  tab = open_tab("/")
  for name in "8 7 6 5 4 3 2 1 M G D".split(' ') {
    tab.click("Run")
    tab.click("Remove {name}")
  }

  expect tab.is_visible("A building needs at least two floors.")
  expect tab.is_visible("From B to D") and summary(tab)[1] == "2,700 mm"
}
