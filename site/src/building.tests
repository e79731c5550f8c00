import ./samples { house }

fn heights(building: Building) -> List<Int> { building.floors.map(floor => Int(floor.height)) }

test "a new rise moves the floors above, and a new height moves just one" {
  expect heights(house().with_rise(3, 3001)) == [0, 250, 2000, 5001, 11_251, 21_251]
  expect heights(house().with_height(3, 3001)) == [0, 250, 2000, 3001, 10_000, 20_000]
}

test "floors can't meet, cross or go too high" {
  expect heights(house().with_height(3, 9900))[3] == 9900
  expect house().with_height(3, 9901) fails Refusal.too_close
  expect house().with_height(3, 15_000) fails Refusal.too_close
  expect house().with_height(0, 5) fails Refusal.lowest_is_zero
  expect house().with_rise(1, 99) fails Refusal.too_close
  expect house().with_rise(1, Int.min_value()) fails Refusal.too_close
  expect heights(house().with_rise(5, 990_000))[5] == 1_000_000
  expect house().with_rise(5, 990_001) fails Refusal.too_tall
  expect house().with_rise(5, Int.max_value()) fails Refusal.too_tall
}

test "each floor has a short name of its own" {
  expect house().with_name(1, " Café ").floors[1].name == "Café"
  expect house().with_name(1, "G") fails Refusal.name_taken
  expect house().with_name(1, " ") fails Refusal.bad_name
  expect house().with_name(1, "Lobby") fails Refusal.bad_name
}

test "a space that comes with a pasted name doesn't make it another name" {
  expect house().with_name(1, "G\u{a0}") fails Refusal.name_taken
  expect house().with_name(1, "\u{3000}Roof\u{feff}").floors[1].name == "Roof"
}

test "a new top floor repeats the story below it" {
  expect house().with_new_top().floors[6] == Floor { name: "5", height: 30_000 }
  expect house().with_name(0, "5").with_new_top().floors[6].name == "6"

  var tower = house()
  while tower.floors.size < max_floors { tower = tower.with_new_top() }
  expect tower.with_new_top() fails Refusal.too_many
}

test "removing a floor leaves the others as far apart as they were" {
  expect heights(house().without(2)) == [0, 250, 3750, 10_000, 20_000]
  expect heights(house().without(0)) == [0, 1750, 3500, 9750, 19_750]
  expect of(house().floors[..2]).without(0) fails Refusal.too_few
}

test "a saved building whose floors are out of order can't be read" {
  text = json.encode(house())
  expect json.try_decode<Building>(text) == house()
  expect json.try_decode<Building>(text.replace("3750", "1999")) is none
}
