// The floors that the car serves. Heights are whole millimeters above the lowest floor.
import json { Json }
import unicode
import ./trip { Distance, max_distance, min_distance }

pub const max_floors = 40
pub const max_name_length = 4  // A name has to fit on a call button.

pub type Height = Int where 0 <= it <= max_distance
pub data Floor { name: Text, height: Height }

// The floors are listed from the bottom up, and any two of them are a trip apart.
pub type Building { pub readonly floors: List<Floor> }
  claim 2 <= @floors.size <= max_floors and @floors[0].height == 0
  // allow(slow-guard): The claim above keeps the list short.
  claim every upper in 0..@floors.size {
    every lower in 0..upper { are_distinct(@floors[lower], @floors[upper]) }
  }
  claim every floor in @floors { is_name(floor.name) }

pub Building is Json

pub table Refusal | message: Str {
  too_few         | "A building needs at least two floors."
  too_many        | "A building can have up to 40 floors."
  too_close       | "Each floor has to be at least 100 mm above the one below."
  too_tall        | "The top floor can be up to 1,000,000 mm above the lowest."
  lowest_is_zero  | "Heights are measured from the lowest floor."
  bad_name        | "Give the floor a name of 1 to 4 characters."
  name_taken      | "Another floor has that name."
}

fn is_name(name: Str) -> Bool { not name.is_blank() and name.char_count() <= max_name_length }

fn are_distinct(lower: Floor, upper: Floor) -> Bool {
  lower.height + min_distance <= upper.height and lower.name != upper.name
}

spec fn is_building(floors: [Floor]) -> Bool {
  2 <= floors.size <= 40 and floors[0].height == 0 and every upper, floor in floors {
    is_name(floor.name) and every below in floors[..upper] {
      below.height + 100 <= floor.height and below.name != floor.name
    }
  }
}

// Every change comes through here.
pub fn of(floors: [Floor]) -> Building fails Refusal {
  claim succeeds == is_building(floors)
  claim if succeeds { result.floors == floors }

  if floors.size < 2 { fail Refusal.too_few }
  if floors.size > max_floors { fail Refusal.too_many }
  if floors[0].height != 0 { fail Refusal.lowest_is_zero }
  if not floors.all(floor => is_name(floor.name)) { fail Refusal.bad_name }
  for upper, floor in floors {
    for below in floors[..upper] {
      if below.height + min_distance > floor.height { fail Refusal.too_close }
      if below.name == floor.name { fail Refusal.name_taken }
    }
  }

  Building { floors: floors.list() }
}

pub fn Building.top(self) -> Size { @floors.size - 1 }

pub fn Building.distance(self, from: Size, to: Size) -> Distance {
  require from < @floors.size, to < @floors.size, from != to
  claim never panics
  claim @floors[min(from, to)].height + result == @floors[max(from, to)].height

  (@floors[to].height - @floors[from].height).abs()
}

// How far a floor is above the one below it. The lowest has none.
pub fn Building.rise(self, index: Size) -> Distance? {
  if index == 0 { none } else { @distance(index - 1, index) }
}

fn height_of(millimeters: Int) -> Height {
  if millimeters < 0 { fail Refusal.too_close }
  Height.of(millimeters) else fail Refusal.too_tall
}

// Moves one floor, and leaves the others where they are.
pub fn Building.with_height(self, index: Size, millimeters: Int) -> Building {
  require index < @floors.size
  claim succeeds
    == if index == 0 {
      millimeters == 0
    } else {
      @floors[index - 1].height + 100 <= millimeters
        and millimeters <= if index == @top() { 1_000_000 } else { @floors[index + 1].height - 100 }
    }

  claim if succeeds {
    result.floors.size == @floors.size and every at, floor in result.floors {
      floor.name == @floors[at].name
        and floor.height == if at == index { millimeters } else { @floors[at].height }
    }
  }

  var floors = @floors
  floors[index].height = height_of(millimeters)
  of(floors)
}

// Makes one story taller or shorter, which moves all the floors above it.
pub fn Building.with_rise(self, index: Size, millimeters: Int) -> Building {
  require index < @floors.size
  claim succeeds
    == (index > 0
      and 100 <= millimeters
      and @floors[index - 1].height + millimeters + @floors[@top()].height - @floors[index].height
        <= 1_000_000)
  claim if succeeds {
    result.floors.size == @floors.size and every at, floor in result.floors {
      floor.name == @floors[at].name
        and result.rise(at) == if at == index { Distance.of(millimeters) } else { @rise(at) }
    }
  }

  before = @rise(index) else fail Refusal.lowest_is_zero
  change = height_of(millimeters) - before
  var floors = @floors
  for edit floor in floors[index..] { floor.height = height_of(floor.height + change) }
  of(floors)
}

pub fn Building.with_name(self, index: Size, name: Str) -> Building {
  require index < @floors.size
  claim if succeeds {
    result.floors.size == @floors.size and every at, floor in result.floors {
      floor.height == @floors[at].height and (at == index or floor.name == @floors[at].name)
    }
  }

  var floors = @floors
  floors[index].name = unicode.trim(name)
  of(floors)
}

// Repeats the top story, and names the new floor by the next number that's free.
pub fn Building.with_new_top(self) -> Building {
  claim if succeeds {
    result.floors.size == @floors.size + 1 and result.floors[..@floors.size] == @floors[..]
  }

  top = @floors[@top()]
  var number = if top.name.to_int() is some(last) and last < 9000 { last + 1 } else { @floors.size }
  while @floors.any(floor => floor.name == "{number}") { number += 1 }
  height = height_of(top.height + @distance(@top() - 1, @top()))
  of(@floors + [Floor { name: "{number}", height }])
}

// The car no longer stops at this floor. The others stay as far apart as they were.
pub fn Building.without(self, index: Size) -> Building {
  require index < @floors.size
  claim succeeds == (@floors.size > 2)
  spec kept = @floors[..index] + @floors[index + 1..]
  claim if succeeds {
    result.floors.size == kept.size and every at, floor in result.floors {
      floor.name == kept[at].name and floor.height == kept[at].height - kept[0].height
    }
  }

  var floors = @floors
  _ = floors.remove(index)
  lowest = floors[0].height
  for edit floor in floors { floor.height -= lowest }
  of(floors)
}
