// All that the engineer has entered, and some examples to start from.
import json { Json }
import ./building { Building, Floor }
import ./shape { Curve, Limits, Shape }

pub data Design { shape: Shape, building: Building }

pub Design is Json

pub const office = Design {
  shape: Shape {
    limits: Limits { speed: 2.5, acceleration: 1.2, jerk: 1.6 },
    starting: Curve { build: 1, plateau: 1, ease: 1 },
    stopping: Curve { build: 1, plateau: 0.8, ease: 0.6 },
  },
  building: stacked("B D G M 1 2 3 4 5 6 7 8", [
    2700, 1150, 4620, 2985, 3650, 3650, 3650, 3415, 3415, 3415, 5230,
  ]),
}

// Stacks up floors from their names, and the rise from each one to the next.
fn stacked(names: Str, rises: [Int]) -> Building {
  var floors = List<Floor>()
  for index, name in names.split(' ').list() {
    floors.push(Floor { name, height: rises[..index].sum() })
  }

  building.of(floors) catch refusal { panic("an example is wrong: {refusal.name}") }
}
