// All that the engineer has entered, and some examples to start from.
import json { Json }
import ./building { Building, Floor }
import ./doors { Doors, usual }
import ./shape { Curve, Limits, Shape }

// A design that was saved before there were door times gets the usual ones.
pub data Design { shape: Shape, building: Building, doors: Doors = usual }

pub Design is Json

pub table Example | label: Str {
  office          | "Office block"
  hospital        | "Hospital, with a gentle ride"
  tower           | "Tower, with an express zone"
  warehouse       | "Warehouse, with a rough ride"
}

pub fn Example.design(self) -> Design {
  match self {
    :office => office
    :hospital => hospital
    :tower => tower
    :warehouse => warehouse
  }
}

pub const office = Design {
  shape: Shape {
    limits: Limits { speed: 2.5, acceleration: 1.2, jerk: 1.6 },
    starting: Curve { build: 1, plateau: 1, ease: 1 },
    stopping: Curve { build: 1, plateau: 0.8, ease: 0.6 },
  },
  building: stacked("B D G M 1 2 3 4 5 6 7 8", [
    2700, 1150, 4620, 2985, 3650, 3650, 3650, 3415, 3415, 3415, 5230,
  ]),
}

const hospital = Design {
  shape: Shape {
    limits: Limits { speed: 1.6, acceleration: 0.8, jerk: 0.8 },
    starting: Curve { build: 0.4, plateau: 0.6, ease: 0.5 },
    stopping: Curve { build: 0.5, plateau: 0.5, ease: 0.3 },
  },
  building: stacked("Lab ER G 1 2 ICU 4 Heli", [4150, 860, 5400, 4480, 4480, 5125, 7300]),
}

const tower = Design {
  shape: Shape {
    limits: Limits { speed: 7, acceleration: 1.2, jerk: 1.6 },
    starting: Curve { build: 0.8, plateau: 1.1, ease: 0.8 },
    stopping: Curve { build: 0.8, plateau: 1, ease: 0.55 },
  },
  building: stacked("P G 2 30 31 32 33 34 35 36 37 38 39 40 Bar Sky", [
    5200, 9150, 112_400, 6100, 3950, 3950, 3950, 3950, 7825, 3950, 3950, 3950, 4400, 8350, 21_600,
  ]),
}

const warehouse = Design {
  shape: Shape {
    limits: Limits { speed: 1, acceleration: 1.5, jerk: 6 },
    starting: Curve { build: 5, plateau: 1.2, ease: 5 },
    stopping: Curve { build: 6, plateau: 1.4, ease: 4 },
  },
  building: stacked("Yard Dock 1 1½ 2 3", [1220, 4875, 430, 3960, 3355]),
}

// Stacks up floors from their names, and the rise from each one to the next.
fn stacked(names: Str, rises: [Int]) -> Building {
  var floors = List<Floor>()
  for index, name in names.split(' ').list() {
    floors.push(Floor { name, height: rises[..index].sum() })
  }

  building.of(floors) catch refusal { panic("an example is wrong: {refusal.name}") }
}
