// The trip between every pair of floors.
import ./building { Building }
import ./shape { Shape }
import ./trip { Distance, Kind }

pub data Entry { duration: Int, kind: Kind }

// A trip is the same up and down, so each floor has entries only for the floors below it.
pub type Timetable { rows: List<List<Entry>> }

spec fn entry_for(shape: Shape, distance: Distance) -> Entry {
  planned = trip.plan(shape, distance)
  Entry { duration: planned.duration(), kind: planned.kind() }
}

pub fn of(shape: Shape, building: Building) -> Timetable {
  claim never panics
  claim every from in 0..building.floors.size {
    every to in 0..building.floors.size {
      result.between(from, to)
        == if from == to { none } else { some(entry_for(shape, building.distance(from, to))) }
    }
  }

  // Most trips only cruise for less than the longest one does, and this finds those without a
  // search.
  longest = trip.plan(shape, building.distance(0, building.top()))
  rows = List.filled_by(building.floors.size, upper => List.filled_by(upper, lower => {
    planned = longest.cut_short(building.distance(lower, upper))
    Entry { duration: planned.duration(), kind: planned.kind() }
  }))

  Timetable { rows }
}

// Returns none from a floor to itself, or for a floor that isn't there.
pub fn Timetable.between(self, from: Size, to: Size) -> Entry? {
  (try @rows.get(max(from, to))).get(min(from, to))
}

pub data Totals { pairs: Int, trimmed: Int, average: Int, longest: Int }

pub fn Timetable.totals(self) -> Totals {
  entries = @rows.flat_map(row => row)
  Totals {
    pairs: entries.size,
    trimmed: entries.count(entry => entry.kind != :full),
    average: (entries.sum(entry => entry.duration) + entries.size / 2) / entries.size,
    longest: entries.map(entry => entry.duration).max() else panic("a building has two floors"),
  }
}
