// How long the doors take at a stop.
import json { Json }
import ./shape { Hundredths }

pub const least: Hundredths = 0
pub const most: Hundredths = 60

// In seconds.
pub type DoorTime = Hundredths where least <= it <= most

pub data Doors { opening: DoorTime, dwell: DoorTime, closing: DoorTime }

pub Doors is Json

pub const usual = Doors { opening: 2, dwell: 3, closing: 2.5 }

pub table Stage | label: Str | state: Str {
  opening       | "Opening"  | "opening"
  dwell         | "Dwell"    | "open"
  closing       | "Closing"  | "closing"
}

pub fn Doors.time(self, stage: Stage) -> DoorTime {
  match stage {
    :opening => @opening
    :dwell => @dwell
    :closing => @closing
  }
}

// Sets one time, as near to the wanted one as the range allows.
pub fn Doors.with_time(self, stage: Stage, wanted: Hundredths) -> Doors {
  claim result.time(stage) == if wanted < 0 { 0 } else if wanted > 60 { 60 } else { wanted }
  claim every other: Stage { other == stage or result.time(other) == @time(other) }

  allowed = wanted.clamp(least, most)
  match stage {
    :opening => Doors { ..self, opening: allowed }
    :dwell => Doors { ..self, dwell: allowed }
    :closing => Doors { ..self, closing: allowed }
  }
}

// From here on, times are in milliseconds.
pub fn Doors.duration(self, stage: Stage) -> Int { @time(stage).units * 10 }

// How long after the car's arrival a stage is over.
pub fn Doors.ends(self, stage: Stage) -> Int {
  match stage {
    :opening => @duration(:opening)
    :dwell => @duration(:opening) + @duration(:dwell)
    :closing => @cycle()
  }
}

pub fn Doors.begins(self, stage: Stage) -> Int { @ends(stage) - @duration(stage) }

// How long the car stands at a stop.
pub fn Doors.cycle(self) -> Int {
  claim result == 10 * (@opening.units + @dwell.units + @closing.units)

  @duration(:opening) + @duration(:dwell) + @duration(:closing)
}

// From when the doors start to close until they're fully open again, with a trip in between.
pub fn Doors.door_to_door(self, trip_time: Int) -> Int {
  @duration(:closing) + trip_time + @duration(:opening)
}

// What the doors are doing so long after the car's arrival. It's none if they're fully shut.
pub fn Doors.stage_after(self, elapsed: Int) -> Stage? {
  claim (result is none) == not 0 <= elapsed < @cycle()
  claim if result is some(stage) { @begins(stage) <= elapsed < @ends(stage) }

  if not 0 <= elapsed < @cycle() { return none }
  if elapsed < @ends(:opening) { return :opening }
  if elapsed < @ends(:dwell) { :dwell } else { :closing }
}
