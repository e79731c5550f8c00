// How long the doors take at a stop.
import json { Json }
import ./shape { Hundredths }

pub const least: Hundredths = 0
pub const most: Hundredths = 60

// In seconds.
pub type DoorTime = Hundredths where least <= it <= most

pub data Doors { opening: DoorTime, dwell: DoorTime, closing: DoorTime }

pub Doors is Json

pub const usual = Doors { opening: 2, dwell: 3, closing: 2.5 }

pub table Stage | label: Str {
  opening | "Opening"
  dwell | "Dwell"
  closing | "Closing"
}

pub fn Doors.time(self, stage: Stage) -> DoorTime {
  match stage {
    :opening => @opening
    :dwell => @dwell
    :closing => @closing
  }
}

// Sets one time, as near to the wanted one as the range allows.
pub fn Doors.with_time(self, stage: Stage, wanted: Hundredths) -> Doors {
  claim result.time(stage) == if wanted < 0 { 0 } else if wanted > 60 { 60 } else { wanted }
  claim every other: Stage { other == stage or result.time(other) == @time(other) }

  allowed = wanted.clamp(least, most)
  match stage {
    :opening => Doors { ..self, opening: allowed }
    :dwell => Doors { ..self, dwell: allowed }
    :closing => Doors { ..self, closing: allowed }
  }
}
