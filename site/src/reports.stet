// Every trip and every last moment, as spreadsheets.
import csv
import ./design { Design }
import ./figures
import ./motion
import ./ride { Ride }

fn all_rides(drawn: Design) -> List<Ride> {
  var rides = List<Ride>()
  for from in 0..drawn.building.floors.size {
    for to in 0..drawn.building.floors.size {
      if from != to { rides.push(Ride(drawn.shape, drawn.building, from, to)) }
    }
  }

  rides
}

// The mark at the front tells Excel that the file is in UTF-8.
fn finish(take sheet: csv.Writer) -> Text { "\u{feff}{sheet.take_text()}" }

pub fn trip_times(drawn: Design) -> Text {
  floors = drawn.building.floors
  var sheet = csv.Writer.for_people(',', [:words, :words])
  sheet.write_row([
    "From", "To", "Distance (mm)", "Time (s)", "Top speed (m/s)", "Peak acceleration (m/s²)",
    "Peak braking (m/s²)", "Peak jerk (m/s³)", "Fit",
  ])

  for going in all_rides(drawn) {
    sheet.write_row([
      floors[going.from].name,
      floors[going.to].name,
      "{going.trip.distance}",
      figures.seconds(going.trip.duration()),
      motion.top_speed(going.trip).to_fixed(3),
      motion.peak_acceleration(going.trip).to_fixed(3),
      motion.peak_braking(going.trip).to_fixed(3),
      motion.of(going.trip).peak_jerk().to_fixed(3),
      going.trip.kind().label,
    ])
  }

  finish(sheet)
}

pub fn late_calls(drawn: Design) -> Text {
  floors = drawn.building.floors
  var sheet = csv.Writer.for_people(',', [:words, :words, :words])
  sheet.write_row(["From", "To", "Floor passed", "Call by (s)", "Arrives (s)"])
  for going in all_rides(drawn) {
    for cutoff in going.cutoffs() {
      sheet.write_row([
        floors[going.from].name,
        floors[going.to].name,
        floors[cutoff.floor].name,
        figures.seconds(cutoff.time),
        figures.seconds(cutoff.trip.duration()),
      ])
    }
  }

  finish(sheet)
}
