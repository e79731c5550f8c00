// Every trip and every last moment, as spreadsheets.
import csv
import ./design { Design }
import ./figures
import ./flight { Flight }
import ./journey
import ./motion
import ./ride { Ride }

fn all_rides(drawn: Design) -> List<Ride> {
  var rides = List<Ride>()
  for from in 0..drawn.building.floors.size {
    for to in 0..drawn.building.floors.size {
      if from != to { rides.push(Ride(drawn.shape, drawn.building, from, to)) }
    }
  }

  rides
}

// This mark at the front tells Excel that the file is in UTF-8.
const utf8_mark = "\u{feff}"

// A name such as -1, which a spreadsheet reads as a number and shows just as it was written.
fn is_basement(name: Str) -> Bool {
  digits = name.strip_prefix("-") else return false
  not digits.is_empty() and digits[0] != '0' and digits.bytes.all(digit => digit.is_digit())
}

// A writer treats a whole column alike, so each row has a writer of its own.
fn row(names: [Text], others: [Text]) -> Text {
  // Nothing in a row can run as a formula, whatever the floors are called.
  claim csv.is_formula_free(result)

  formats = names.map(name => if is_basement(name) { csv.ColumnFormat.general } else { :words })
  var sheet = csv.Writer.for_people(',', formats)
  sheet.write_row(names + others)
  sheet.take_text()
}

pub fn trip_times(drawn: Design) -> Text {
  floors = drawn.building.floors
  var file = utf8_mark + row(
    [],
    [
      "From", "To", "Distance (mm)", "Time (s)", "Top speed (m/s)", "Peak acceleration (m/s²)",
      "Peak braking (m/s²)", "Peak jerk (m/s³)", "Fit", "Door to door (s)",
    ],
  )

  for going in all_rides(drawn) {
    file += row(
      [floors[going.from].name, floors[going.to].name],
      [
        "{going.trip.distance}",
        figures.seconds(going.trip.duration()),
        motion.top_speed(going.trip).to_fixed(3),
        motion.peak_acceleration(going.trip).to_fixed(3),
        motion.peak_braking(going.trip).to_fixed(3),
        motion.of(going.trip).peak_jerk().to_fixed(3),
        going.trip.kind().label,
        figures.seconds(drawn.doors.door_to_door(going.trip.duration())),
      ],
    )
  }

  file
}

pub fn late_calls(drawn: Design) -> Text {
  floors = drawn.building.floors
  var file =
    utf8_mark + row([], ["From", "To", "Floor passed", "Call by (s)", "Arrives (s)", "Costs (s)"])
  for going in all_rides(drawn) {
    for moment in Flight(going, 0).last_moments() {
      file += row(
        [floors[going.from].name, floors[going.to].name, floors[moment.floor].name],
        [
          figures.seconds(moment.time),
          figures.seconds(moment.flight.arrives),
          figures.seconds(journey.cost_of_stop(going, drawn.doors, moment.floor)),
        ],
      )
    }
  }

  file
}
