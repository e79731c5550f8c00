import ./building { Floor }
import ./samples { even, house, lopsided }
import ./doors

fn rows(text: Str) -> List<Text> {
  text.trim().split_text("\r\n").list()[1..].map(row => Text(row))
}

// The floors are G, 2 and 3, at 0, 3,750 and 10,000 mm.
fn three_floors() -> Design {
  Design { shape: even, building: house().without(5).without(2).without(1) }
}

test "there's a row for each trip, in each direction" {
  expect rows(trip_times(three_floors())) == [
    "G,2,3750,5.000,1.500,1.000,1.000,1.000,Plateaus trimmed,9.500",
    "G,3,10000,8.000,2.000,1.000,1.000,1.000,Reaches full speed,12.500",
    "2,G,3750,5.000,1.500,1.000,1.000,1.000,Plateaus trimmed,9.500",
    "2,3,6250,6.125,2.000,1.000,1.000,1.000,Reaches full speed,10.625",
    "3,G,10000,8.000,2.000,1.000,1.000,1.000,Reaches full speed,12.500",
    "3,2,6250,6.125,2.000,1.000,1.000,1.000,Reaches full speed,10.625",
  ]
}

test "each peak is in its own column" {
  expect rows(trip_times(Design { shape: lopsided, building: house() }))[4]
    == "G,4,20000,14.235,2.000,1.000,0.500,2.000,Reaches full speed,18.735"
}

test "there's a row for each floor that each trip passes" {
  expect rows(late_calls(three_floors()))
    == ["G,3,2,1.500,5.000,10.625", "3,G,2,3.125,6.125,10.625"]
}

test "the last columns use the design's own door times" {
  drawn = Design { ..three_floors(), doors: doors.Doors { opening: 0.01, dwell: 40, closing: 0.2 } }
  expect csv.rows(trip_times(drawn), ',')[..2].map(cells => cells[9])
    == ["Door to door (s)", "5.210"]
  expect csv.rows(late_calls(drawn), ',')[..2].map(cells => cells[5]) == ["Costs (s)", "43.335"]
}

// Every name of up to three of these characters, and every name of four that starts with a minus.
fn odd_names() -> List<Text> {
  ones = "-|+|=|@|0|1|.|,|;|'|\"|e| |١".split('|').list().map(it => Text(it))
  twos = ones.flat_map(first => ones.map(rest => first + rest))
  threes = ones.flat_map(first => twos.map(rest => first + rest))
  (ones + twos + threes + threes.map(rest => "-{rest}")).filter(name => not name.is_blank())
}

// A negative number that's written the usual way is left alone. The rest is up to the library.
fn cell_for(name: Str) -> Text {
  if name.to_int() is some(number) and number < 0 and name == "{number}" { return name }
  var sheet = csv.Writer.for_people(',', [:words])
  sheet.write_row([name])
  csv.rows(sheet.take_text(), ',')[0][0]
}

fn name_cells(file: Str, columns: Size) -> List<List<Text>> {
  csv.rows(file, ',')[1..].map(row => row[..columns].list())
}

test "only a basement's name goes unmarked, whatever names share its row" {
  set_time_limit(120s)
  for name in odd_names() {
    floors = [
      Floor { name: "-9", height: 0 },
      Floor { name, height: 100 },
      Floor { name: "=A1", height: 200 },
    ]

    drawn = Design { shape: even, building: building.of(floors) }
    (low, middle, high) = (Text("-9"), cell_for(name), Text("'=A1"))
    expect name_cells(late_calls(drawn), 3) == [[low, high, middle], [high, low, middle]]
    expect name_cells(trip_times(drawn), 2)
      == [[low, middle], [low, high], [middle, low], [middle, high], [high, low], [high, middle]]
  }
}
