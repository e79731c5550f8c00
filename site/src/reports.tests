import ./samples { even, house, lopsided }

fn rows(text: Str) -> List<Text> {
  text.trim().split_text("\r\n").list()[1..].map(row => Text(row))
}

// The floors are G, 2 and 3, at 0, 3,750 and 10,000 mm.
fn three_floors() -> Design {
  Design { shape: even, building: house().without(5).without(2).without(1) }
}

test "there's a row for each trip, in each direction" {
  expect rows(trip_times(three_floors())) == [
    "G,2,3750,5.000,1.500,1.000,1.000,1.000,Plateaus trimmed",
    "G,3,10000,8.000,2.000,1.000,1.000,1.000,Reaches full speed",
    "2,G,3750,5.000,1.500,1.000,1.000,1.000,Plateaus trimmed",
    "2,3,6250,6.125,2.000,1.000,1.000,1.000,Reaches full speed",
    "3,G,10000,8.000,2.000,1.000,1.000,1.000,Reaches full speed",
    "3,2,6250,6.125,2.000,1.000,1.000,1.000,Reaches full speed",
  ]
}

test "each peak is in its own column" {
  expect rows(trip_times(Design { shape: lopsided, building: house() }))[4]
    == "G,4,20000,14.235,2.000,1.000,0.500,2.000,Reaches full speed"
}

test "there's a row for each floor that each trip passes" {
  expect rows(late_calls(three_floors())) == ["G,3,2,1.500,5.000", "3,G,2,3.125,6.125"]
}
