import ./building { Floor }
import ./samples { even, house, lopsided }
import ./doors

fn rows(text: Str) -> List<Text> {
  text.trim().split_text("\r\n").list()[1..].map(row => Text(row))
}

// The floors are G, 2 and 3, at 0, 3,750 and 10,000 mm.
fn three_floors() -> Design {
  Design { shape: even, building: house().without(5).without(2).without(1) }
}

test "there's a row for each trip, in each direction" {
  expect rows(trip_times(three_floors())) == [
    "G,2,3750,5.000,1.500,1.000,1.000,1.000,Plateaus trimmed,9.500",
    "G,3,10000,8.000,2.000,1.000,1.000,1.000,Reaches full speed,12.500",
    "2,G,3750,5.000,1.500,1.000,1.000,1.000,Plateaus trimmed,9.500",
    "2,3,6250,6.125,2.000,1.000,1.000,1.000,Reaches full speed,10.625",
    "3,G,10000,8.000,2.000,1.000,1.000,1.000,Reaches full speed,12.500",
    "3,2,6250,6.125,2.000,1.000,1.000,1.000,Reaches full speed,10.625",
  ]
}

test "each peak is in its own column" {
  expect rows(trip_times(Design { shape: lopsided, building: house() }))[4]
    == "G,4,20000,14.235,2.000,1.000,0.500,2.000,Reaches full speed,18.735"
}

test "there's a row for each floor that each trip passes" {
  expect rows(late_calls(three_floors()))
    == ["G,3,2,1.500,5.000,10.625", "3,G,2,3.125,6.125,10.625"]
}

test "the last columns use the design's own door times" {
  drawn = Design { ..three_floors(), doors: doors.Doors { opening: 0.01, dwell: 40, closing: 0.2 } }
  expect csv.rows(trip_times(drawn), ',')[..2].map(cells => cells[9])
    == ["Door to door (s)", "5.210"]
  expect csv.rows(late_calls(drawn), ',')[..2].map(cells => cells[5]) == ["Costs (s)", "43.335"]
}

// Every name of up to three of these characters, and every name of four that starts with a minus.
fn odd_names() -> List<Text> {
  ones = "-|+|=|@|0|1|.|,|;|'|\"|e| |١".split('|').list().map(it => Text(it))
  twos = ones.flat_map(first => ones.map(rest => first + rest))
  threes = ones.flat_map(first => twos.map(rest => first + rest))
  (ones + twos + threes + threes.map(rest => "-{rest}")).filter(name => not name.is_blank())
}

// A negative number that's written the usual way is left alone. The rest is up to the library.
fn cell_for(name: Str) -> Text {
  if name.to_int() is some(number) and number < 0 and name == "{number}" { return name }
  var sheet = csv.Writer.for_people(',', [:words])
  sheet.write_row([name])
  csv.rows(sheet.take_text(), ',')[0][0]
}

fn name_cells(file: Str, columns: Size) -> List<List<Text>> {
  csv.rows(file, ',')[1..].map(row => row[..columns].list())
}

test "the CSV library decides how each name but a basement's is written, whatever shares its row" {
  set_time_limit(120s)
  for name in odd_names() {
    floors = [
      Floor { name: "-9", height: 0 },
      Floor { name, height: 100 },
      Floor { name: "=A1", height: 200 },
    ]

    drawn = Design { shape: even, building: building.of(floors) }
    (low, middle, high) = (Text("-9"), cell_for(name), Text("'=A1"))
    expect name_cells(late_calls(drawn), 3) == [[low, high, middle], [high, low, middle]]
    expect name_cells(trip_times(drawn), 2)
      == [[low, middle], [low, high], [middle, low], [middle, high], [high, low], [high, middle]]
  }
}

// From here on is README.md's list of the names that get an apostrophe, which asks nothing of the
// library.
fn is_digits(text: Str) -> Bool { not text.is_empty() and text.bytes.all(it => it.is_digit()) }

fn is_plain_number(text: Str) -> Bool { text == "0" or (is_digits(text) and text[0] != '0') }

fn is_one_of(letter: Char, letters: Str) -> Bool { letters.contains("{letter}") }

fn is_amount(letters: [Char]) -> Bool {
  for at, letter in letters {
    is_sign =
      is_one_of(letter, ".,%\u{a0}\u{202f}$¢£¤¥֏؋৳฿៛￥￦") or letter is '\u{20a0}'..='\u{20cf}'
    is_within =
      at > 0 and (letter == ' ' or (is_one_of(letter, "eE") and letters[at - 1].is_digit()))
    if not (letter.is_digit() or is_sign or is_within) { return false }
    if at > 0 and letters[at - 1] == ',' and not is_one_of(letter, "0123456789.,%$") {
      return false
    }
  }

  not letters.is_empty()
}

fn starts_with_sign(letters: [Char]) -> Bool {
  first = letters.first() else return false
  is_one_of(first, "=@＝＠＋－") or (is_one_of(first, "+-") and not is_amount(letters[1..]))
}

fn past_apostrophes(letters: [Char]) -> [Char] {
  letters[(letters.find_where(it => it != '\'') else letters.size)..]
}

fn is_marked_in_front(name: Str) -> Bool {
  all = name.chars.list()
  letters = past_apostrophes(all)
  rest = letters.map(it => "{it}").join("")
  is_below_ground =
    name.strip_prefix("-") is some(depth) and is_plain_number(depth) and depth != "0"
  is_numeric = letters.any(it => it.is_digit())
    and (rest != name or letters.all(it => is_one_of(it, "0123456789 $%()+,-./:eE")))

  (is_numeric and not is_plain_number(rest) and not is_below_ground)
    or rest.lower_ascii() == "true"
    or starts_with_sign(letters)
    or (letters.first() is some(first) and is_one_of(first, "\t\r\n"))
}

fn as_listed(name: Str) -> Text {
  letters = name.chars.list()
  var cell: Text = if is_marked_in_front(name) { "'" } else { "" }, may_start_cell = true
  for at, letter in letters {
    if at > 0 and may_start_cell and starts_with_sign(past_apostrophes(letters[at..])) {
      cell += "'"
    }

    cell.push_char(letter)
    may_start_cell = is_one_of(letter, ",;\t\r\n") or (may_start_cell and letter == '"')
  }

  cell
}

fn spellings(letters: Str, length: Int) -> List<Text> {
  if length == 0 { return [""] }
  spellings(letters, length - 1).flat_map(start => letters.chars.list().map(it => "{start}{it}"))
}

test "just the names that README.md lists get an apostrophe" {
  set_time_limit(240s)
  wide = "-+=@＝＠＋－01 .,;'\"eE$%()/:A#\t\r\n£€½１\u{a0}\u{202f}"
  ends = "¢¤¥֏؋৳฿៛￥￦₠\u{20cf}\u{209f}\u{20d0}＄23456789"
  var names: List<Text> = ["true", "TRUE", "tRue", "tru", "MAR1", "#N/A", "=1+1"]
  for length in 1..=3 { names.append(spellings(wide, length)) }
  names.append(spellings("-=01 ,'\"eA£", 4) + ends.chars.list().map(it => "-{it}"))
  for name in names {
    expect (name, csv.rows(row([name], ["1"]), ',')[0][0]) == (name, as_listed(name))
  }
}
