fn rows(whole: Str, places: Str) -> List<Text> {
  sheet = Sheet { whole, places, row_size: 20 }
  var found = List<Text>()
  for row in sheet.first_row()..=sheet.last_row() {
    found.push("{sheet.label(row)}|{sheet.digits(row)}")
  }

  found
}

expect rows("-3", "14159265358979323846264") == ["|-3.", "1|1415926535 8979323846", "21|264"]

expect rows("1267650600228229401496703205376", "")
  == ["|         1 2676506002", "10^19|2822940149 6703205376"]

test row_size {
  0   => none
  13  => none
  14  => 1
  22  => 9
  23  => 10
  45  => 30
  80  => 50
  122 => 100
}

type Length = Int where 1 <= it <= 130

test "the rows spell the answer, and each place is where it's said to be" (
  whole_size: Length,
  places_size: Length,
  columns: u8,
) {
  source = "1234567".repeat(40)
  sheet = Sheet {
    whole: source[..whole_size],
    places: source[3..3 + places_size],
    row_size: row_size(columns) else return,
  }

  var spelled = ""
  for row in sheet.first_row()..=sheet.last_row() {
    spelled.add(sheet.digits(row).replace(" ", ""))
  }

  expect spelled == "{source[..whole_size]}.{source[3..3 + places_size]}"
  for place in 1..=places_size {
    expect sheet.digits(sheet.row_of(place))[sheet.column_of(place)] == source[2 + place]
  }
}
