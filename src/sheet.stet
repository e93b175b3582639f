// Lays an answer out in rows. Row 0 starts at the first decimal place, and the digits before the
// point are in the rows above it.

const group_size = 10

// The width of a row's label, with the gap after it.
pub const margin = 12

pub type RowSize = Int where it >= 1

// Rows of 50 or 100 digits make it easy to find a place. Returns none if there's no room for even
// one digit and the point.
pub fn row_size(columns: Size) -> RowSize? {
  // A row fits on the screen, with a gap or the point after each group.
  claim if result is some(size) { margin + size + size.ceil_div(group_size) <= columns }
  claim (result is none) == (columns < margin + 2)

  groups = (columns - margin) / (group_size + 1)
  if groups < 1 { return RowSize.of(columns - margin - 1) }
  group_size * if groups >= 10 { 10 } else { min(groups, 5) }
}

// `whole` is the sign and the digits before the point.
pub data Sheet { whole: [u8], places: [u8], row_size: RowSize }

pub fn Sheet.first_row(self) -> Int { (-@whole.size).floor_div(@row_size) }
pub fn Sheet.last_row(self) -> Int { @row_of(@places.size) }

// Place 1 is the first after the point, and place 0 is the units.
pub fn Sheet.row_of(self, place: Int) -> Int { (place - 1).floor_div(@row_size) }
pub fn Sheet.first_place(self, row: Int) -> Int { row * @row_size + 1 }

// Counts from the start of the row's digits.
pub fn Sheet.column_of(self, place: Int) -> Int {
  index = (place - 1).floor_mod(@row_size)
  index + index / group_size
}

// Returns none if there's no settled digit in that place.
pub fn Sheet.digit_at(self, place: Int) -> u8? {
  claim if 1 <= place <= @places.size { result == @places[place - 1] }
  claim if place > @places.size { result is none }
  claim if -@whole.size < place <= 0 { result == @whole[@whole.size - 1 + place] }
  claim if place <= -@whole.size { result is none }

  if place >= 1 { @places.get(place - 1) } else { @whole.get(@whole.size - 1 + place) }
}

// Says where a row starts: at a decimal place, or before the point at a power of ten.
pub fn Sheet.label(self, row: Int) -> Text {
  if row >= 0 { return "{@first_place(row)}" }
  if row == @first_row() { "" } else { "10^{-@first_place(row)}" }
}

// The sign and the settled digits that come before a place.
spec fn Sheet.before(self, place: Int) -> [u8] {
  (@whole + @places)[..max(min(@whole.size + place - 1, @whole.size + @places.size), 0)]
}

spec fn without_blanks(text: [u8]) -> [u8] { text.filter(c => c != ' ') }

spec fn is_visible(text: [u8]) -> Bool {
  every c in text { ' ' < c <= '~' }
}

pub fn Sheet.digits(self, row: Int) -> Text {
  // Each row goes on from where the one above left off, and the point comes just before place 1.
  claim if is_visible(@whole + @places) {
    point = if row == -1 and not @places.is_empty() { "." } else { "" }
    @before(@first_place(row)) + without_blanks(result) == @before(@first_place(row + 1)) + point
  }

  var text = ""
  for index in 0..@row_size {
    invariant if is_visible(@whole + @places) {
      @before(@first_place(row)) + without_blanks(text) == @before(@first_place(row) + index)
        and every c in text { ' ' <= c <= '~' }
    }

    if index > 0 and index % group_size == 0 { text.push(' ') }
    text.push_char(Char(@digit_at(@first_place(row) + index) else ' '))
  }

  // The point follows the units. A short whole part needn't line up with the rows below.
  if row == -1 and not @places.is_empty() { text.push('.') }
  if row == -1 and @first_row() == -1 { text.trim() } else { text.trim_end() }
}
