// The rule about a note with a digit. `Accuracy,±0.5 °C` is a note and `Time,Probe 1 (°C)` is a row
// of headings, but they have the same shape, and a note's unit could have Fahrenheit logged as
// Celsius. So what a cell with a digit counts for depends on where it stands:
//
// - In the first row of headings it gives its unit, unless a row above would do as well.
// - In the rows of headings below that, it gives none.
// - Between readings it can stop the reading. It can start it again only in plain headings, or by
//   repeating the column's own heading.
import ./cells { Row, cell_at }
import ./units { gives_a_temperature, has_digit, has_digit_and_unit }

// How far the unit that a cell names is believed.
pub type Trust = full | partial | doubted

// Whether the lines below a cell are read, given that it names the unit that they're read in.
pub table Trust.lets_read(self, was_reading: Bool) -> Bool {
  :full    | _ => true
  :partial | _ => was_reading
  :doubted | _ => false
}

// What's taken for the first row of headings. It's plain if it has just a word such as "Time" over
// the time. It has a rival if a row above would do as well, and may then really be a note.
pub data FirstRow { cells: Row, is_plain: Bool, has_rival: Bool }

// `heading` is what all the rows of headings have at this position.
pub fn trust_in_heading(heading: Str, position: Size, first: FirstRow) -> Trust {
  if first.has_rival and has_digit_and_unit(cell_at(first.cells, position)) { return :doubted }
  if not first.is_plain and has_digit(heading) { :partial } else { :full }
}

pub fn trust_in_note(cell: Str) -> Trust {
  if has_digit(cell) { :partial } else { :full }
}

// What a row adds to the headings above it. That's none for a note such as "Alarm at 5 °C".
pub fn as_lower_headings(row: Row) -> Row? {
  if row.any(cell => gives_a_temperature(cell)) { return none }
  row.map(cell => if has_digit_and_unit(cell) { "" } else { cell })
}
