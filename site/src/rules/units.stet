// Recognizes the units of temperature that a log's cells name.
import unicode
import ./cells { is_number }

pub table Unit | label: Str {
  celsius      | "°C"
  fahrenheit   | "°F"
}

// A unit is looked for only this far into a text.
const bytes_searched = 4000

// The cell in lower case, with each unit written as °c or °f.
fn with_degree_signs(cell: Str) -> Text {
  var lower = cell.first_bytes(bytes_searched).lower_ascii().replace("º", "°")
  if is_copyright(lower) { lower = without_lettering(lower) }
  for spelling in ["(c)", "℃", "celsius"] { lower = lower.replace(spelling, "°c") }
  for spelling in ["(f)", "℉", "fahrenheit"] { lower = lower.replace(spelling, "°f") }
  lower
}

// Whether a cell in lower case has "(c)" before a name or a year.
fn is_copyright(cell: Str) -> Bool {
  (before, some(after)) = cell.cut_text("(c)") else return false
  year = after.trim().first_bytes(4).parse_digits(10) else 0
  has_name = after.trim().bytes.first() is some('a'..='z')
  year > 1900 or before.contains("copyright") or before.is_blank() and has_name
}

// Whether things are being labeled (A), (B) and so on. (A) alone could be amperes.
pub fn has_lettering(text: Str) -> Bool { text.lower_ascii().contains("(b)") }

pub fn without_lettering(text: Str) -> Text {
  text.lower_ascii().replace("(c)", "").replace("(f)", "")
}

fn names(cell: Str, unit: Unit) -> Bool {
  with_degree_signs(cell).contains(unit.label.lower_ascii())
}

// Fahrenheit that was taken for Celsius would earn several times the warmth, so the unit is never
// guessed. This is none unless a heading or a note names one unit and not the other. A total such
// as °C·h doesn't settle it, since a logger may keep that in Celsius and its readings in
// Fahrenheit.
pub fn stated_unit(text: Str) -> Unit? {
  start = text.first_bytes(bytes_searched)
  searched: Text = if has_lettering(start) { without_lettering(start) } else { start }
  cells = searched.split_in(cell_ends).list()
  [only] = Unit.all.filter(unit => cells.any(cell => names(cell, unit))) else return none
  if cells.any(cell => names_a_temperature(cell)) { only } else { none }
}

const cell_ends = ascii_set(",;\t\r\n")

// Some loggers add up the warmth themselves, in a unit such as °C·h, which isn't a temperature.
pub fn names_a_temperature(heading: Str) -> Bool {
  (_, some(after)) = with_degree_signs(heading).replace("°f", "°c").cut_text("°c") else return false
  spaced: List<u8> = after.bytes.map(byte => if byte is 'a'..='z' | '0'..='9' { byte } else { ' ' })
  next_word = spaced.utf8_lossy().words().list().first_where(word => word != "x") else ""
  next_word is not ("h" | "hr" | "hrs" | "hour" | "hours" | "d" | "day" | "days")
}

// Whether a cell has a figure as well as a unit, as "Alarm at 5 °C" has.
pub fn gives_a_temperature(cell: Str) -> Bool {
  names_a_temperature(cell) and cell.words().list().any(word => is_number(word))
}

pub fn has_digit(cell: Str) -> Bool { cell.chars.any(it => unicode.is_digit(it)) }

// A total or a copyright counts too, since it may read as a unit once it's joined to a heading.
pub fn has_digit_and_unit(cell: Str) -> Bool {
  has_digit(cell)
    and (Unit.all.any(unit => names(cell, unit)) or without_lettering(cell).size < cell.size)
}

// Some loggers write the unit on each line, in the cell after the number.
pub fn is_other_unit(cell: Str, unit: Unit) -> Bool {
  written = with_degree_signs(cell)
  Unit.all.any(other => other != unit and written == other.label.lower_ascii())
}
