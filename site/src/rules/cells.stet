// Splits a text into rows of cells, as CSV that may have stray quotation marks, and recognizes the
// dates, times and numbers in them.
import csv
import zone

pub type Row = List<Text>

// A line may stop short of its last cells.
pub fn cell_at(cells: [Text], position: Int) -> Str { cells.get(position) else "" }

pub fn starts_with_date(cell: Str) -> Bool {
  cell.size >= 10 and cell[4] == '-' and zone.parse_iso8601(cell.first_bytes(10)) is not none
}

pub fn has_date(row: Row) -> Bool { row.any(cell => starts_with_date(cell)) }

// The clock's time may be in the date's cell or in the next.
pub data TimeCells { date: Size, clock: Size }

pub fn time_cells(row: Row) -> TimeCells? {
  date = try row.find_where(cell => starts_with_date(cell))
  clock = if row[date].has(':') { date } else { date + 1 }
  if cell_at(row, clock).has(':') { TimeCells { date, clock } } else { none }
}

// A number of any size counts, and so does one with a unit after it, such as 88%.
pub fn is_number(cell: Str) -> Bool {
  last_digit = cell.bytes.find_last_where(byte => byte.is_digit()) else return false
  cell.first_bytes(last_digit + 1).replace(",", ".").to_float() is not none
}

// Whether a row was meant as a reading, however its date is written.
pub fn has_time_and_number(row: Row) -> Bool {
  numbers = row.count(cell => is_number(cell))
  row.any(cell => numbers > Int(is_number(cell)) and has_time_of_day(cell))
}

const digits = ascii_set("0123456789")

// Finds 7:00, 7h00, 7 AM, or 7.00 after a date.
fn has_time_of_day(cell: Str) -> Bool {
  for at in 0..cell.size {
    if not cell[at].is_digit() or at > 0 and cell[at - 1].is_digit() { continue }
    end = cell.bytes.skip(at, digits)
    if end - at > 2 or (cell[at..end].to_int() else panic("they're digits")) > 24 { continue }

    // An offset, as in UTC-05:00, isn't a time.
    before = cell.bytes[..at]
    if before is [.., '+' | '-'] and before is not [.., '0'..='9', _] { continue }

    after = cell[end..].first_bytes(6).lower_ascii()
    if after.bytes is [mark, '0'..='5', '0'..='9', ..]
        and (mark is ':' | 'h' or mark == '.' and before is [.., '0'..='9', ' ']) {
      return true
    }

    if after.replace(".", "").words().list().first() is some("am" | "pm") { return true }
  }

  false
}

pub fn rows_of(text: Str) -> List<Row> {
  separator = separator_of(text)
  strict = csv.rows(csv.repair(text, separator), separator) catch _ {
    return rows_around_strays(text, separator)
  }

  // A stray mark and a later inch mark pass for a cell of several lines.
  has_long_cell = strict.any(row => row.any(cell => cell.bytes.find_in(line_ends) is not none))
  if has_long_cell { rows_around_strays(text, separator) } else { strict }
}

const separators: List<csv.Separator> = [',', ';', '\t', '|']
const bytes_sampled = 20_000

// A stray mark, or lines with a cell too many, can mislead csv's guess. So that stands only if it
// parts some date from the rest of its line.
fn separator_of(text: Str) -> csv.Separator {
  guess = csv.guess_separator(text)
  sample = text.first_bytes(bytes_sampled).replace("\"", "")
  lines = sample.split_in(line_ends)
  if lines.any(line => parts_a_date(line, guess)) { return guess }

  fitting = separators.filter(it => lines.any(line => parts_a_date(line, it)))
  if fitting.max_by(it => lines.count(line => parts_a_date(line, it))) is some(best) { return best }

  // Lines whose dates can't be read still have to be split to be counted. The guess wins a tie.
  separators.max_by(it => (lines.count(line => parts_a_time(line, it)), it == guess)) else guess
}

fn parts_a_time(line: Str, separator: csv.Separator) -> Bool {
  has_time_and_number(line.split(separator).map(cell => "{cell.trim()}"))
}

const never_in_a_time = ascii_set(";\t|")

// A time may have one comma, before a fraction of a second.
fn parts_a_date(line: Str, separator: csv.Separator) -> Bool {
  line.has(separator) and line.split(separator).list().any(cell => {
    time = cell.trim()
    starts_with_date(time) and time.bytes.find_in(never_in_a_time) is none and time.count(",") <= 1
  })
}

const line_ends = ascii_set("\r\n")
const quotes = ascii_set("\"")

// csv can allow inch marks, or go on after a line that's invalid, but not both.
fn rows_around_strays(text: Str, separator: csv.Separator) -> List<Row> {
  cell_ends = ascii_set([separator, '\r', '\n'])
  var rows = List<Row>(), row = List<Text>(), has_stray = false
  var rest = text.trim_prefix("\u{feff}")
  loop {
    var size = 0
    if quoted_size(rest, cell_ends) is some(quoted)
        and not ends_in_inches(rest[..quoted], row.size, separator) {
      size = quoted
      row.push(rest[1..size - 1].replace("\"\"", "\""))
    } else {
      size = rest.bytes.find_in_or_end(cell_ends)
      has_stray = has_stray or rest.starts_with("\"")
      row.push(rest[..size].trim_start_chars(quotes))
    }

    if rest.get(size) != separator {
      rows.push(if has_stray { salvaged(row) } else { row })
      (row, has_stray) = ([], false)
    }

    if size == rest.size { return rows }
    rest = rest[size + 1..]
  }
}

// The size of the properly quoted cell that the text starts with, counting its marks.
fn quoted_size(text: Str, cell_ends: AsciiSet) -> Int? {
  if not text.starts_with("\"") { return none }
  var size = 1
  loop {
    size += (try text.bytes[size..].find('"')) + 1
    next = text.get(size) else return size
    if next != '"' {
      return if cell_ends.has(next) { size } else { none }
    }

    size += 1
  }
}

// Whether a quotation's last mark follows a figure on a later line that has a date, in the column
// where it began or beyond.
fn ends_in_inches(quotation: Str, position: Size, separator: csv.Separator) -> Bool {
  [_, .., last_line] = quotation.split_in(line_ends) else return false
  cells = last_line.split(separator).list()
  quotation[quotation.size - 2].is_digit()
    and cells.size > position
    and cells.any(cell => starts_with_date(cell.trim()))
}

// Once a mark has been left open, there's no telling where a line's cells end. So a line of
// readings keeps only its date, and is counted as unreadable. Headings and notes keep their words.
fn salvaged(row: Row) -> Row {
  dated = row.first_where(cell => starts_with_date(cell.trim())) else return row
  [dated.trim().first_bytes(10)]
}
