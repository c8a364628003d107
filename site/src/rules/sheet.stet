// Lays a logger's text out in lines and columns, without saying what any column means.
import csv
import zone

type Row = List<Text>

// position counts the file's cells from 0. The heading is empty if there's none.
pub data Column {
  key position: Size,
  heading: Text,
  first_number: Text?,
  is_after_time: Bool,
  is_lettered: Bool,
}

// A line's cells are at their columns' positions. An interruption is the last of the lines between
// two readings, as where two exports are joined, and speaks for them all. Its headings are empty if
// they don't line up with the readings, and none if there are only notes.
pub type Line =
  | timed(time: Text, cells: List<Text>)
  | interruption(headings: List<Text>?, notes: List<Text>)
  | unreadable

// The columns leave out the time. The lines start at the first that has a date.
pub data Sheet { columns: List<Column> = [], lines: List<Line> }

pub fn Sheet.new(text: Str) -> Sheet {
  separator = csv.guess_separator(text)
  parsed = csv.rows(csv.repair(text, separator), separator) catch _ {
    return Sheet { lines: List.filled(text.lines().size, Line.unreadable) }
  }

  var rows: List<Row> = parsed.map(row => row.map(cell => "{cell.trim()}"))
  rows.retain(row => row.any(cell => not cell.is_empty()))
  start = rows.find_where(row => has_date(row)) else rows.size
  time = usual_time_cells(rows)
    else return Sheet { lines: List.filled(rows.size - start, Line.unreadable) }

  // Headings count a line's cells as they're written, so under them its time can't take more or
  // fewer.
  is_headed = rows.any(row => may_be_headings(row, time))
  var lines = rows[start..].map(row => {
    if is_headed and time_cells(row) != time { Line.unreadable } else { line_of(row, time) }
  })

  numbers = first_numbers(lines)
  top = start
    + (lines.find_where(line => has_number(line)) else panic("time came from such a line"))
  headings = joined(headings_among(rows[..top], time, numbers))

  var run_start = top
  for index in top..rows.size {
    if lines[index - start] is not :timed(_, _) { continue }
    if index > run_start {
      lines[index - start - 1] = interruption(rows[run_start..index], time, numbers)
    }

    run_start = index + 1
  }

  is_lettered = headings.any(heading => has_lettering(heading))
  var columns = List<Column>()
  for position in 0..max(numbers.size, headings.size) {
    if time.date <= position <= time.clock { continue }
    columns.push(Column {
      position,
      heading: cell_at(headings, position),
      first_number: numbers.get(position) else none,
      is_after_time: position > time.clock,
      is_lettered,
    })
  }

  Sheet { columns, lines }
}

// Whether things are being labeled (A), (B) and so on. (A) alone could be amperes.
pub fn has_lettering(text: Str) -> Bool { text.lower_ascii().contains("(b)") }

// A line may stop short of its last cells.
pub fn cell_at(cells: [Text], position: Int) -> Str { cells.get(position) else "" }

// A number of any size counts, and so does one with a unit after it, such as 88%.
fn is_number(cell: Str) -> Bool {
  last_digit = cell.bytes.find_last_where(byte => byte.is_digit()) else return false
  cell.first_bytes(last_digit + 1).replace(",", ".").to_float() is not none
}

fn has_number(line: Line) -> Bool { line is :timed(_, cells) and cells.any(it => is_number(it)) }

fn starts_with_date(cell: Str) -> Bool {
  cell.size >= 10 and cell[4] == '-' and zone.parse_iso8601(cell.first_bytes(10)) is not none
}

fn has_date(row: Row) -> Bool { row.any(cell => starts_with_date(cell)) }

// The clock's time may be in the date's cell or in the next.
data TimeCells { date: Size, clock: Size }

fn time_cells(row: Row) -> TimeCells? {
  date = try row.find_where(cell => starts_with_date(cell))
  clock = if row[date].has(':') { date } else { date + 1 }
  if cell_at(row, clock).has(':') { TimeCells { date, clock } } else { none }
}

// This goes by most of the lines with numbers, since a note above them may have a time too.
fn usual_time_cells(rows: [Row]) -> TimeCells? {
  var counts = Map<TimeCells, Int>()
  for row in rows {
    time = time_cells(row) else continue
    if has_number(line_of(row, time)) { counts.get_or_insert(time, 0) += 1 }
  }

  counts.keys().max_by(time => counts.get(time) else 0)
}

// If a line's date isn't in the usual place, there's no telling which columns its cells are in.
fn line_of(row: Row, usual: TimeCells) -> Line {
  own = time_cells(row) else return :unreadable
  if own.date != usual.date { return :unreadable }

  // Only a 24-hour clock is read.
  after_clock = cell_at(row, own.clock + 1).lower_ascii().replace(".", "")
  if after_clock is "am" | "pm" { return :unreadable }

  var cells: List<Text> = row[..own.date]
  cells.grow_by(usual.clock + 1 - usual.date, "")
  cells.extend(row[own.clock + 1..])
  :timed(row[own.date..own.clock + 1].join(" "), cells)
}

// The first number at each position, as far as the last that has any.
fn first_numbers(lines: [Line]) -> List<Text?> {
  var numbers = List<Text?>()
  for line in lines {
    :timed(_, cells) = line else continue
    for position, cell in cells {
      if not is_number(cell) { continue }
      while numbers.size <= position { numbers.push(none) }
      if numbers[position] is none { numbers[position] = cell }
    }
  }

  numbers
}

// A title or a note may name a unit too, so a row gives headings only if it lines up with the
// readings. The headings may go on in the rows below it, as a row of units does.
fn headings_among(above: [Row], time: TimeCells, numbers: [Text?]) -> List<Row> {
  rows = above.filter(row => not has_date(row))
  last = rows.find_last_where(row => lines_up(row, time, numbers)) else return []
  names = rows.find_last_where(row => heads_the_time(row, time)) else last
  first = if heads_the_numbers(rows[names], numbers) { names } else { last }

  [rows[first]] + rows[first + 1..].filter(row => {
    cell_at(row, time.date).is_empty() or heads_the_numbers(row, numbers)
  })
}

fn joined(headings: [Row]) -> Row {
  List.filled_by(headings.map(row => row.size).max() else 0, position => {
    "{headings.map(row => cell_at(row, position)).join(" ").trim()}"
  })
}

fn interruption(between: [Row], time: TimeCells, numbers: [Text?]) -> Line {
  wide = between.filter(row => row[1..].any(cell => not cell.is_empty()))
  headings = headings_among(wide, time, numbers)
  notes = between.filter(row => not has_date(row) and not headings.has(row)).flat_map(row => row)
  has_headings = not headings.is_empty() or wide.any(row => may_be_headings(row, time))
  :interruption(if has_headings { joined(headings) } else { none }, notes)
}

// Headings can be in any language, so any row with words in two of its cells may be some.
fn may_be_headings(row: Row, time: TimeCells) -> Bool {
  not starts_with_date(cell_at(row, time.date))
    and row.count(cell => not cell.is_empty() and not cell[0].is_digit() and not is_number(cell))
      >= 2
}

fn lines_up(row: Row, time: TimeCells, numbers: [Text?]) -> Bool {
  // Where the time's heading has slipped onto numbers, the others have slipped too.
  next = time.clock + 1
  if cell_at(row, next).lower_ascii() == "time" and numbers.get(next) is some(some(_)) {
    return false
  }

  heads_the_time(row, time) or heads_the_numbers(row, numbers)
}

fn heads_the_time(row: Row, time: TimeCells) -> Bool {
  heading = cell_at(row, time.clock).lower_ascii()
  heading.contains("time") or time.date == time.clock and heading.contains("date")
}

fn heads_the_numbers(row: Row, numbers: [Text?]) -> Bool {
  for position, number in numbers {
    cell = cell_at(row, position)
    if number is not none and (cell.is_empty() or is_number(cell)) { return false }
  }

  true
}
