// Lays a logger's text out in lines and columns, without saying what any column means.
import ./cells {
  Row, TimeCells, cell_at, has_date, has_time_and_number, is_number, rows_of, time_cells,
}
import ./heading_zone { TimeZone }
import ./headings { Heading, Interruption, Layout, first_headings, heads_a_column, may_be_headings }
import ./units { has_lettering }

// position counts the file's cells from 0.
pub data Column {
  key position: Size,
  heading: Heading,
  first_number: Text?,
  is_after_time: Bool,
  is_lettered: Bool,
}

// A line's cells are at their columns' positions. An interruption is the last of the lines between
// two readings, and speaks for them all. A line that doesn't match its headings keeps no cells,
// since there's no telling which of them have slipped.
pub type Line =
  | timed(time: Text, cells: List<Text>)
  | interruption(Interruption)
  | mismatched
  | unreadable

// The columns leave out the time. The lines are the rows from the first that has a date, and those
// above it that were meant as readings. The zone is that of the first headings.
pub data Sheet { columns: List<Column> = [], lines: List<Line>, time_zone: TimeZone = :device }

pub fn Sheet.new(text: Str) -> Sheet {
  var rows: List<Row> = rows_of(text).map(row => row.map(cell => "{cell.trim()}"))
  rows.retain(row => row.any(cell => not cell.is_empty()))
  start = rows.find_where(row => has_date(row)) else rows.size
  undated = List.filled(rows[..start].count(row => has_time_and_number(row)), Line.unreadable)
  time = usual_time_cells(rows)
    else return Sheet { lines: undated + List.filled(rows.size - start, Line.unreadable) }

  // Headings count a line's cells as they're written, so under them its time can't take more or
  // fewer.
  is_headed = rows.any(row => may_be_headings(row, time))
  var lines = rows[start..].map(row => {
    if is_headed and time_cells(row) != time { Line.unreadable } else { line_of(row, time) }
  })

  numbers = first_numbers(lines)
  top = start
    + (lines.find_where(line => has_number(line)) else panic("time came from such a line"))
  layout = Layout { time, numbers, usual_width: usual_width(lines) }
  headings = first_headings(rows[..top], layout)

  var run_start = top
  for index in top..rows.size {
    if lines[index - start] is not :timed(_, _) { continue }
    if index > run_start {
      lines[index - start - 1] = :interruption(Interruption(rows[run_start..index], layout))
    }

    run_start = index + 1
  }

  for own, under in lines_by_headings(lines, headings.texts()) {
    if not heads_a_column(own, time) { continue }
    for index in mismatches(lines, under, own) { lines[index] = :mismatched }
  }

  // A number that has slipped beyond the headings makes no column.
  matching = first_numbers(lines)
  is_lettered = headings.cells.any(heading => has_lettering(heading.text))
  var columns = List<Column>()
  for position in 0..max(numbers.size, headings.cells.size) {
    if time.date <= position <= time.clock { continue }
    heading = headings.cells.get(position) else Heading {}
    columns.push(Column {
      position,
      heading,
      first_number: (if heading.text.is_empty() { matching } else { numbers }).get(position)
        else none,
      is_after_time: position > time.clock,
      is_lettered,
    })
  }

  Sheet { columns, lines: undated + lines, time_zone: headings.time_zone }
}

fn has_number(line: Line) -> Bool { line is :timed(_, cells) and cells.any(it => is_number(it)) }

// This goes by most of the lines with numbers, since a note above them may have a time too.
fn usual_time_cells(rows: [Row]) -> TimeCells? {
  var counts = Map<TimeCells, Int>()
  for row in rows {
    time = time_cells(row) else continue
    if has_number(line_of(row, time)) { counts.get_or_insert(time, 0) += 1 }
  }

  counts.keys().max_by(time => counts.get(time) else 0)
}

// If a line's date isn't in the usual place, there's no telling which columns its cells are in.
fn line_of(row: Row, usual: TimeCells) -> Line {
  own = time_cells(row) else return :unreadable
  if own.date != usual.date { return :unreadable }

  // Only a 24-hour clock is read.
  after_clock = cell_at(row, own.clock + 1).lower_ascii().replace(".", "")
  if after_clock is "am" | "pm" { return :unreadable }

  var cells: List<Text> = row[..own.date]
  cells.grow_by(usual.clock + 1 - usual.date, "")
  cells.extend(row[own.clock + 1..])
  :timed(row[own.date..own.clock + 1].join(" "), cells)
}

// The first number at each position, as far as the last that has any.
fn first_numbers(lines: [Line]) -> List<Text?> {
  var numbers = List<Text?>()
  for line in lines {
    :timed(_, cells) = line else continue
    for position, cell in cells {
      if numbers.get(position) is some(some(_)) or not is_number(cell) { continue }
      while numbers.size <= position { numbers.push(none) }
      numbers[position] = cell
    }
  }

  numbers
}

// How many cells hold all the numbers of at least half the lines.
fn usual_width(lines: [Line]) -> Int {
  var widths = List<Int>()
  for line in lines {
    :timed(_, cells) = line else continue
    if cells.find_last_where(cell => is_number(cell)) is some(last) { widths.push(last + 1) }
  }

  widths.sorted()[(widths.size - 1) / 2]
}

// The indexes of the lines under each set of headings, however often that's repeated.
fn lines_by_headings(lines: [Line], take first: Row) -> Map<Row, List<Size>> {
  var found = Map<Row, List<Size>>(), headings = first
  for index, line in lines {
    if line is :interruption(between) and between.headings is some(new) { headings = new.texts() }
    found.get_or_insert(headings, []).push(index)
  }

  found
}

fn has_number_at(line: Line, position: Size) -> Bool {
  line is :timed(_, cells) and position < cells.size and is_number(cells[position])
}

spec fn has_number_beyond(cells: [Text], headings: Row) -> Bool {
  any position, cell in cells {
    is_number(cell) and every at in position..headings.size { headings[at].size == 0 }
  }
}

// Whether a line ends before a headed column in which one of the lines has a number.
spec fn ends_early(cells: [Text], headings: Row, lines: [Line], under: [Size]) -> Bool {
  any position in cells.size..headings.size {
    headings[position].size > 0 and any index in under { has_number_at(lines[index], position) }
  }
}

// Which of the lines under these headings don't match them.
fn mismatches(lines: [Line], under: [Size], headings: Row) -> List<Size> {
  require every index in under { index < lines.size }
  claim every index in under {
    if lines[index] is :timed(_, cells) {
      result.has(index)
        == (has_number_beyond(cells, headings) or ends_early(cells, headings, lines, under))
    }
  }

  var headed = 0, needed = 0
  for position, heading in headings {
    invariant headed == 0 or headings[headed - 1].size > 0
    invariant every at in headed..position { headings[at].size == 0 }
    invariant needed == 0
      or headings[needed - 1].size > 0
        and any index in under { has_number_at(lines[index], needed - 1) }
    invariant every at in needed..position {
      headings[at].size == 0 or every index in under { not has_number_at(lines[index], at) }
    }

    if heading.is_empty() { continue }
    headed = position + 1
    if under.any(index => has_number_at(lines[index], position)) { needed = headed }
  }

  under.filter(index => {
    :timed(_, cells) = lines[index] else return false
    cells.size < needed or cells[min(headed, cells.size)..].any(cell => is_number(cell))
  })
}
