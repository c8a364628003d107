// Lays a logger's text out in lines and columns, without saying what any column means.
import ./cells {
  Row, TimeCells, cell_at, has_date, has_time_and_number, is_number, rows_of, time_cells,
}
import ./heading_zone { TimeZone }
import ./headings {
  Heading, Headings, Interruption, Layout, first_headings, heads_a_column, may_be_headings,
}
import ./units { has_lettering }

// position counts the file's cells from 0.
pub data Column {
  key position: Size,
  heading: Heading,
  first_number: Text?,
  is_after_time: Bool,
  is_lettered: Bool,
}

// A line's cells are at their columns' positions. An interruption is the last of the lines between
// two readings, and speaks for them all. A line that doesn't match its headings keeps no cells,
// since there's no telling which of them have slipped.
pub type Line =
  | timed(time: Text, cells: List<Text>)
  | interruption(Interruption)
  | mismatched
  | unreadable

// The columns leave out the time. The lines are the rows from the first that has a date, and those
// above it that were meant as readings. The zone is that of the first headings.
pub data Sheet { columns: List<Column> = [], lines: List<Line>, time_zone: TimeZone = :device }

pub fn Sheet.new(text: Str) -> Sheet {
  rows = filled_rows(text)
  titles = title_count(rows)
  time = usual_time_cells(rows)
    else return Sheet { lines: List.filled(rows.size - titles, Line.unreadable) }

  // Each line has its row's index, until the titles are dropped.
  var lines = lines_of(rows, time)
  layout = Layout { time, numbers: first_numbers(lines), usual_width: usual_width(lines) }
  top = lines.find_where(line => has_number(line)) else panic("time came from such a line")
  headings = first_headings(rows[..top], layout)
  mark_interruptions(edit lines, rows, top, layout)
  mark_mismatches(edit lines, headings, time)
  lines.remove_range(0, titles)

  columns = columns_of(lines, headings, layout)
  Sheet { columns, lines, time_zone: headings.time_zone }
}

// The text's rows, with their cells trimmed, and without those that are blank.
fn filled_rows(text: Str) -> List<Row> {
  var rows: List<Row> = rows_of(text).map(row => row.map(cell => "{cell.trim()}"))
  rows.retain(row => row.any(cell => not cell.is_empty()))
  rows
}

// How many of the rows above the first date weren't meant as readings, as titles and headings
// aren't. Every line up there is unreadable, so it doesn't matter which of them are dropped.
fn title_count(rows: [Row]) -> Size {
  first_dated = rows.find_where(row => has_date(row)) else rows.size
  rows[..first_dated].count(row => not has_time_and_number(row))
}

// Headings count a line's cells as they're written, so under them its time can't take more or
// fewer.
fn lines_of(rows: [Row], time: TimeCells) -> List<Line> {
  is_headed = rows.any(row => may_be_headings(row, time))
  rows.map(row => {
    if is_headed and time_cells(row) != time { Line.unreadable } else { line_of(row, time) }
  })
}

// This starts at `top`, since what's above that is the first headings'.
fn mark_interruptions(edit lines: List<Line>, rows: [Row], top: Size, layout: Layout) {
  var run_start = top
  for index in top..rows.size {
    if lines[index] is not :timed(_, _) { continue }
    if index > run_start {
      lines[index - 1] = :interruption(Interruption(rows[run_start..index], layout))
    }

    run_start = index + 1
  }
}

fn mark_mismatches(edit lines: List<Line>, first: Headings, time: TimeCells) {
  for headings, under in lines_by_headings(lines, first) {
    if not heads_a_column(headings, time) { continue }
    for index in mismatches(lines, under, headings) { lines[index] = :mismatched }
  }
}

// A number that has slipped beyond the headings makes no column, so one with no heading goes by
// just the lines that match.
fn columns_of(lines: [Line], headings: Headings, layout: Layout) -> List<Column> {
  matching = first_numbers(lines)
  is_lettered = headings.cells.any(heading => has_lettering(heading.text))
  var columns = List<Column>()
  for position in 0..max(layout.numbers.size, headings.cells.size) {
    if layout.time.date <= position <= layout.time.clock { continue }
    heading = headings.cells.get(position) else Heading {}
    numbers = if heading.text.is_empty() { matching } else { layout.numbers }
    columns.push(Column {
      position,
      heading,
      first_number: numbers.get(position) else none,
      is_after_time: position > layout.time.clock,
      is_lettered,
    })
  }

  columns
}

fn has_number(line: Line) -> Bool { line is :timed(_, cells) and cells.any(it => is_number(it)) }

// This goes by most of the lines with numbers, since a note above them may have a time too.
fn usual_time_cells(rows: [Row]) -> TimeCells? {
  var counts = Map<TimeCells, Int>()
  for row in rows {
    time = time_cells(row) else continue
    if has_number(line_of(row, time)) { counts.get_or_insert(time, 0) += 1 }
  }

  counts.keys().max_by(time => counts.get(time) else 0)
}

// If a line's date isn't in the usual place, there's no telling which columns its cells are in.
fn line_of(row: Row, usual: TimeCells) -> Line {
  own = time_cells(row) else return :unreadable
  if own.date != usual.date { return :unreadable }

  // Only a 24-hour clock is read.
  after_clock = cell_at(row, own.clock + 1).lower_ascii().replace(".", "")
  if after_clock is "am" | "pm" { return :unreadable }

  var cells: List<Text> = row[..own.date]
  cells.grow_by(usual.clock + 1 - usual.date, "")
  cells.extend(row[own.clock + 1..])
  :timed(row[own.date..own.clock + 1].join(" "), cells)
}

// The first number at each position, as far as the last that has any.
fn first_numbers(lines: [Line]) -> List<Text?> {
  var numbers = List<Text?>()
  for line in lines {
    :timed(_, cells) = line else continue
    for position, cell in cells {
      if numbers.get(position) is some(some(_)) or not is_number(cell) { continue }
      while numbers.size <= position { numbers.push(none) }
      numbers[position] = cell
    }
  }

  numbers
}

// How many cells hold all the numbers of at least half the lines.
fn usual_width(lines: [Line]) -> Int {
  var widths = List<Int>()
  for line in lines {
    :timed(_, cells) = line else continue
    if cells.find_last_where(cell => is_number(cell)) is some(last) { widths.push(last + 1) }
  }

  widths.sorted()[(widths.size - 1) / 2]
}

// The indexes of the lines under each set of headings, however often that's repeated.
fn lines_by_headings(lines: [Line], first: Headings) -> Map<Row, List<Size>> {
  var found = Map<Row, List<Size>>(), headings = first.texts()
  for index, line in lines {
    if line is :interruption(between) and between.headings is some(new) { headings = new.texts() }
    found.get_or_insert(headings, []).push(index)
  }

  found
}

fn has_number_at(line: Line, position: Size) -> Bool {
  line is :timed(_, cells) and position < cells.size and is_number(cells[position])
}

spec fn has_number_beyond(cells: [Text], headings: Row) -> Bool {
  any position, cell in cells {
    is_number(cell) and every at in position..headings.size { headings[at].size == 0 }
  }
}

// Whether a line ends before a headed column in which one of the lines has a number.
spec fn ends_early(cells: [Text], headings: Row, lines: [Line], under: [Size]) -> Bool {
  any position in cells.size..headings.size {
    headings[position].size > 0 and any index in under { has_number_at(lines[index], position) }
  }
}

// Which of the lines under these headings don't match them.
fn mismatches(lines: [Line], under: [Size], headings: Row) -> List<Size> {
  require every index in under { index < lines.size }
  claim every index in under {
    if lines[index] is :timed(_, cells) {
      result.has(index)
        == (has_number_beyond(cells, headings) or ends_early(cells, headings, lines, under))
    }
  }

  var headed = 0, needed = 0
  for position, heading in headings {
    invariant headed == 0 or headings[headed - 1].size > 0
    invariant every at in headed..position { headings[at].size == 0 }
    invariant needed == 0
      or headings[needed - 1].size > 0
        and any index in under { has_number_at(lines[index], needed - 1) }
    invariant every at in needed..position {
      headings[at].size == 0 or every index in under { not has_number_at(lines[index], at) }
    }

    if heading.is_empty() { continue }
    headed = position + 1
    if under.any(index => has_number_at(lines[index], position)) { needed = headed }
  }

  under.filter(index => {
    :timed(_, cells) = lines[index] else return false
    cells.size < needed or cells[min(headed, cells.size)..].any(cell => is_number(cell))
  })
}
