// Lays a logger's text out in lines and columns, without saying what any column means.
import unicode
import ./cells { Row, has_time_and_number, is_number, rows_of, starts_with_date }
import ./heading_zone { TimeZone, zone_in }
import ./units { gives_a_temperature, has_digit_and_unit, has_lettering }

// position counts the file's cells from 0. The heading is empty if there's none, and in doubt if it
// may be a note with a figure in it.
pub data Column {
  key position: Size,
  heading: Text,
  first_number: Text?,
  is_after_time: Bool,
  is_lettered: Bool,
  is_in_doubt: Bool,
}

// `in_doubt` has positions. Plain headings have just a word such as "Time" over the time.
pub data Headings { cells: List<Text>, in_doubt: List<Size>, is_plain: Bool, time_zone: TimeZone }

// A line's cells are at their columns' positions. An interruption is the last of the lines between
// two readings, as where two exports are joined, and speaks for them all. Its headings are empty if
// they don't line up with the readings, and none if there are only notes. A line that doesn't match
// its headings keeps no cells, since there's no telling which of them have slipped.
pub type Line =
  | timed(time: Text, cells: List<Text>)
  | interruption(headings: Headings?, notes: List<Text>)
  | mismatched
  | unreadable

// The columns leave out the time. The lines are the rows from the first that has a date, and those
// above it that were meant as readings. The zone is that of the first headings.
pub data Sheet { columns: List<Column> = [], lines: List<Line>, time_zone: TimeZone = :device }

pub fn Sheet.new(text: Str) -> Sheet {
  var rows: List<Row> = rows_of(text).map(row => row.map(cell => "{cell.trim()}"))
  rows.retain(row => row.any(cell => not cell.is_empty()))
  start = rows.find_where(row => has_date(row)) else rows.size
  undated = List.filled(rows[..start].count(row => has_time_and_number(row)), Line.unreadable)
  time = usual_time_cells(rows)
    else return Sheet { lines: undated + List.filled(rows.size - start, Line.unreadable) }

  // Headings count a line's cells as they're written, so under them its time can't take more or
  // fewer.
  is_headed = rows.any(row => may_be_headings(row, time))
  var lines = rows[start..].map(row => {
    if is_headed and time_cells(row) != time { Line.unreadable } else { line_of(row, time) }
  })

  numbers = first_numbers(lines)
  top = start
    + (lines.find_where(line => has_number(line)) else panic("time came from such a line"))
  layout = Layout { time, numbers, usual_width: usual_width(lines) }
  heading_rows = headings_among(rows[..top], layout)
  headings = joined(heading_rows)

  var run_start = top
  for index in top..rows.size {
    if lines[index - start] is not :timed(_, _) { continue }
    if index > run_start {
      lines[index - start - 1] = interruption(rows[run_start..index], layout)
    }

    run_start = index + 1
  }

  for own, under in lines_by_headings(lines, headings) {
    if not heads_a_column(own, time) { continue }
    for index in mismatches(lines, under, own) { lines[index] = :mismatched }
  }

  // A number that has slipped beyond the headings makes no column.
  matching = first_numbers(lines)
  is_lettered = headings.any(heading => has_lettering(heading))
  in_doubt = positions_in_doubt(heading_rows, rows[..top], layout)
  var columns = List<Column>()
  for position in 0..max(numbers.size, headings.size) {
    if time.date <= position <= time.clock { continue }
    heading = cell_at(headings, position)
    columns.push(Column {
      position,
      heading,
      first_number: (if heading.is_empty() { matching } else { numbers }).get(position) else none,
      is_after_time: position > time.clock,
      is_lettered,
      is_in_doubt: in_doubt.has(position),
    })
  }

  Sheet {
    columns,
    lines: undated + lines,
    time_zone: zone_in(time_heading(headings, rows[..top], layout)),
  }
}

// A line may stop short of its last cells.
pub fn cell_at(cells: [Text], position: Int) -> Str { cells.get(position) else "" }

fn has_number(line: Line) -> Bool { line is :timed(_, cells) and cells.any(it => is_number(it)) }

fn has_date(row: Row) -> Bool { row.any(cell => starts_with_date(cell)) }

// The clock's time may be in the date's cell or in the next.
data TimeCells { date: Size, clock: Size }

fn time_cells(row: Row) -> TimeCells? {
  date = try row.find_where(cell => starts_with_date(cell))
  clock = if row[date].has(':') { date } else { date + 1 }
  if cell_at(row, clock).has(':') { TimeCells { date, clock } } else { none }
}

// This goes by most of the lines with numbers, since a note above them may have a time too.
fn usual_time_cells(rows: [Row]) -> TimeCells? {
  var counts = Map<TimeCells, Int>()
  for row in rows {
    time = time_cells(row) else continue
    if has_number(line_of(row, time)) { counts.get_or_insert(time, 0) += 1 }
  }

  counts.keys().max_by(time => counts.get(time) else 0)
}

// If a line's date isn't in the usual place, there's no telling which columns its cells are in.
fn line_of(row: Row, usual: TimeCells) -> Line {
  own = time_cells(row) else return :unreadable
  if own.date != usual.date { return :unreadable }

  // Only a 24-hour clock is read.
  after_clock = cell_at(row, own.clock + 1).lower_ascii().replace(".", "")
  if after_clock is "am" | "pm" { return :unreadable }

  var cells: List<Text> = row[..own.date]
  cells.grow_by(usual.clock + 1 - usual.date, "")
  cells.extend(row[own.clock + 1..])
  :timed(row[own.date..own.clock + 1].join(" "), cells)
}

// The first number at each position, as far as the last that has any.
fn first_numbers(lines: [Line]) -> List<Text?> {
  var numbers = List<Text?>()
  for line in lines {
    :timed(_, cells) = line else continue
    for position, cell in cells {
      if numbers.get(position) is some(some(_)) or not is_number(cell) { continue }
      while numbers.size <= position { numbers.push(none) }
      numbers[position] = cell
    }
  }

  numbers
}

// How many cells hold all the numbers of at least half the lines.
fn usual_width(lines: [Line]) -> Int {
  var widths = List<Int>()
  for line in lines {
    :timed(_, cells) = line else continue
    if cells.find_last_where(cell => is_number(cell)) is some(last) { widths.push(last + 1) }
  }

  widths.sorted()[(widths.size - 1) / 2]
}

// The indexes of the lines under each set of headings, however often that's repeated.
fn lines_by_headings(lines: [Line], first: Row) -> Map<Row, List<Size>> {
  var found = Map<Row, List<Size>>(), headings: [Text] = first
  for index, line in lines {
    if line is :interruption(some(new), _) { headings = new.cells }
    found.get_or_insert(headings, []).push(index)
  }

  found
}

fn has_number_at(line: Line, position: Size) -> Bool {
  line is :timed(_, cells) and position < cells.size and is_number(cells[position])
}

spec fn has_number_beyond(cells: [Text], headings: Row) -> Bool {
  any position, cell in cells {
    is_number(cell) and every at in position..headings.size { headings[at].size == 0 }
  }
}

// Whether a line ends before a headed column in which one of the lines has a number.
spec fn ends_early(cells: [Text], headings: Row, lines: [Line], under: [Size]) -> Bool {
  any position in cells.size..headings.size {
    headings[position].size > 0 and any index in under { has_number_at(lines[index], position) }
  }
}

// Which of the lines under these headings don't match them.
fn mismatches(lines: [Line], under: [Size], headings: Row) -> List<Size> {
  require every index in under { index < lines.size }
  claim every index in under {
    if lines[index] is :timed(_, cells) {
      result.has(index)
        == (has_number_beyond(cells, headings) or ends_early(cells, headings, lines, under))
    }
  }

  var headed = 0, needed = 0
  for position, heading in headings {
    invariant headed == 0 or headings[headed - 1].size > 0
    invariant every at in headed..position { headings[at].size == 0 }
    invariant needed == 0
      or headings[needed - 1].size > 0
        and any index in under { has_number_at(lines[index], needed - 1) }
    invariant every at in needed..position {
      headings[at].size == 0 or every index in under { not has_number_at(lines[index], at) }
    }

    if heading.is_empty() { continue }
    headed = position + 1
    if under.any(index => has_number_at(lines[index], position)) { needed = headed }
  }

  under.filter(index => {
    :timed(_, cells) = lines[index] else return false
    cells.size < needed or cells[min(headed, cells.size)..].any(cell => is_number(cell))
  })
}

// What headings have to line up with.
data Layout { time: TimeCells, numbers: List<Text?>, usual_width: Int }

// A few lines with a number too many don't cost the rest their headings. So if a row has words over
// the usual numbers, those beyond its words don't count.
fn Layout.numbers_to_head(self, rows: [Row]) -> [Text?] {
  widest = rows.map(row => headed_width(row, @numbers)).max() else 0
  if widest >= @usual_width { @numbers[..widest] } else { @numbers }
}

// A title or a note may name a unit too, so a row gives headings only if it lines up with the
// readings. The headings may go on in the rows below it, as a row of units does.
fn headings_among(above: [Row], layout: Layout) -> List<Row> {
  rows = above.filter(row => not has_date(row))
  (time, numbers) = (layout.time, layout.numbers_to_head(rows))
  last = rows.find_last_where(row => lines_up(row, time, numbers)) else return []
  names = rows.find_last_where(row => heads_the_time(row, time)) else last
  first = if heads_the_numbers(rows[names], numbers) { names } else { last }

  below = rows[first + 1..].filter(row => {
    (cell_at(row, time.date).is_empty() or headed_width(row, numbers) >= layout.usual_width)
      and not row.any(cell => gives_a_temperature(cell))
  })

  // Below the first row, a cell with a digit never gives a unit.
  [rows[first]]
    + below.map(row => row.map(cell => if has_digit_and_unit(cell) { "" } else { cell }))
}

// What's taken for the first row of headings may really be a note below them, if a row above it
// would do as well. These are its cells that mustn't then give a unit.
fn positions_in_doubt(headings: [Row], above: [Row], layout: Layout) -> List<Size> {
  first = headings.first() else return []
  rows = above.filter(row => not has_date(row))
  (time, numbers) = (layout.time, layout.numbers_to_head(rows))
  has_rival = rows[..rows.find(first) else panic("the headings came from there")].any(row => {
    lines_up(row, time, numbers)
      and (is_plain(row, time) or not is_plain(first, time))
      and row.count(cell => has_letter(cell)) > Int(has_letter(cell_at(row, time.clock)))
  })

  var positions = List<Size>()
  for position, cell in first {
    if has_rival and has_digit_and_unit(cell) { positions.push(position) }
  }

  positions
}

fn has_letter(cell: Str) -> Bool { cell.chars.any(it => unicode.is_letter(it)) }

// "Date/Time (EST)" is plain, and "Response time" isn't.
fn is_plain(row: Row, time: TimeCells) -> Bool {
  heads_the_time(row, time)
    and cell_at(row, time.clock).cut('(').0.lower_ascii().split_in(non_letters).all(word => {
      word is "" | "time" | "date" | "datetime" | "timestamp" | "utc" | "gmt"
    })
}

fn joined(headings: [Row]) -> Row {
  List.filled_by(headings.map(row => row.size).max() else 0, position => {
    "{headings.map(row => cell_at(row, position)).join(" ").trim()}"
  })
}

fn interruption(between: [Row], layout: Layout) -> Line {
  wide = between.filter(row => row[1..].any(cell => not cell.is_empty()))
  headings = headings_among(wide, layout)
  notes = between.filter(row => not has_date(row) and not headings.has(row)).flat_map(row => row)
  has_headings = not headings.is_empty() or wide.any(row => may_be_headings(row, layout.time))
  cells = joined(headings)
  time_zone = zone_in(time_heading(cells, wide, layout))
  found = Headings {
    cells,
    in_doubt: positions_in_doubt(headings, wide, layout),
    is_plain: headings.first() is some(first) and is_plain(first, layout.time),
    time_zone,
  }

  :interruption(if has_headings { found } else { none }, notes)
}

// What's over the date and the clock. Headings that have slipped still say what the time is.
fn time_heading(headings: Row, above: [Row], layout: Layout) -> Text {
  time = layout.time
  if not headings.is_empty() {
    return "{cell_at(headings, time.date)}|{cell_at(headings, time.clock)}"
  }

  slipped = above.last_where(row => has_slipped(row, time, layout.numbers)) else return ""
  slipped[time.date..time.clock + 2].join("|")
}

// Headings can be in any language, so any row with words in two of its cells may be some.
fn may_be_headings(row: Row, time: TimeCells) -> Bool {
  not starts_with_date(cell_at(row, time.date))
    and row.count(cell => not cell.is_empty() and not cell[0].is_digit() and not is_number(cell))
      >= 2
}

fn lines_up(row: Row, time: TimeCells, numbers: [Text?]) -> Bool {
  not has_slipped(row, time, numbers)
    and (heads_the_time(row, time) or heads_the_numbers(row, numbers))
}

const non_letters = ascii_set_where(byte => byte is not 'a'..='z')

// Where the time's heading or its zone has slipped onto numbers, the others have slipped too. A
// zone may head a column of its own, but then there are no headings to spare.
fn has_slipped(row: Row, time: TimeCells, numbers: [Text?]) -> Bool {
  next = time.clock + 1
  heading = cell_at(row, next).lower_ascii()
  is_of_time = heading == "time"
    or row.size > numbers.size
      and zone_in(heading) != :device
      and heading.split_in(non_letters).all(word => word is "" | "time" | "utc" | "gmt")
  is_of_time and numbers.get(next) is some(some(_))
}

fn heads_the_time(row: Row, time: TimeCells) -> Bool {
  heading = cell_at(row, time.clock).lower_ascii()
  heading.contains("time") or time.date == time.clock and heading.contains("date")
}

// A title may have "time" in it, but has nothing over the other columns.
fn heads_a_column(row: Row, time: TimeCells) -> Bool {
  row.count(cell => not cell.is_empty()) > Int(not cell_at(row, time.clock).is_empty())
}

fn heads_the_numbers(row: Row, numbers: [Text?]) -> Bool {
  headed_width(row, numbers) == numbers.size
}

// How far the row has words over every column of numbers.
fn headed_width(row: Row, numbers: [Text?]) -> Int {
  for position, number in numbers {
    cell = cell_at(row, position)
    if number is not none and (cell.is_empty() or is_number(cell)) { return position }
  }

  numbers.size
}
