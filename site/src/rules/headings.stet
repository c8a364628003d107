// Finds the headings among a log's rows, by how they line up with its readings.
import unicode
import ./cells { Row, TimeCells, cell_at, has_date, is_number, starts_with_date }
import ./heading_zone { TimeZone, zone_in }
import ./units { gives_a_temperature, has_digit_and_unit }

// `in_doubt` has positions. Plain headings have just a word such as "Time" over the time.
pub data Headings { cells: List<Text>, in_doubt: List<Size>, is_plain: Bool, time_zone: TimeZone }

// What comes between two readings, as where two exports are joined. Its headings are empty if they
// don't line up with the readings, and none if there are only notes.
pub data Interruption { headings: Headings?, notes: List<Text> }

// What headings have to line up with.
pub data Layout { time: TimeCells, numbers: List<Text?>, usual_width: Int }

// A few lines with a number too many don't cost the rest their headings. So if a row has words over
// the usual numbers, those beyond its words don't count.
fn Layout.numbers_to_head(self, rows: [Row]) -> [Text?] {
  widest = rows.map(row => headed_width(row, @numbers)).max() else 0
  if widest >= @usual_width { @numbers[..widest] } else { @numbers }
}

// A title or a note may name a unit too, so a row gives headings only if it lines up with the
// readings. The headings may go on in the rows below it, as a row of units does.
pub fn headings_among(above: [Row], layout: Layout) -> List<Row> {
  rows = above.filter(row => not has_date(row))
  (time, numbers) = (layout.time, layout.numbers_to_head(rows))
  last = rows.find_last_where(row => lines_up(row, time, numbers)) else return []
  names = rows.find_last_where(row => heads_the_time(row, time)) else last
  first = if heads_the_numbers(rows[names], numbers) { names } else { last }

  below = rows[first + 1..].filter(row => {
    (cell_at(row, time.date).is_empty() or headed_width(row, numbers) >= layout.usual_width)
      and not row.any(cell => gives_a_temperature(cell))
  })

  // Below the first row, a cell with a digit never gives a unit.
  [rows[first]]
    + below.map(row => row.map(cell => if has_digit_and_unit(cell) { "" } else { cell }))
}

// What's taken for the first row of headings may really be a note below them, if a row above it
// would do as well. These are its cells that mustn't then give a unit.
pub fn positions_in_doubt(headings: [Row], above: [Row], layout: Layout) -> List<Size> {
  first = headings.first() else return []
  rows = above.filter(row => not has_date(row))
  (time, numbers) = (layout.time, layout.numbers_to_head(rows))
  has_rival = rows[..rows.find(first) else panic("the headings came from there")].any(row => {
    lines_up(row, time, numbers)
      and (is_plain(row, time) or not is_plain(first, time))
      and row.count(cell => has_letter(cell)) > Int(has_letter(cell_at(row, time.clock)))
  })

  var positions = List<Size>()
  for position, cell in first {
    if has_rival and has_digit_and_unit(cell) { positions.push(position) }
  }

  positions
}

fn has_letter(cell: Str) -> Bool { cell.chars.any(it => unicode.is_letter(it)) }

// "Date/Time (EST)" is plain, and "Response time" isn't.
fn is_plain(row: Row, time: TimeCells) -> Bool {
  heads_the_time(row, time)
    and cell_at(row, time.clock).cut('(').0.lower_ascii().split_in(non_letters).all(word => {
      word is "" | "time" | "date" | "datetime" | "timestamp" | "utc" | "gmt"
    })
}

pub fn joined(headings: [Row]) -> Row {
  List.filled_by(headings.map(row => row.size).max() else 0, position => {
    "{headings.map(row => cell_at(row, position)).join(" ").trim()}"
  })
}

pub fn Interruption.new(between: [Row], layout: Layout) -> Interruption {
  wide = between.filter(row => row[1..].any(cell => not cell.is_empty()))
  headings = headings_among(wide, layout)
  notes = between.filter(row => not has_date(row) and not headings.has(row)).flat_map(row => row)
  has_headings = not headings.is_empty() or wide.any(row => may_be_headings(row, layout.time))
  cells = joined(headings)
  time_zone = zone_in(time_heading(cells, wide, layout))
  found = Headings {
    cells,
    in_doubt: positions_in_doubt(headings, wide, layout),
    is_plain: headings.first() is some(first) and is_plain(first, layout.time),
    time_zone,
  }

  Interruption { headings: if has_headings { found } else { none }, notes }
}

// What's over the date and the clock. Headings that have slipped still say what the time is.
pub fn time_heading(headings: Row, above: [Row], layout: Layout) -> Text {
  time = layout.time
  if not headings.is_empty() {
    return "{cell_at(headings, time.date)}|{cell_at(headings, time.clock)}"
  }

  slipped = above.last_where(row => has_slipped(row, time, layout.numbers)) else return ""
  slipped[time.date..time.clock + 2].join("|")
}

// Headings can be in any language, so any row with words in two of its cells may be some.
pub fn may_be_headings(row: Row, time: TimeCells) -> Bool {
  not starts_with_date(cell_at(row, time.date))
    and row.count(cell => not cell.is_empty() and not cell[0].is_digit() and not is_number(cell))
      >= 2
}

fn lines_up(row: Row, time: TimeCells, numbers: [Text?]) -> Bool {
  not has_slipped(row, time, numbers)
    and (heads_the_time(row, time) or heads_the_numbers(row, numbers))
}

const non_letters = ascii_set_where(byte => byte is not 'a'..='z')

// Where the time's heading or its zone has slipped onto numbers, the others have slipped too. A
// zone may head a column of its own, but then there are no headings to spare.
fn has_slipped(row: Row, time: TimeCells, numbers: [Text?]) -> Bool {
  next = time.clock + 1
  heading = cell_at(row, next).lower_ascii()
  is_of_time = heading == "time"
    or row.size > numbers.size
      and zone_in(heading) != :device
      and heading.split_in(non_letters).all(word => word is "" | "time" | "utc" | "gmt")
  is_of_time and numbers.get(next) is some(some(_))
}

fn heads_the_time(row: Row, time: TimeCells) -> Bool {
  heading = cell_at(row, time.clock).lower_ascii()
  heading.contains("time") or time.date == time.clock and heading.contains("date")
}

// A title may have "time" in it, but has nothing over the other columns.
pub fn heads_a_column(row: Row, time: TimeCells) -> Bool {
  row.count(cell => not cell.is_empty()) > Int(not cell_at(row, time.clock).is_empty())
}

fn heads_the_numbers(row: Row, numbers: [Text?]) -> Bool {
  headed_width(row, numbers) == numbers.size
}

// How far the row has words over every column of numbers.
fn headed_width(row: Row, numbers: [Text?]) -> Int {
  for position, number in numbers {
    cell = cell_at(row, position)
    if number is not none and (cell.is_empty() or is_number(cell)) { return position }
  }

  numbers.size
}
