// Finds the headings among a log's rows, by how they line up with its readings.
import unicode
import ./cells { Row, TimeCells, cell_at, has_date, is_number, starts_with_date }
import ./digit_rule { FirstRow, Trust, as_lower_headings, trust_in_heading }
import ./heading_zone { TimeZone, zone_in }

// What headings have to line up with.
pub data Layout { time: TimeCells, numbers: List<Text?>, usual_width: Int }

// A few lines with a number too many don't cost the rest their headings. So if a row has words over
// the usual numbers, those beyond its words don't count.
fn Layout.numbers_to_head(self, rows: [Row]) -> [Text?] {
  widest = rows.map(row => headed_width(row, @numbers)).max() else 0
  if widest >= @usual_width { @numbers[..widest] } else { @numbers }
}

// What the rows of headings have at one position. That's empty if they have nothing there.
pub data Heading { text: Text = "", trust: Trust = :full }

pub data Headings { cells: List<Heading>, time_zone: TimeZone }

pub fn Headings.texts(self) -> Row { @cells.map(it => it.text) }

pub fn first_headings(above: [Row], layout: Layout) -> Headings {
  headings_of(heading_rows(above, layout), above, layout)
}

// What comes between two readings, as where two exports are joined. Its headings are empty if they
// don't line up with the readings, and none if there are only notes.
pub data Interruption { headings: Headings?, notes: List<Text> }

pub fn Interruption.new(between: [Row], layout: Layout) -> Interruption {
  wide = between.filter(row => row[1..].any(cell => not cell.is_empty()))
  found = heading_rows(wide, layout)
  notes = between.filter(row => not has_date(row) and not (found is some(it) and it.rows.has(row)))
  has_headings = found is not none or wide.any(row => may_be_headings(row, layout.time))
  Interruption {
    headings: if has_headings { headings_of(found, wide, layout) } else { none },
    notes: notes.flat_map(row => row),
  }
}

// `rows` starts with the first.
data HeadingRows { first: FirstRow, rows: List<Row> }

// A title or a note may name a unit too, so a row gives headings only if it lines up with the
// readings. The headings may go on in the rows below it, as a row of units does.
fn heading_rows(above: [Row], layout: Layout) -> HeadingRows? {
  rows = above.filter(row => not has_date(row))
  (time, numbers) = (layout.time, layout.numbers_to_head(rows))
  last = try rows.find_last_where(row => lines_up(row, time, numbers))
  names = rows.find_last_where(row => heads_the_time(row, time)) else last
  start = if heads_the_numbers(rows[names], numbers) { names } else { last }
  first = FirstRow {
    cells: rows[start],
    is_plain: is_plain(rows[start], time),
    has_rival: has_rival(rows[start], rows, time, numbers),
  }

  below = rows[start + 1..].filter(row => {
    cell_at(row, time.date).is_empty() or headed_width(row, numbers) >= layout.usual_width
  })

  HeadingRows { first, rows: [rows[start]] + below.filter_map(row => as_lower_headings(row)) }
}

// Whether a row would do as well as `first`, above the place where that first appears.
fn has_rival(first: Row, rows: [Row], time: TimeCells, numbers: [Text?]) -> Bool {
  rows[..rows.find(first) else panic("it came from those rows")].any(row => {
    lines_up(row, time, numbers)
      and (is_plain(row, time) or not is_plain(first, time))
      and row.count(cell => has_letter(cell)) > Int(has_letter(cell_at(row, time.clock)))
  })
}

fn headings_of(found: HeadingRows?, above: [Row], layout: Layout) -> Headings {
  chosen = found else return Headings { cells: [], time_zone: slipped_zone(above, layout) }
  texts = joined(chosen.rows)
  Headings {
    cells: List.filled_by(texts.size, position => Heading {
      text: texts[position],
      trust: trust_in_heading(texts[position], position, chosen.first),
    }),
    time_zone: zone_in("{cell_at(texts, layout.time.date)}|{cell_at(texts, layout.time.clock)}"),
  }
}

fn joined(rows: [Row]) -> Row {
  List.filled_by(rows.map(row => row.size).max() else 0, position => {
    "{rows.map(row => cell_at(row, position)).join(" ").trim()}"
  })
}

// Headings that have slipped head no column, but still say what zone the times are in.
fn slipped_zone(above: [Row], layout: Layout) -> TimeZone {
  time = layout.time
  slipped = above.last_where(row => has_slipped(row, time, layout.numbers)) else return :device
  zone_in(slipped[time.date..time.clock + 2].join("|"))
}

fn has_letter(cell: Str) -> Bool { cell.chars.any(it => unicode.is_letter(it)) }

// "Date/Time (EST)" is plain, and "Response time" isn't.
fn is_plain(row: Row, time: TimeCells) -> Bool {
  heads_the_time(row, time)
    and cell_at(row, time.clock).cut('(').0.lower_ascii().split_in(non_letters).all(word => {
      word is "" | "time" | "date" | "datetime" | "timestamp" | "utc" | "gmt"
    })
}

// Headings can be in any language, so any row with words in two of its cells may be some.
pub fn may_be_headings(row: Row, time: TimeCells) -> Bool {
  not starts_with_date(cell_at(row, time.date))
    and row.count(cell => not cell.is_empty() and not cell[0].is_digit() and not is_number(cell))
      >= 2
}

fn lines_up(row: Row, time: TimeCells, numbers: [Text?]) -> Bool {
  not has_slipped(row, time, numbers)
    and (heads_the_time(row, time) or heads_the_numbers(row, numbers))
}

const non_letters = ascii_set_where(byte => byte is not 'a'..='z')

// Where the time's heading or its zone has slipped onto numbers, the others have slipped too. A
// zone may head a column of its own, but then there are no headings to spare.
fn has_slipped(row: Row, time: TimeCells, numbers: [Text?]) -> Bool {
  next = time.clock + 1
  heading = cell_at(row, next).lower_ascii()
  is_of_time = heading == "time"
    or row.size > numbers.size
      and zone_in(heading) != :device
      and heading.split_in(non_letters).all(word => word is "" | "time" | "utc" | "gmt")
  is_of_time and numbers.get(next) is some(some(_))
}

fn heads_the_time(row: Row, time: TimeCells) -> Bool {
  heading = cell_at(row, time.clock).lower_ascii()
  heading.contains("time") or time.date == time.clock and heading.contains("date")
}

// A title may have "time" in it, but has nothing over the other columns.
pub fn heads_a_column(row: Row, time: TimeCells) -> Bool {
  row.count(cell => not cell.is_empty()) > Int(not cell_at(row, time.clock).is_empty())
}

fn heads_the_numbers(row: Row, numbers: [Text?]) -> Bool {
  headed_width(row, numbers) == numbers.size
}

// How far the row has words over every column of numbers.
fn headed_width(row: Row, numbers: [Text?]) -> Int {
  for position, number in numbers {
    cell = cell_at(row, position)
    if number is not none and (cell.is_empty() or is_number(cell)) { return position }
  }

  numbers.size
}
