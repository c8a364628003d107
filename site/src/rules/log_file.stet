// Reads the text that a temperature logger exports, or that's copied from a spreadsheet.
import zone
import ./calendar { Minute }
import ./cells { cell_at }
import ./digit_rule { trust_in_note }
import ./heading_zone { TimeZone }
import ./headings { Headings }
import ./sheet { Column, Line, Sheet }
import ./temperature_log { Celsius, Reading }
import ./units { Unit, is_other_unit, names_a_temperature, stated_unit, without_lettering }

// The part of a column's heading that may give its unit. Among lettered columns, (C) and (F) don't.
fn unit_text(column: Column) -> Text {
  if column.heading.trust == :doubted { return "" }
  if column.is_lettered { without_lettering(column.heading.text) } else { column.heading.text }
}

fn has_unit(column: Column) -> Bool { names_a_temperature(unit_text(column)) }

pub fn heading_unit(column: Column) -> Unit? { stated_unit(unit_text(column)) }

fn has_numbers_after_time(column: Column) -> Bool {
  column.is_after_time and column.first_number is not none
}

// The columns that could be the temperature.
pub fn choices(sheet: Sheet) -> List<Column> {
  sheet.columns.filter(column => column.first_number is not none or has_unit(column))
}

// The column that the file shows to be the temperature. If there's none, the foreman has to pick.
pub fn singled_out(columns: [Column]) -> Column? {
  claim if columns.count(has_unit) == 1 { result is some(found) and has_unit(found) }
  claim if result is some(found) and columns.any(has_unit) { has_unit(found) }
  claim if result is some(found) and columns.count(has_unit) != 1 {
    has_numbers_after_time(found) and columns.count(has_numbers_after_time) == 1
  }

  with_unit = columns.filter(has_unit)
  if with_unit is [only] { return only }

  [only] = columns.filter(has_numbers_after_time) else return none

  // Where the headings put the temperatures in other columns, this one doesn't stand in for them.
  if with_unit.is_empty() or has_unit(only) { only } else { none }
}

// The readings are in order of time. Each of the sheet's lines that couldn't give one is counted,
// under one reason. The counts and the readings needn't add up to the text's rows: the sheet has no
// line for a blank row, or for the titles and headings above its first date, and where a minute
// has several readings the coldest is kept, and the others aren't counted.
pub data Import {
  readings: List<Reading> = [],
  unreadable: Int = 0,
  mismatched: Int = 0,
  in_future: Int = 0,
  below_other_headings: Int = 0,
}

// Whether a temperature is the number in a cell, taken in this unit and rounded down to a tenth of
// a degree. This converts back to the cell's unit, so it doesn't repeat the code's formula.
spec fn is_written_as(celsius: Celsius, cell: Str, unit: Unit) -> Bool {
  number = number_in(cell, unit) else return false
  (zero, tenth) = if unit == :celsius { (0.0, 0.1) } else { (32.0, 0.18) }
  written = zero + F64(celsius.units) * tenth
  written - 0.00001 <= number < written + tenth
}

spec fn is_on_line(celsius: Celsius, line: Line, column: Column, unit: Unit) -> Bool {
  :timed(_, cells) = line else return false
  column.position < cells.size and is_written_as(celsius, cells[column.position], unit)
}

// Whether every temperature comes from this column in this unit, and none is from the future.
pub spec fn are_from(
  readings: [Reading],
  sheet: Sheet,
  column: Column,
  unit: Unit,
  now: Int,
) -> Bool {
  every reading in readings {
    reading.at <= now
      and any line in sheet.lines { is_on_line(reading.celsius, line, column, unit) }
  }
}

// from_local turns a minute on the site's clocks into one in UTC, for times that have no offset
// and no zone in their heading.
pub fn read(
  sheet: Sheet,
  column: Column,
  unit: Unit,
  now: Int,
  from_local: fn(Int) -> Int,
) -> Import {
  claim are_from(result.readings, sheet, column, unit, now)

  var found = Import {}, coldest = Map<Minute, Celsius>()
  is_in_place = where_in_place(sheet, column, unit)
  for index, line in sheet.lines {
    if not is_in_place[index] and line is :timed(_, _) | :mismatched {
      found.below_other_headings += 1
      continue
    }

    match read_line(line, column, unit, sheet.time_zone, from_local) {
      none if line is :mismatched => found.mismatched += 1
      none => found.unreadable += 1
      some(reading) if reading.at > now => found.in_future += 1
      some(reading) =>
        coldest[reading.at] = min(reading.celsius, coldest.get(reading.at) else reading.celsius)
    }
  }

  found.readings = coldest.map((at, celsius) => Reading { at, celsius }).sorted_by(it => it.at)
  found
}

// What's left out of a sheet that has no column to read.
pub fn nothing_from(sheet: Sheet) -> Import {
  mismatched = sheet.lines.count(line => line is :mismatched)
  Import { mismatched, unreadable: sheet.lines.size - mismatched }
}

// For each line, whether the headings and notes above it leave the column in its place and its
// unit, and the times in their zone.
fn where_in_place(sheet: Sheet, column: Column, unit: Unit) -> List<Bool> {
  var found = List<Bool>(), is_in_place = true, is_in_unit = true
  for line in sheet.lines {
    if line is :interruption(between) {
      if between.headings is some(new) {
        is_in_place = new.time_zone == sheet.time_zone
          and keeps_column(new, column, unit, sheet.columns, is_in_place)
      }

      with_units = between.notes.filter(cell => names_a_temperature(cell))
      if heading_unit(column) is none and not with_units.is_empty() {
        is_in_unit = with_units.all(cell => stated_unit(cell) == unit)
          and with_units.any(cell => trust_in_note(cell).lets_read(is_in_unit))
      }
    }

    found.push(is_in_place and is_in_unit)
  }

  found
}

// Whether new headings repeat the column's own, or single it out under a new name in the same unit.
fn keeps_column(
  new: Headings,
  column: Column,
  unit: Unit,
  columns: [Column],
  was_in_place: Bool,
) -> Bool {
  heading = new.cells.get(column.position) else return false
  (text, own) = (heading.text, column.heading.text)
  if text.is_empty() { return false }
  if text == own { return true }
  if not heading.trust.lets_read(was_in_place) { return false }

  texts = new.texts()
  has_moved = not own.is_empty() and texts.has(own) or columns.any(it => it.heading.text == text)
  not has_moved
    and texts.filter(cell => names_a_temperature(cell)) == [text]
    and stated_unit(text) == unit
}

fn read_line(
  line: Line,
  column: Column,
  unit: Unit,
  time_zone: TimeZone,
  from_local: fn(Int) -> Int,
) -> Reading? {
  claim if result is some(reading) { is_on_line(reading.celsius, line, column, unit) }

  :timed(time, cells) = line else return none
  if is_other_unit(cell_at(cells, column.position + 1), unit) and heading_unit(column) is none {
    return none
  }

  Reading {
    at: try read_time(time, time_zone, from_local),
    celsius: try read_temperature(cell_at(cells, column.position), unit),
  }
}

fn read_time(text: Str, time_zone: TimeZone, from_local: fn(Int) -> Int) -> Minute? {
  // A spreadsheet writes seven in the morning as 7:00.
  (date, clock) = text.cut(' ')
  padded: Text = if clock is some(time) and time.find(':') == 1 { "{date} 0{time}" } else { text }
  if not padded.has(':') { return none }

  parsed = try zone.parse_iso8601(padded)
  if parsed.moment() is some(moment) { return Minute.of(moment.ms().floor_div(60_000)) }

  as_utc = try (try zone.parse_iso8601("{padded}Z")).moment()
  on_the_clock = try Minute.of(as_utc.ms().floor_div(60_000))
  match time_zone {
    :device => Minute.of(from_local(on_the_clock))
    :ahead(minutes) => Minute.of(on_the_clock - minutes)
    :unclear => none
  }
}

// A cell that names the other unit isn't read.
fn number_in(cell: Str, unit: Unit) -> F64? {
  (cell.strip_suffix(unit.label) else cell).trim().replace(",", ".").to_float()
}

fn read_temperature(cell: Str, unit: Unit) -> Celsius? {
  claim if result is some(celsius) { is_written_as(celsius, cell, unit) }

  number = try number_in(cell, unit)
  degrees = if unit == :celsius { number } else { (number - 32.0) / 1.8 }
  if not (-60.0 <= degrees <= 100.0) { return none }
  Celsius.units(try (degrees * 10.0 + 0.000001).floor().to_int())
}
