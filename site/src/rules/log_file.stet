// Reads the text that a temperature logger exports, or that's copied from a spreadsheet.
import csv
import zone
import ./calendar { Minute }
import ./temperature_log { Celsius, Reading }

pub table Unit | label: Str {
  celsius      | "°C"
  fahrenheit   | "°F"
}

// Fahrenheit that was taken for Celsius would earn several times the warmth, so the unit is never
// guessed. This is none unless the text names one unit and not the other.
pub fn stated_unit(text: Str) -> Unit? {
  lower = text.first_bytes(4000).lower_ascii()
  says_celsius = ["°c", "(c)", "celsius"].any(word => lower.contains(word))
  says_fahrenheit = ["°f", "(f)", "fahrenheit"].any(word => lower.contains(word))
  if says_celsius == says_fahrenheit { return none }
  if says_celsius { :celsius } else { :fahrenheit }
}

// The readings are in order of time. The rows that gave none are counted, apart from headings.
pub data Import { readings: List<Reading> = [], unreadable: Int = 0, in_future: Int = 0 }

// from_local turns a minute on the site's clocks into one in UTC, for times that have no offset.
pub fn read(text: Str, unit: Unit, now: Int, from_local: fn(Int) -> Int) -> Import {
  separator = csv.guess_separator(text)
  rows = csv.rows(csv.repair(text, separator), separator) catch _ {
    return Import { unreadable: text.lines().size }
  }

  var found = Import {}, coldest = Map<Minute, Celsius>(), is_heading = true
  for row in rows {
    cells: List<Text> = row.map(cell => cell.trim())
    is_heading = is_heading and not cells.any(cell => starts_with_date(cell))
    if is_heading or cells.all(cell => cell.is_empty()) { continue }

    match read_row(cells, unit, from_local) {
      none => found.unreadable += 1
      some(reading) if reading.at > now => found.in_future += 1
      some(reading) =>
        coldest[reading.at] = min(reading.celsius, coldest.get(reading.at) else reading.celsius)
    }
  }

  found.readings = coldest.map((at, celsius) => Reading { at, celsius }).sorted_by(it => it.at)
  found
}

fn starts_with_date(cell: Str) -> Bool {
  cell.size >= 10 and cell[4] == '-' and zone.parse_iso8601(cell.first_bytes(10)) is not none
}

// The temperature follows the time, which may be in the date's cell or in one of its own.
fn read_row(cells: [Text], unit: Unit, from_local: fn(Int) -> Int) -> Reading? {
  date = try cells.find_where(cell => starts_with_date(cell))
  last = if cells[date].has(':') { date } else { date + 1 }
  temperature = try cells.get(last + 1)
  Reading {
    at: try read_time(cells[date..last + 1].join(" "), from_local),
    celsius: try read_temperature(temperature, unit),
  }
}

fn read_time(text: Str, from_local: fn(Int) -> Int) -> Minute? {
  // A spreadsheet writes seven in the morning as 7:00.
  (date, clock) = text.cut(' ')
  padded: Text = if clock is some(time) and time.find(':') == 1 { "{date} 0{time}" } else { text }
  if not padded.has(':') { return none }

  parsed = try zone.parse_iso8601(padded)
  if parsed.moment() is some(moment) { return Minute.of(moment.ms().floor_div(60_000)) }

  on_the_clock = try (try zone.parse_iso8601("{padded}Z")).moment()
  Minute.of(from_local(try Minute.of(on_the_clock.ms().floor_div(60_000))))
}

// This rounds down to a tenth of a degree. A cell that names the other unit isn't read.
fn read_temperature(cell: Str, unit: Unit) -> Celsius? {
  number = try (cell.strip_suffix(unit.label) else cell).trim().replace(",", ".").to_float()
  degrees = if unit == :celsius { number } else { (number - 32.0) / 1.8 }
  if not (-60.0 <= degrees <= 100.0) { return none }
  Celsius.units(try (degrees * 10.0 + 0.000001).floor().to_int())
}
