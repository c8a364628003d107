import ./fixtures { hour, log_of }
import ./imports { Asks, imported, tenths }

// Where a test checks times, the device is this many minutes ahead of UTC.
const two_hours = 120

test "the layouts that loggers and spreadsheets write are all read" {
  text = each(
    "2027-01-04 07:00, 11\n2027-01-04 08:00, -2\n",
    "Logger 4\n#,Time,Temp (°C),Battery\r\n1,2027-01-04T07:00:20,11.0,3\r\n2,2027-01-04T08:00:20,-2.0,3\r\n",
    "Date;Time;Temp\n2027-01-04;8:00;-2,0\n\n2027-01-04;7:00;11,0",
    "2027-01-04T05:00:00Z\t11 °C\n2027-01-04T01:00:00-05:00\t-2 °C",
  )

  expect imported(text, unit: :celsius, ahead: two_hours)
    == Import { readings: log_of([(5, 11), (6, -2)]).readings }
}

test "temperatures are converted, and rounded down" {
  text = "2027-01-04 07:00,50\n2027-01-04 08:00,33\n2027-01-04 09:00,8.29"
  expect tenths(imported(text, unit: :celsius)) == [500, 330, 82]
  expect tenths(imported(text, unit: :fahrenheit)) == [100, 5, -132]
}

test "rows from the future and rows that make no sense are counted and left out" {
  rows = [
    "2027-01-04 14:00,9",
    "2027-01-04 14:01,9",
    "2027-01-04 08:00,ERR",
    "2027-01-04 09:00,",
    "2027-01-04 10:00,850",
    "2027-01-04 11:00,NaN",
    "2027-01-04 12:00,50 °F",
    "2027-01-04,12,9",
    "1970-01-01 00:00,9",
    "end of file",
  ]

  expect imported(rows.join("\n"), unit: :celsius, ahead: two_hours)
    == Import { readings: log_of([(12, 9)]).readings, unreadable: 8, in_future: 1 }
}

test "the colder of two readings in a minute is kept" {
  text = "2027-01-04 07:00:00,9\n2027-01-04 07:00:20,8\n2027-01-04 07:00:40,10"
  expect imported(text, unit: :celsius, ahead: two_hours).readings == log_of([(5, 8)]).readings
}

test "no text makes it panic" (before: Text, after: Text) {
  found = imported("{before}2027-01-04 07:00{after}", unit: :celsius) catch Asks(_) { return }
  expect found.readings.all(it => it.at <= hour(12))
}

// What a column of a drawn file holds.
table Content | heading: Str | is_number: Bool | has_unit: Bool {
  humidity    | "RH (%)"     | true            | false
  probe       | "Probe"      | true            | false
  core        | "Core (°C)"  | true            | true
  air         | "Air °F"     | true            | true
  note        | "Note"       | false           | false
}

table Style | separator: Str | time_heading: Str | between: Str {
  commas    | ","            | "Time"            | " "
  tabs      | "\t"           | "Zeit"            | "T"
  apart     | ";"            | "Date;Time"       | ";"
}

type Contents = List<Content> where it.size <= 3
type Place = Int where 0 <= it <= 5

// A file of three lines, an hour apart. The second has nothing in the column at `blank`.
data Drawn { before: Contents, after: Contents, style: Style, has_headings: Bool, blank: Place }

fn Drawn.contents(self) -> List<Content> { @before + @after }

// No two cells have the same temperature, so a reading shows which column it came from.
fn degrees(place: Int, line: Int) -> Int { place * 15 + line * 5 }

fn Drawn.row(self, time: Str, cells: [Text]) -> Text {
  var all: List<Text> = cells
  all.insert(@before.size, time)
  all.join(@style.separator)
}

fn Drawn.text(self) -> Text {
  contents = @contents()
  lines = List.filled_by(3, line => {
    cells: List<Text> = List.filled_by(contents.size, place => match contents[place] {
      _ if line == 1 and place == @blank => ""
      :note => "ok"
      :air => "{degrees(place, line) * 9 / 5 + 32}"
      else => "{degrees(place, line)}"
    })

    @row("2027-01-04{@style.between}0{line + 7}:00", cells)
  })

  headings = @row(@style.time_heading, contents.map(it => "{it.heading}"))
  if @has_headings { "{headings}\n{lines.join("\n")}" } else { lines.join("\n") }
}

// The column that the file singles out as the temperature.
fn Drawn.temperature(self) -> Int? {
  contents = @contents()
  places = List.filled_by(contents.size, place => place)
  with_unit = places.filter(it => @has_headings and contents[it].has_unit)
  if with_unit is [only] { return only }

  [only] = places.filter(it => it >= @before.size and contents[it].is_number) else return none
  if with_unit.is_empty() or with_unit.has(only) { only } else { none }
}

fn Drawn.unit_at(self, place: Int) -> Unit {
  if @contents()[place] == :air { :fahrenheit } else { :celsius }
}

fn Drawn.column_at(self, place: Int) -> Import {
  lines = [0, 1, 2].filter(line => line != 1 or place != @blank)
  Import {
    readings: log_of(lines.map(line => (line + 5, degrees(place, line)))).readings,
    unreadable: 3 - lines.size,
  }
}

test "readings come only from the column that the file singles out, and from all of it" (
  file: Drawn,
) {
  if file.temperature() is some(place) {
    expect imported(file.text(), unit: file.unit_at(place), ahead: two_hours)
      == file.column_at(place)
  } else {
    found = imported(file.text(), unit: :celsius) catch Asks(_) { return }
    expect found.readings.is_empty()
  }
}

test "every column of numbers can be picked, and gives its own readings alone" (file: Drawn) {
  sheet = Sheet(file.text())
  contents = file.contents()
  places = List.filled_by(contents.size, place => place).filter(it => contents[it].is_number)
  expect choices(sheet).size == places.size
  for i, column in choices(sheet) {
    expect column.heading.text == if file.has_headings { contents[places[i]].heading } else { "" }
    unit = file.unit_at(places[i])
    expect imported(file.text(), picked: column.position, unit: unit, ahead: two_hours)
      == file.column_at(places[i])
  }
}

// The heading of the column that's singled out, in a file with these lines above one reading.
fn heading_read(above: Str, line: Str = "2027-01-04 07:00,88,4.0") -> Text? {
  singled_out(choices(Sheet("{above}\n{line}")))?.heading.text
}

test "headings are found below a title or a note, and may take several rows" {
  expect heading_read("Alarm,°C,\nTime,RH,Temp (°C)") == "Temp (°C)"
  expect heading_read("Started,2027-01-04 06:00\nTime,RH,Temp (°C)") == "Temp (°C)"
  expect heading_read("Logger 4\n,RH,Temp (°C)") == "Temp (°C)"
  expect heading_read("Time,RH,Temp\n,%,°C") == "Temp °C"
  expect heading_read("Timestamp,RH,Air\nUTC,%,°C\n,Smp,Smp") == "Air °C Smp"
  expect heading_read("Time,Temp (°C)", line: "2027-01-04 07:00,4.0,88") == "Temp (°C)"
}

test "a unit singles out no column from a note, or from headings that don't line up" {
  expect heading_read("Units,°C") is none
  expect heading_read("Units,°C,\nTime,RH,Temp") is none
  expect heading_read("Time series, in °C\nWhen,RH,Temp") is none
  expect heading_read("Alarm,30 °C,on") is none
  expect heading_read("Time,RH,Temp (°C)", line: "2027-01-04,07:00,88,4.0") is none
  expect heading_read("Time,RH,Temp (°C)", line: "1,2027-01-04 07:00,88,4.0") is none
}

test "headings that part the date from the time don't line up with lines that join them" {
  expect heading_read("Date,Time,Temp (°C),RH", line: "2027-01-04 07:00,4.0,88") is none
  expect imported(
    "Date,Time,Temp (°C)\n2027-01-04 07:00,4",
    unit: :celsius,
    ahead: two_hours,
  ).readings == log_of([(5, 4)]).readings
}

test "numbers that can't be temperatures still leave the column in doubt" {
  expect heading_read("Time,A,B", line: "2027-01-04 07:00,1013,4.0") is none
  expect heading_read("Time,A,B", line: "2027-01-04 07:00,88,4.0 C") is none
  expect heading_read("Time,A,B", line: "2027-01-04 07:00,ok,4.0") == "B"
}

test "humidity doesn't stand in for sensors that gave nothing" {
  expect heading_read("Time,RH,Temp (°C)", line: "2027-01-04 07:00,88,") == "Temp (°C)"
  expect heading_read("Time,RH,Core °C,Air °C", line: "2027-01-04 07:00,88,ERR,") is none
  expect heading_read("Time,Core °C,Air °C", line: "2027-01-04 07:00,ERR,4.0") == "Air °C"
}

test "a line's time may take one cell or two, but its date has to be in the usual column" {
  rows = ["2027-01-04 07:00,9", "2027-01-04,08:00,8", "2027-01-04 09:00,7", ",2027-01-04 10:00,6"]
  expect imported(rows.join("\n"), unit: :celsius, ahead: two_hours)
    == Import { readings: log_of([(5, 9), (6, 8), (7, 7)]).readings, unreadable: 1 }
}

test "degree-hours aren't a unit of temperature" {
  maturity = "Maturity {each("(°C·h)", "°C-hrs", "(°Ch)", "[°F hours]", "°C*days")}"
  expect heading_read("Time,{maturity},Temp") is none
  expect heading_read("Time,{maturity},Temp (°C)") == "Temp (°C)"
  expect heading_read("Time,{maturity},°C high") == "°C high"
}

test "lines are left out below headings that move the temperature or change its unit" {
  rows = [
    "Time,RH,Temp (°C)",
    "2027-01-04 07:00,88,4",
    each("Time,Temp (°C),RH", "Time,RH,Temp (°F)", "Time,Air (°C),Core (°C)"),
    "2027-01-04 08:00,5,41",
    each("Time,RH,Temp (°C)", "Time,Humidity,Logger 2 °C"),
    "2027-01-04 09:00,88,6",
    "Alarm below 5 °C",
    "2027-01-04 10:00,88,7",
  ]

  expect imported(rows.join("\n"), unit: :celsius, ahead: two_hours) == Import {
    readings: log_of([(5, 4), (7, 6), (8, 7)]).readings,
    unreadable: 3,
    below_other_headings: 1,
  }
}

test "lines are left out below swapped headings, even if those name no unit or the same one" {
  (usual, swapped) = each(
    ("Time,RH,Temp", "Time,Temp,RH"),
    ("Time,RH,Temp", "Time,Probe,RH"),
    ("Time,RH,Temp (°C)", "Time,Temp,Humidity"),
    ("Time,Core,Air\n,°C,°C", "Time,Air,Core\n,°C,°C"),
    ("Time,Temp (°C),Air Temp (°C)", "Time,Air Temp (°C),Temp (°C)"),
  )

  rows = [
    usual,
    "2027-01-04 07:00,88,4",
    swapped,
    "2027-01-04 08:00,5,88",
    usual,
    "2027-01-04 09:00,88,6",
    "Battery low",
    "2027-01-04 10:00,88,7",
  ]
  expect imported(rows.join("\n"), picked: 2, unit: :celsius, ahead: two_hours).readings
    == log_of([(5, 4), (7, 6), (8, 7)]).readings
}

test "of two joined exports, the second is read just if the column's heading is where it was" (
  file: Drawn,
) {
  first = Drawn { ..file, has_headings: true }
  second = Drawn { ..first, after: first.after.reversed() }
  text = "{first.text()}\n{second.text().replace("2027-01-04", "2027-01-03")}"
  contents = first.contents()
  for place, content in contents {
    if not content.is_number { continue }
    time_cells = if place < first.before.size { 0 } else if first.style == :apart { 2 } else { 1 }
    found = imported(text, picked: place + time_cells, unit: first.unit_at(place), ahead: two_hours)
    own = first.column_at(place).readings
    day_before = own.map(it => Reading { ..it, at: it.at - 1440 })
    expect found.readings
      == if second.contents()[place] == content { day_before + own } else { own }
  }
}

// The column of a drawn file that has this temperature on its first line, if it's read in this
// unit.
fn Drawn.place_of(self, celsius: Celsius, unit: Unit) -> Int {
  for place, content in @contents() {
    written = if content == :air { degrees(place, 0) * 9 / 5 + 32 } else { degrees(place, 0) }
    converted = if unit == :celsius { written * 10 } else { ((written - 32) * 50).floor_div(9) }
    if converted == celsius.units { return place }
  }

  panic("no column has {celsius}")
}

test "of any two joined exports, a column gives only what its heading says it has" (
  first: Drawn,
  second: Drawn,
) {
  files = [Drawn { ..first, has_headings: true }, Drawn { ..second, has_headings: true }]
  day_before = files[1].text().replace("2027-01-04", "2027-01-03")
  text = "{files[0].text()}\n{day_before}"
  for column in choices(Sheet(text)) {
    unit = stated_unit(column.heading.text) else :celsius
    readings = imported(text, picked: column.position, unit: unit, ahead: two_hours).readings
    var read_before: Content? = none
    for index, file in files {
      reading = readings.first_where(it => it.at == hour(5 - 24 * index)) else continue
      place = file.place_of(reading.celsius, unit)
      content = file.contents()[place]
      is_the_temperature =
        content.has_unit and file.temperature() == place and file.unit_at(place) == unit
      expect is_the_temperature
        or column.heading.text.is_empty()
        or column.heading.text == content.heading
      expect is_the_temperature or (read_before else content) == content
      read_before = content
    }
  }
}

test "a row with words in two cells may be headings, and a note or a damaged line isn't" {
  (between, hours) = each(
    ("Event,Battery,low", 1),
    ("Zeit,Fühler,Feuchte", 1),
    ("Logger,4\nModel,Acme\nTime,RH,Temp (°C)", 2),
    ("Clock update", 2),
    ("Daily low,4", 2),
    ("04/01/2027 07:30,88,ERR", 2),
    ("2027-01-04,ERR,ERR", 2),
  )

  text = "Time,RH,Temp (°C)\n2027-01-04 07:00,88,4\n{between}\n2027-01-04 08:00,88,5"
  expect imported(text).readings.size == hours
}

test "a time on a 12-hour clock is read as that time, or is left out and counted" {
  clock = each(0..24)
  half: Text = if clock < 12 { each("AM", "a.m.") } else { each("PM", "p.m.", "pm") }
  time = "2027-01-03{each(" ", ",")}{(clock + 11) % 12 + 1}:00{each(" ", ",")}{half}"
  sheet = Sheet("{time},9")
  found = imported("{time},9", unit: :celsius, ahead: two_hours)
  expect found.readings == log_of([(clock - 26, 9)]).readings
    or found.readings.is_empty() and sheet.lines.size == 1
}
