// Draws logs in Fahrenheit that have a note in Celsius somewhere below their headings.
import ./imports { Asks, imported, tenths }
import ./units { Unit }

// A ~ stands for the note's unit, and a # for a digit.
table Figure | cell: Str {
  plain      | "# ~"
  signed     | "±0.# ~"
  bound      | "<#~"
  bracketed  | "Low (# ~)"
  range      | "-#0..8# ~"
  after      | "~ ±#"
  in_a_word  | "T# ~"
  with_total | "\"Over #00 °C·h, or ~\""
  with_name  | "~ Acme v#"
}

table Spelling | unit: Str {
  sign         | "°C"
  brackets     | "(C)"
  word         | "Celsius"
  one_sign     | "℃"
}

table Label | cell: Str {
  blank     | ""
  word      | "Accuracy"
  of_time   | "Response time"
  of_date   | "Last update"
}

data Note { label: Label, figure: Figure, spelling: Spelling, is_wide_digit: Bool }

fn Note.row(self) -> Text {
  digit = if @is_wide_digit { "５" } else { "5" }
  "{@label.cell},{@figure.cell.replace("~", @spelling.unit).replace("#", digit)}"
}

table Top   | rows: Str                        | unit: Unit? {
  unknown   | "Time,Temp (deg F)"              | none
  foreign   | "Zeit,Temp (deg F)"              | none
  no_time   | ",Temp (deg F)"                  | none
  titled    | "Logger,Acme\nTime,Temp (deg F)" | none
  named     | "Time,Probe 1 (°F)"              | :fahrenheit
  units_row | "Time,Temp\n,°F"                 | :fahrenheit
}

type Notes = List<Note> where 1 <= it.size <= 2

fn rows_of(notes: Notes) -> Text { notes.map(it => it.row()).join("\n") }

const fifty = "2027-01-04 07:00,50"

test "a note with a digit never settles the unit, or keeps the right one from being chosen" (
  top: Top,
  notes: Notes,
) {
  text = "{top.rows}\n{rows_of(notes)}\n{fifty}"
  expect tenths(imported(text, unit: :fahrenheit)) == [100]

  // A note about time may be taken for the headings, and then the page asks.
  if top.unit is none {
    expect imported(text) fails Asks {}
  } else if notes.all(it => it.label is :blank | :word) {
    expect tenths(imported(text)) == [100]
  } else {
    expect (tenths(imported(text)) catch Asks(_) { [100] }) == [100]
  }
}

test "a note with a digit never has a second export read in the first one's unit" (
  top: Top,
  notes: Notes,
  is_between_readings: Bool,
) {
  first = "Time,Temp (°C)\n2027-01-03 07:00,4"
  second = if is_between_readings { "{top.rows}\n2027-01-04 06:00,50" } else { top.rows }
  rows = [first, second, rows_of(notes), fifty]
  expect tenths(imported(rows.join("\n"))) == [40]
}

test "a note with a digit doesn't undo one that named the other unit" (note: Note) {
  first = "Time,Temp\n2027-01-03 07:00,4\nUnits: °F\n2027-01-04 06:00,50"
  rows = [first, note.row().cut(',').1 else "", fifty]
  expect tenths(imported(rows.join("\n"), unit: :celsius)) == [40]
}

test "headings with a digit give their unit, below a title or between readings" {
  title = each("Logger 4", "Logger,Acme", "Time zone,Local", "Export date,04.01.2027")
  rows = [title, "{each("Time", "Date Time", "Time (EST)")},Probe 1 (°F)", fifty]
  expect tenths(imported(rows.join("\n"))) == [100]
  expect tenths(imported("Logger 4\nZeit,Fühler 1 (°F)\n{fifty}")) == [100]

  between = each("Time,Probe 2 (°F)", "Alarm,Low (41 °F)")
  text = "Time,Probe 1 (°F)\n2027-01-04 06:00,50\n{between}\n{fifty}"
  expect tenths(imported(text)) == [100, 100]
}

test "a unit beside a cell with a digit still counts" {
  beside = each("3.6 V", "%@25°C", "°C·h above 0")
  rows = ["Time,Temp,Other", ",°F,{beside}", "{fifty},3"]
  expect tenths(imported(rows.join("\n"), unit: :celsius)) == [100]
}
