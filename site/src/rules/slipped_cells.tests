// Draws logs in which some lines have lost or gained a cell, and checks which lines are read.
import ./fixtures { log_of }
import ./imports { imported }
import ./log_file { Import }
import ./sheet { Sheet }

type Place = Int where 0 <= it <= 3
type Width = Int where 1 <= it <= 4

// An emptied cell, and a note or an empty cell at the end, leave every number in its column.
type Slip = lost(Place) | gained(Place) | emptied(Place) | noted | padded
type Slips = List<Slip> where it.size <= 3

table Top  | time: Str | has_units_row: Bool {
  plain    | "Time"    | false
  foreign  | "Zeit"    | false
  two_rows | "Time"    | true
}

// An export with `width` columns of numbers. It has a line for each slip, and more that are whole.
data Export { top: Top, width: Width, slips: Slips, has_notes: Bool, ends_in_separator: Bool }

fn Export.headings(self) -> Text {
  names = List.filled_by(@width, place => "Probe {place}").join(",")

  // A number that slipped under "Note" would make that a column of numbers.
  notes = if @has_notes and not @slips.any(slip => slip is :gained(_)) { ",Note" } else { "" }
  units = if @top.has_units_row { "\nClock{",°C".repeat(@width)}" } else { "" }
  "{@top.time},{names}{notes}{if @ends_in_separator { "," } else { "" }}{units}"
}

// The slips take turns with whole lines.
fn Export.line_count(self) -> Int { @slips.size * 2 + 1 }

fn Export.slip_on(self, line: Int) -> Slip? {
  if line % 2 == 1 { @slips[line / 2] } else { none }
}

// No two columns have the same temperature, so a reading shows which one it came from.
fn degrees(place: Int, line: Int) -> Int { place * 10 + line }

fn Export.cells(self, line: Int) -> List<Text> {
  var cells: List<Text> = List.filled_by(@width, place => "{degrees(place, line)}")
  match @slip_on(line) {
    some(:lost(place)) => _ = cells.remove(place % @width)
    some(:gained(place)) => cells.insert(place % @width, "99")
    some(:emptied(place)) => cells[place % @width] = ""
    some(:noted) => cells.extend(["door open", "checked"])
    some(:padded) => cells.extend(["", ""])
    none => {}
  }

  cells
}

fn Export.text(self, day: Int) -> Text {
  lines = List.filled_by(@line_count(), line => {
    "2027-01-0{day} 0{line}:00{@cells(line).map(cell => ",{cell}").join("")}\n"
  })

  "{@headings()}\n{lines.join("")}"
}

// The hour and the temperature of each line that has its numbers under the right headings.
fn Export.readings(self, place: Int, day: Int) -> List<(Int, Int)> {
  var found = List<(Int, Int)>()
  for line in 0..@line_count() {
    match @slip_on(line) {
      some(:lost(_) | :gained(_)) => {}
      some(:emptied(blank)) if blank % @width == place => {}
      else => found.push(((day - 4) * 24 + line, degrees(place, line)))
    }
  }

  found
}

test "a line is read just if its numbers are still under their headings" (file: Export) {
  for place in 0..file.width {
    found = imported(file.text(1), picked: place + 1, unit: :celsius)
    expect found.readings == log_of(file.readings(place, 1)).readings
  }
}

test "each of two joined exports is held to its own headings" (first: Export, second: Export) {
  if first.top != second.top or first.top != :plain and first.width != second.width { return }
  found = imported("{first.text(1)}{second.text(2)}", picked: 1, unit: :celsius)
  expect found.readings == log_of(first.readings(0, 1) + second.readings(0, 2)).readings
}

test "headings that come again don't excuse a page on which every line has lost a cell" {
  text = "Time,Temp,RH\n2027-01-04 00:00,4,88\nTime,Temp,RH\n2027-01-04 01:00,90"
  expect imported(text, picked: 1, unit: :celsius)
    == Import { readings: log_of([(0, 4)]).readings, mismatched: 1, unreadable: 1 }
}

test "a number beyond the headings makes no column, and costs no row of units" {
  text = "Time,Temp,Note\nClock,°C\n2027-01-04 00:00,4,\n2027-01-04 01:00,4,5,6"
  expect log_file.choices(Sheet(text)).map(it => it.heading.text) == ["Temp °C", "Note"]
}

test "a line is counted as not matching even if no column is left to read" {
  sheet = Sheet("Time,Temp\n2027-01-04 00:00,,88\n2027-01-04 01:00,ERR")
  expect log_file.choices(sheet).is_empty()
  expect log_file.nothing_from(sheet) == Import { mismatched: 1, unreadable: 1 }
}

test "a title with \"time\" in it isn't a set of headings to match" {
  expect imported("Time series\n2027-01-04 00:00,4", picked: 1, unit: :celsius)
    == Import { readings: log_of([(0, 4)]).readings }
}
