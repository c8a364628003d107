// Draws logs in which some lines' dates aren't written year first, and counts what comes of them.
import ./imports { imported }
import ./log_file { Import }

// A # stands for the hour, and a ~ for the separator.
table Stamp  | cell: Str {
  year_first | "2027-01-04 0#:00"
  american   | "01/04/27 0#:00"
  dotted     | "04.01.2027 #:00:30"
  dashed     | "04-01-2027-0#:00"
  finnish    | "4.1.2027 #.00"
  named      | "4 Jan 2027 #:00 AM"
  hour_only  | "1/4/27 #pm"
  french     | "04/01/2027 0#h00"
  offset     | "2027/01/04T0#:00+01:00"
  no_date    | "#:00"
  stray      | "\"01/04/27 0#:00"
}

table Title | line: Str {
  untitled  | ""
  started   | "Started~01/04/27 06:55"
  serial    | "Serial~12345"
  zone      | "Zone~UTC-05:00~4"
  address   | "Radio~00:1A:2B:33:44:55~2"
  interval  | "Logged every 2 hours at 4 points~4"
  place     | "Tower B, east core\nSlab 4, bay 2\nAcme, Inc."
}

table Style  | separator: Str | number: Str {
  commas     | ","            | "-1.5"
  semicolons | ";"            | "10,5"
  whole      | ";"            | "10"
  tabs       | "\t"           | "10 °C"
}

type Stamps = List<Stamp> where it.size <= 6

data Export { title: Title, has_headings: Bool, stamps: Stamps, style: Style }

fn Export.text(self) -> Text {
  var lines: List<Text> = [@title.line, if @has_headings { "Time~Temp (°C)" } else { "" }]
  for index, stamp in @stamps {
    lines.push("{stamp.cell.replace("#", "{index + 1}")}~{@style.number}")
  }

  lines.join("\n").replace("~", @style.separator)
}

test "each line of a log is read or counted, no date is guessed, and no title is counted" (
  file: Export,
) {
  found = imported(file.text(), unit: :celsius)
  expect found.readings.size == file.stamps.count(it => it == :year_first)
  expect found
    == Import { readings: found.readings, unreadable: file.stamps.size - found.readings.size }
}

test "a line is counted above the headings too, if its time and its number are in two cells" {
  (line, count) = each(
    ("01/04/27,06:00,10", 1),
    ("3,01/04/27 06:00,ERR", 1),
    ("01/04/27 06:00,ERR", 0),
    ("01/04/27,10", 0),
    ("Started,6 AM", 0),
  )

  expect imported("{line}\nTime,Temp (°C)\n2027-01-04 07:00,10", unit: :celsius).unreadable == count
}
