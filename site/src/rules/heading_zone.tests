// Draws logs of one moment, written in the zones that their headings name.
import ./fixtures { log_of }
import ./imports { imported }
import ./log_file { Import }
import ./sheet { Sheet }

// The device is 7 minutes ahead of UTC, as no zone is.
const device_ahead = 7

type Quarters = Int where -48 <= it <= 56
type Writing = padded | compact | short | spaced | typeset
type Named = nothing | alone | offset(Quarters, Writing)

// The zone goes in place of the #.
table Top  | headings: Str                                        | between: Str {
  brackets | "Time (#),Temp °C"                                   | " "
  quoted   | `"Date Time, #",Temp °C`                             | "T"
  joined   | "Timestamp#,Temp °C"                                 | " "
  foreign  | "Zeit_#,Temp °C"                                     | " "
  on_clock | "Date,Time #,Temp °C"                                | ","
  on_date  | "Date [#],Time,Temp °C"                              | ","
  two_rows | "Time,Temp\n#,°C"                                    | " "
  titled   | "Sent at 09:00 UTC+3\nTime #,Temp °C (GMT-2 logger)" | " "
}

table Word | spelling: Str {
  utc      | "UTC"
  gmt      | "GMT"
  lower    | "utc"
}

data Export { top: Top, word: Word, named: Named }

fn Export.ahead(self) -> Int {
  match @named {
    :nothing => device_ahead
    :alone => 0
    :offset(quarters, _) => quarters * 15
  }
}

fn Export.zone(self) -> Text {
  :offset(_, writing) = @named else return if @named == :alone { @word.spelling } else { "" }
  sign = if @ahead() >= 0 { "+" } else if writing == :typeset { "−" } else { "-" }
  (hours, minutes) = (@ahead().abs() / 60, (@ahead().abs() % 60).zero_pad(2))
  short: Text = if minutes == "00" { "{hours}" } else { "{hours}:{minutes}" }
  match writing {
    :padded | :typeset => "{@word.spelling}{sign}{hours.zero_pad(2)}:{minutes}"
    :compact => "{@word.spelling}{sign}{hours.zero_pad(2)}{minutes}"
    :short => "{@word.spelling}{sign}{short}"
    :spaced => "{@word.spelling} {sign} {short}"
  }
}

// The first line is for noon in UTC, on a day before the tests' Monday. The second, for an hour
// later, has an offset of its own.
fn Export.text(self, day: Int) -> Text {
  clock = 12 * 60 + @ahead()
  time = "{(clock % 1440 / 60).zero_pad(2)}:{(clock % 60).zero_pad(2)}"
  lines = [
    @top.headings.replace("#", @zone()),
    "2027-01-0{day + clock / 1440}{@top.between}{time},4",
    "2027-01-0{day}{@top.between}08:00-05:00,5",
  ]

  lines.join("\n")
}

fn readings_on(day: Int) -> List<(Int, Int)> {
  [((day - 4) * 24 + 12, 4), ((day - 4) * 24 + 13, 5)]
}

test "a moment is logged as itself, whichever zone its heading has it in" (file: Export) {
  expect imported(file.text(1), ahead: device_ahead)
    == Import { readings: log_of(readings_on(1)).readings }
}

test "a second export is read just if it's in the same zone" (
  first: Export,
  word: Word,
  named: Named,
) {
  second = Export { ..first, word, named: each(named, first.named) }
  found = imported("{first.text(1)}\n{second.text(2)}", ahead: device_ahead)
  is_same = first.ahead() == second.ahead()
  expect found.readings
    == log_of(readings_on(1) + if is_same { readings_on(2) } else { [] }).readings
  expect found.below_other_headings == if is_same { 0 } else { 2 }
}

test zone_in {
  "Time (Dutch)"          => :device
  "Mgmt date"             => :device
  "Time (EST)"            => :device
  "UTCTime"               => :ahead(0)
  "Time (UTC) - 5 min"    => :ahead(0)
  "Time UTC - logger"     => :ahead(0)
  "Time UTC/GMT +1, 24 h" => :ahead(60)
  "GMT (+530)"            => :ahead(330)
  "UTC+5.5"               => :unclear
  "UTC+5:60"              => :unclear
  "UTC+15"                => :unclear
  "UTC+1 or UTC+2"        => :unclear
  "Etc/GMT+5"             => :unclear
}

test "a time isn't guessed at if its heading's offset can't be read" {
  text = "Time (UTC+5.5),Temp °C\n2027-01-01 17:30,4\n2027-01-01 13:00Z,5"
  expect imported(text, ahead: device_ahead)
    == Import { readings: log_of(readings_on(1)[1..]).readings, unreadable: 1 }
}

test "a zone that has slipped onto numbers still counts, but the headings after it don't" {
  headings = each("Date,Time (UTC+1)", "Date Time, GMT+01:00")
  text = "{headings},Temp °C,RH\n2027-01-01 13:00,4,88\n2027-01-01 14:00,5,88"
  expect log_file.singled_out(Sheet(text).columns) is none
  expect imported(text, picked: 1, unit: :celsius, ahead: device_ahead).readings
    == log_of(readings_on(1)).readings
}

test "no heading makes it panic" (before: Text, after: Text) {
  expect zone_in("{before} UTC+{after}") != :device
}

test "another column's zone isn't the time's" {
  text = "Time,{each("UTC", "Time (GMT)", "UTC offset")},Temp °C\n2027-01-01 12:07,7,4"
  expect imported(text, ahead: device_ahead)
    == Import { readings: log_of(readings_on(1)[..1]).readings }
}
