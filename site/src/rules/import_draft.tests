import ./imports { Asks, imported, tenths }

table Spelling | of_celsius: Str | of_fahrenheit: Str {
  sign         | "°C"            | "°F"
  brackets     | "(C)"           | "(F)"
  word         | "Celsius"       | "fahrenheit"
  one_sign     | "℃"             | "℉"
  ordinal      | "ºC"            | "ºF"
}

type Said = nowhere | in_title | in_heading | in_note | on_each_line

table Title | line: Str {
  plain     | "Logger 4"
  year      | "Acme (C) 2027"
  owner     | "(c) Acme"
  copyright | "Copyright (c) Acme"
  total     | "Maturity in °C·h"
}

// An export of a steady 10 °C. A long one has its title far from its last line.
data Export { unit: Unit, spelling: Spelling, said: Said, title: Title, is_long: Bool }

fn Export.text(self, day: Int) -> Text {
  name = if @unit == :celsius { @spelling.of_celsius } else { @spelling.of_fahrenheit }
  number = if @unit == :celsius { 10 } else { 50 }
  units = if @said == :in_title { "Units: {name}\n" } else { "" }
  heading = if @said == :in_heading { "Temp {name}" } else { "Temp" }
  note = if @said == :in_note { ",Alarm at {number} {name}\n" } else { "" }
  line = "2027-01-0{day} 07:00,{number},{if @said == :on_each_line { name } else { "" }}\n"
  "{@title.line}\n{units}Time,{heading},Unit\n{note}{line.repeat(if @is_long { 200 } else { 1 })}"
}

test "an export is read in its heading's unit, and otherwise asks for one" (file: Export) {
  if file.said == :in_heading {
    expect tenths(imported(file.text(1))) == [100]
    expect tenths(imported(file.text(1), unit: each(Unit.all))) == [100]
  } else {
    expect imported(file.text(1)) fails Asks {}
  }

  expect tenths(imported(file.text(1), unit: file.unit)) == [100]
}

test "no part of joined exports is read in another unit than the one that it names" (
  first: Export,
  second: Export,
  is_chosen: Bool,
) {
  if first.said == :nowhere or second.said == :nowhere { return }
  unit: Unit? = if is_chosen { first.unit } else { none }
  found = tenths(imported("{first.text(1)}{second.text(2)}", unit: unit)) catch Asks(_) { return }
  expect found == [100, 100] or found == [100]
  if first == second { expect found == [100, 100] }
}

test "columns that are lettered up to (C) or (F) need a pick and a unit, like any others" {
  letters = ["A", "B", "C", "D", "E", "F"][..each(3, 6)]
  text = "Time,{letters.map(it => "Temp ({it})").join(",")}\n2027-01-01 07:00{",50".repeat(letters.size)}"
  picked: Size = each(0..letters.size) + 1
  expect imported(text, unit: :celsius) fails Asks {}
  expect imported(text, picked: picked) fails Asks {}
  expect tenths(imported(text, picked: picked, unit: :fahrenheit)) == [100]
  expect tenths(imported(text.replace(")", ") °F"), picked: picked)) == [100]
}
