import ./fixtures { hour, log_of }

// The site's clocks are two hours ahead of UTC, where it's noon on Monday 4 January.
fn read_on_site(text: Str, unit: Unit = :celsius) -> Import {
  read(text, unit, hour(12), minute => minute - 120)
}

test "the layouts that loggers and spreadsheets write are all read" {
  text = each(
    "2027-01-04 07:00, 11\n2027-01-04 08:00, -2\n",
    "Logger 4\n#,Time,Temp (°C),Battery\r\n1,2027-01-04T07:00:20,11.0,3\r\n2,2027-01-04T08:00:20,-2.0,3\r\n",
    "Date;Time;Temp\n2027-01-04;8:00;-2,0\n\n2027-01-04;7:00;11,0",
    "2027-01-04T05:00:00Z\t11 °C\n2027-01-04T01:00:00-05:00\t-2 °C",
  )

  expect read_on_site(text) == Import { readings: log_of([(5, 11), (6, -2)]).readings }
}

test "temperatures are converted, and rounded down" {
  text = "2027-01-04 07:00,50\n2027-01-04 08:00,33\n2027-01-04 09:00,8.29"
  expect read_on_site(text).readings.map(it => it.celsius) == [50, 33, 8.2]
  expect read_on_site(text, unit: :fahrenheit).readings.map(it => it.celsius) == [10, 0.5, -13.2]
}

test "the unit is taken from the text only if that's clear" {
  expect stated_unit("Time,Temp (°F)") == :fahrenheit and stated_unit("time,Celsius") == :celsius
  expect stated_unit("Time,Temp") is none and stated_unit("Time,°F,°C") is none
}

test "rows from the future and rows that make no sense are counted and left out" {
  rows = [
    "2027-01-04 14:00,9",
    "2027-01-04 14:01,9",
    "2027-01-04 08:00,ERR",
    "2027-01-04 09:00,",
    "2027-01-04 10:00,850",
    "2027-01-04 11:00,NaN",
    "2027-01-04 12:00,50 °F",
    "2027-01-04,12,9",
    "1970-01-01 00:00,9",
    "end of file",
  ]

  expect read_on_site(rows.join("\n"))
    == Import { readings: log_of([(12, 9)]).readings, unreadable: 8, in_future: 1 }
}

test "the colder of two readings in a minute is kept" {
  text = "2027-01-04 07:00:00,9\n2027-01-04 07:00:20,8\n2027-01-04 07:00:40,10"
  expect read_on_site(text).readings == log_of([(5, 8)]).readings
}

test "no text makes it panic" (before: Text, after: Text) {
  expect read_on_site("{before}2027-01-04 07:00{after}").readings.all(it => it.at <= hour(12))
}
