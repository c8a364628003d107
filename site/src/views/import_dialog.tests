import test_tabs { BrowserTab, css }
import ../rules/conditions { Condition, Rules }
import ../rules/job { Job }
import ../rules/tower { Floor }
import ../site { at, job_with }
import ../steps { open_job }

with test_tabs

// Level 1 was poured on February 28 at 07:00, and its molds need 1,000 °C·h.
fn one_floor() -> Job {
  rules = Rules { molds: [Condition { clauses: [:warmth(1000)] }] }
  var job = job_with(rules, [Floor { type_index: 0, poured: at(-1, 7) }])
  job.tower.max_hours_apart = 12
  job
}

fn open_import(job: Job = one_floor()) -> BrowserTab {
  tab = open_job(job)
  tab.click("Temperatures")
  tab.click("Import readings")
  tab
}

// Three lines that are 12 hours apart, starting at the pour.
fn log_text(headings: Str, cells: [Str]) -> Text {
  times = ["2027-02-28 07:00", "2027-02-28 19:00", "2027-03-01 07:00"]
  "{headings}\n{List.filled_by(3, i => "{times[i]},{cells[i]}").join("\n")}".trim()
}

const humid = ["88,4.0", "91,3.0", "90,5.0"]
const core_and_air = ["44,4.0", "45,3.0", "46,5.0"]

const picker = "Which column is the temperature?"
const pick_a_column = "Pick the column that has the temperature."

fn offered(tab: BrowserTab) -> List<Text> { tab.texts(css("dialog option"))[1..] }

fn refusal(tab: BrowserTab) -> List<Text> {
  tab.click("Add readings")
  tab.texts(css(".problem"))
}

// What the tower says of Level 1's molds once the readings have been added.
fn add_readings(tab: BrowserTab) -> List<Text> {
  tab.click("Add readings")
  tab.click("Tower")
  tab.texts(css("[data-stage=molds] :is(.badge, .check small)"))
}

test "humidity that comes before the temperature isn't logged as warmth" {
  tab = open_import()
  tab.type("Readings", log_text("Time,RH (%),Temp (°C)", humid))
  expect tab.texts(css("dialog option")) == ["RH (%)", "Temp (°C)"] and tab.value(picker) == "2"
  expect tab.texts(css(".preview li")) == [
    "Reading the temperature from Temp (°C).",
    "3 readings, from Sun Feb 28, 7:00 AM to Mon Mar 1, 7:00 AM.",
    "The coldest is 3.0 °C, and the warmest 5.0 °C.",
  ]
  expect add_readings(tab) == ["Held", "72 °C·h logged"]
}

test "of two temperatures, only the one that's picked is logged" {
  (column, molds, earned) = each(("Air (°C)", "Held", 72), ("Core (°C)", "Free", 1068))
  var job = one_floor()

  // A condition that's met doesn't show its warmth, so the props ask for more.
  job.tower.types[0].rules.props = [Condition { clauses: [:warmth(2000)] }]
  tab = open_import(job)
  tab.type("Readings", log_text("Time,Core (°C),Air (°C)", core_and_air))
  expect offered(tab) == ["Core (°C)", "Air (°C)"]
  expect refusal(tab) == [pick_a_column]
  tab.type(picker, column)
  expect tab.is_visible("Reading the temperature from {column}.")
  expect add_readings(tab)[0] == molds
  expect tab.texts(css("[data-stage=props] small")) == ["{earned.with_commas()} °C·h logged"]
}

test "lines with no headings need both a column and a unit" {
  tab = open_import()
  tab.type("Readings", log_text("", humid))
  expect offered(tab) == ["Column 2, starting with 88", "Column 3, starting with 4.0"]
  expect refusal(tab) == [pick_a_column]
  if each(true, false) {
    tab.click("°C")
    expect refusal(tab) == [pick_a_column]
    tab.type(picker, "Column 3, starting with 4.0")
  } else {
    tab.type(picker, "Column 3, starting with 4.0")
    expect refusal(tab) == ["Say whether these are in °C or °F."]
    tab.click("°C")
  }

  expect tab.is_visible("Reading the temperature from Column 3, starting with 4.0.")
  expect add_readings(tab) == ["Held", "72 °C·h logged"]
}

test "a line with no temperature is left out, and its other numbers aren't used" {
  tab = open_import()
  tab.type("Readings", log_text("Time,Sensor,Temp (°F)", ["42,41", "42,", "42,50"]))
  expect tab.texts(css(".preview li")) == [
    "Reading the temperature from Temp (°F).",
    "2 readings, from Sun Feb 28, 7:00 AM to Mon Mar 1, 7:00 AM.",
    "The coldest is 5.0 °C, and the warmest 10.0 °C.",
    "Left out: 1 line that couldn't be read.",
  ]
  expect add_readings(tab) == ["Held", "0 °C·h logged"]
}

test "the unit is the one in the picked column's heading, whatever was chosen before" {
  tab = open_import()
  tab.type("Readings", log_text("Time,Core (°F),Air (°C)", ["41,4.0", "50,3.0", "41,5.0"]))
  tab.click("°C")
  tab.type(picker, "Core (°F)")
  expect tab.is_visible("The coldest is 5.0 °C, and the warmest 10.0 °C.")
  expect tab.is_disabled("°C")
  tab.type(picker, "Air (°C)")
  expect tab.is_visible("The coldest is 3.0 °C, and the warmest 5.0 °C.")
}

test "new text needs a new pick, whether it's typed, opened or gone back to" {
  tab = open_import()
  tab.type("Readings", log_text("Time,Core (°C),Air (°C)", core_and_air))
  tab.type(picker, "Air (°C)")
  tab.type("Readings", log_text("Time,Air (°C),Core (°C)", core_and_air))
  expect refusal(tab) == [pick_a_column]

  tab.type(picker, "Air (°C)")
  tab.add_file("slab.csv", "text/csv", log_text("Time,Top °C,Base °C", core_and_air).bytes)
  tab.type(css("input[type=file]"), "slab.csv")
  expect refusal(tab) == [pick_a_column]

  tab.type(picker, "Base °C")
  tab.click("Paste instead")
  expect refusal(tab) == [pick_a_column]
}

test "columns that share a heading can be told apart" {
  tab = open_import()
  tab.type("Readings", log_text("Time,°C,°C", core_and_air))
  expect offered(tab) == ["°C: Column 2, starting with 44", "°C: Column 3, starting with 4.0"]
}

test "text with no numbers has nothing to pick or to add" {
  tab = open_import()
  tab.type("Readings", log_text("Time,Temp (°C)", ["ERR", "", "ERR"]))
  expect tab.texts(css(".preview li"))
    == ["No readings were found.", "Left out: 3 lines that couldn't be read."]
  expect refusal(tab) == ["There are no readings to add."]
}

test "Fahrenheit beside a total in °C·h isn't logged as Celsius" {
  tab = open_import()
  tab.type("Readings", log_text("Time,Temp,Maturity (°C·h)", ["50,0", "50,120", "50,240"]))
  tab.type(picker, "Temp")
  expect refusal(tab) == ["Say whether these are in °C or °F."]
  tab.click("°F")
  expect add_readings(tab) == ["Held", "240 °C·h logged"]
}

test "humidity from a second export isn't logged, however that one is headed" {
  second = each(
    "Time,Humidity\n2027-02-28 19:00,91\n2027-03-01 07:00,90",
    "Date,Time,RH,Temp (°C)\n2027-02-28,19:00,91,3\n2027-03-01,07:00,90,5",
  )

  first = "Time,Temp (°C)\n2027-02-28 05:00,4\n2027-02-28 06:00,4\n2027-02-28 07:00,4"
  tab = open_import()
  tab.type("Readings", "{first}\n{second}")
  expect add_readings(tab) == ["Held", "0 °C·h logged"]
}

test "the preview says why a second export is left out" {
  tab = open_import()
  tab.type("Readings", "{log_text("Time,RH,Temp (°C)", humid)}\n{log_text("Time,A,B", humid)}")
  expect tab.texts(css(".preview .danger")) == [
    "Left out: 3 lines below other headings or notes. Import that part by itself.",
    "Left out: 1 line that couldn't be read.",
  ]
}

test "a total in °C·h isn't taken for the temperature in a file that isn't UTF-8" {
  lines = log_text("", ["4,0", "3,36", "5,72"])
  file = concat(["Time,Temp,Maturity (", [u8(0xB0)], "C", [u8(0xB7)], "h)\n{lines}"])
  tab = open_import()
  tab.add_file("slab.csv", "text/csv", file)
  tab.type(css("dialog input[type=file]"), "slab.csv")
  expect tab.texts(css("dialog option")) == ["Pick a column", "Temp", "Maturity (°C·h)"]
}

test "Fahrenheit isn't logged as Celsius because of a (C) that's no unit" {
  tab = open_import()
  if each(true, false) {
    tab.type("Readings", log_text("(c) 2027 Acme Loggers\nTime,Temp F", ["50", "50", "50"]))
  } else {
    tab.type("Readings", log_text("Time,Temp (B),Temp (C)", ["41,50", "41,50", "41,50"]))
    expect refusal(tab) == [pick_a_column]
    tab.type(picker, "Temp (C)")
  }

  expect refusal(tab) == ["Say whether these are in °C or °F."]
  tab.click("°F")
  expect add_readings(tab) == ["Held", "240 °C·h logged"]
}

test "a second export whose title says °F isn't logged as Celsius" {
  tab = open_import()
  long = "Units: °C\nTime,Temp\n{"2027-02-27 07:00,4\n".repeat(300)}"
  text = log_text("{long}Units: °F\nTime,Temp", ["50", "50", "50"])
  tab.add_file("both.csv", "text/csv", text.bytes)
  tab.type(css("dialog input[type=file]"), "both.csv")
  expect refusal(tab) == [choose_a_unit]
  tab.click("°C")
  expect add_readings(tab) == ["Held", "0 °C·h logged"]
}

// The same floor, whose molds need just 90 °C·h, from readings that are 2 hours apart at most.
fn nearly_free() -> Job {
  rules = Rules {
    molds: [Condition { clauses: [:warmth(90)] }],
    props: [Condition { clauses: [:age(240)] }],
  }

  job_with(rules, [Floor { type_index: 0, poured: at(-1, 7) }])
}

// Each line starts with a time on February 28.
fn on_the_day(headings: Str, lines: [Str]) -> Text {
  "{headings}\n{lines.map(line => "2027-02-28 {line}").join("\n")}"
}

fn paste(text: Str) -> BrowserTab {
  tab = open_import(nearly_free())
  tab.type("Readings", text)
  tab
}

fn preview(tab: BrowserTab) -> List<Text> { tab.texts(css(".preview li")) }

test "humidity that has slipped into the temperature's place isn't logged as warmth" {
  lines = ["07:00,4.0,88", "08:00,90", "09:00,91", "10:00,5.0,"]
  tab = paste(on_the_day("Time,Temp (°C),RH (%)", lines))
  expect preview(tab) == [
    "Reading the temperature from Temp (°C).",
    "2 readings, from Sun Feb 28, 7:00 AM to Sun Feb 28, 10:00 AM.",
    "The coldest is 4.0 °C, and the warmest 5.0 °C.",
    "Left out: 2 lines that don't match the headings.",
  ]
  expect add_readings(tab) == ["Held", "0 °C·h logged"]
}

test "decimal commas are read between semicolons, and not between commas" {
  tab = paste(on_the_day("Time,RH (%),Temp (°C)", ["07:00,88,9,4,5", "08:00,88,8,5,5"]))
  expect preview(tab) == [
    "Reading the temperature from Temp (°C).",
    "No readings were found.",
    "Left out: 2 lines that don't match the headings.",
  ]
  expect refusal(tab) == ["There are no readings to add."]

  tab.type("Readings", on_the_day("Time;RH (%);Temp (°C)", ["07:00;88,9;4,5", "08:00;88,8;5,5"]))
  expect preview(tab)[1..] == [
    "2 readings, from Sun Feb 28, 7:00 AM to Sun Feb 28, 8:00 AM.",
    "The coldest is 4.5 °C, and the warmest 5.5 °C.",
  ]
}

test "a line may stop short of a column of notes" {
  tab = paste(on_the_day("Time,Temp (°C),Note", ["07:00,4.0", "08:00,4.5,door open"]))
  expect tab.is_visible("2 readings, from Sun Feb 28, 7:00 AM to Sun Feb 28, 8:00 AM.")
  expect tab.count(css(".preview .danger")) == 0
}

const fifties = ["07:00,50", "08:00,50", "09:00,50"]
const choose_a_unit = "Say whether these are in °C or °F."

fn units_pressed(tab: BrowserTab) -> List<Text> { tab.texts(css("dialog [aria-pressed=true]")) }

test "a note doesn't lend its unit to the readings" {
  tab = paste(
    on_the_day(
      each("Alarm 5 °C\nTime,Temp (deg F)", "Time,Temp (deg F)\nNote,alarm at 5 °C"),
      fifties,
    )
  )

  expect units_pressed(tab).is_empty()
  expect refusal(tab) == [choose_a_unit]
  tab.click("°F")
  expect preview(tab) == [
    "Reading the temperature from Temp (deg F).",
    "3 readings, from Sun Feb 28, 7:00 AM to Sun Feb 28, 9:00 AM.",
    "The coldest is 10.0 °C, and the warmest 10.0 °C.",
  ]
  expect add_readings(tab) == ["Held", "20 °C·h logged"]
}

test "a note under the headings lends no unit, however its figure is written" {
  note = each("Accuracy,±0.5 °C", "Alarm,<5 °C", "Alarm,Low (5 °C)", "Range,-40..85 °C")
  tab = paste(on_the_day("Time,Temp (deg F)\n{note}", fifties))
  expect units_pressed(tab).is_empty()
  expect refusal(tab) == [choose_a_unit]
  tab.click("°F")
  expect preview(tab) == [
    "Reading the temperature from Temp (deg F).",
    "3 readings, from Sun Feb 28, 7:00 AM to Sun Feb 28, 9:00 AM.",
    "The coldest is 10.0 °C, and the warmest 10.0 °C.",
  ]
  expect add_readings(tab) == ["Held", "20 °C·h logged"]
}

test "a plain row of units gives the unit without asking" {
  tab = paste(on_the_day("Time,Temp\n,°F", fifties))
  expect tab.is_visible("The coldest is 10.0 °C, and the warmest 10.0 °C.")
  expect add_readings(tab) == ["Held", "20 °C·h logged"]
}

test "new text needs a new choice of unit, whether it's typed, opened or gone back to" {
  tab = paste(on_the_day("Alarm 5 °C\nTime,Temp (deg F)", fifties))
  tab.click("°F")
  tab.type("Readings", on_the_day("Time,RH", fifties))
  expect refusal(tab) == [choose_a_unit]

  tab.click("°F")
  tab.add_file("slab.csv", "text/csv", on_the_day("Time,Temp", fifties).bytes)
  tab.type(css("dialog input[type=file]"), "slab.csv")
  expect refusal(tab) == [choose_a_unit]

  tab.click("°C")
  tab.click("Paste instead")
  expect refusal(tab) == [choose_a_unit]
}

fn paste_in_new_york(text: Str) -> BrowserTab {
  tab = open_job(nearly_free(), zone: "America/New_York")
  tab.click("Temperatures")
  tab.click("Import readings")
  tab.type("Readings", text)
  tab
}

// The site log's times and temperatures once the readings have been added, newest first.
fn add_to_log(tab: BrowserTab) -> List<Text> {
  tab.click("Add readings")
  tab.texts(css("tbody tr"))
}

test "times are in the zone that their heading names, unless they have an offset of their own" {
  text = on_the_day("Time (UTC),Temp (°C)", ["12:00,10", "13:00,10"])
  tab = paste_in_new_york("{text}\n2027-02-28T09:00-05:00,10")
  expect preview(tab).has("Times with no offset of their own are in UTC, as their heading says.")
  expect add_to_log(tab)
    == ["Sun Feb 28, 9:00 AM 10.0 °C", "Sun Feb 28, 8:00 AM 10.0 °C", "Sun Feb 28, 7:00 AM 10.0 °C"]
}

test "a heading's zone may have an offset, and with no zone the times are the device's" {
  (heading, zone, time) = each(
    (`"Date Time, GMT+01:00"`, "UTC+01:00", "7:00 AM"),
    ("Time UTC-3:30", "UTC-03:30", "11:30 AM"),
    ("Time", "", "1:00 PM"),
  )

  tab = paste_in_new_york(on_the_day("{heading},Temp (°C)", ["13:00,10"]))
  said = preview(tab).filter(line => line.contains("UTC"))
  expect said.size == Int(zone != "") and said.all(line => line.contains(" {zone},"))
  expect add_to_log(tab) == ["Sun Feb 28, {time} 10.0 °C"]
}

test "lines are left out below headings in another zone" {
  first = on_the_day("Time (UTC),Temp (°C)", ["12:00,10"])
  tab = paste_in_new_york("{first}\n{on_the_day("Time,Temp (°C)", ["08:00,20", "09:00,20"])}")
  expect tab.is_visible(
    "Left out: 2 lines below other headings or notes. Import that part by itself."
  )
  expect add_to_log(tab) == ["Sun Feb 28, 7:00 AM 10.0 °C"]
}

const air_and_core = ["07:00,6.0,48.0", "08:00,7.0,49.0", "09:00,8.0,50.0"]

test "the column with a unit is taken unasked, and another can be picked in its place" {
  var job = nearly_free()

  // A condition that's met doesn't show its warmth, so the props ask for more.
  job.tower.types[0].rules.props = [Condition { clauses: [:warmth(2000)] }]
  tab = open_import(job)
  tab.type("Readings", on_the_day("Time,Air,Core (°C)", air_and_core))
  expect tab.is_visible("Reading the temperature from Core (°C).")

  (picks_air, molds, earned) = each((false, "Free", 97), (true, "Held", 13))
  if picks_air {
    tab.type(picker, "Air")
    expect refusal(tab) == [choose_a_unit]
    tab.click("°C")
    expect tab.is_visible("Reading the temperature from Air.")
  }

  expect add_readings(tab)[0] == molds
  expect tab.texts(css("[data-stage=props] small")) == ["{earned} °C·h logged"]
}

test "the preview names the heading of the only column too" {
  tab = paste(on_the_day("Alarm 5 °C\nTime,Temp (deg F)", fifties))
  tab.click("°F")
  expect preview(tab)[0] == "Reading the temperature from Temp (deg F)."
  tab.type("Readings", on_the_day("Time,RH", fifties))
  tab.click("°C")
  expect preview(tab)[0] == "Reading the temperature from RH."
  expect not tab.is_visible(picker)
}

fn with_middle_line(line: Str) -> Text {
  on_the_day("Slab 8\" thick\nTime,Temp (°C),Note", ["07:00,4.0,", line, "09:00,5.0,"])
}

test "an inch mark is plain text" {
  tab = paste(with_middle_line(`08:00,4.5,probe at 4" depth`))
  expect preview(tab) == [
    "Reading the temperature from Temp (°C).",
    "3 readings, from Sun Feb 28, 7:00 AM to Sun Feb 28, 9:00 AM.",
    "The coldest is 4.0 °C, and the warmest 5.0 °C.",
  ]
}

test "a quotation that's never closed costs only its own line" {
  tab = paste(with_middle_line(`08:00,4.5,"moved probe`))
  expect preview(tab) == [
    "Reading the temperature from Temp (°C).",
    "2 readings, from Sun Feb 28, 7:00 AM to Sun Feb 28, 9:00 AM.",
    "The coldest is 4.0 °C, and the warmest 5.0 °C.",
    "Left out: 1 line that couldn't be read.",
  ]
}

test "lines with other dates are counted, with readings below them or without" {
  date = each("02/28/27", "28.02.2027")
  title = each("", "Started,02/28/27 06:55\n")
  text = "{title}Time,Temp (°C)\n{date} 07:00,10\n{date} 08:00,10\n{date} 09:00,10"
  tab = paste(text)
  expect preview(tab) == ["No readings were found.", "Left out: 3 lines that couldn't be read."]

  tab.type("Readings", on_the_day(text, ["10:00,10", "11:00,10"]))
  expect preview(tab) == [
    "Reading the temperature from Temp (°C).",
    "2 readings, from Sun Feb 28, 10:00 AM to Sun Feb 28, 11:00 AM.",
    "The coldest is 10.0 °C, and the warmest 10.0 °C.",
    "Left out: 3 lines that couldn't be read.",
  ]
}
