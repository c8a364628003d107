import test_tabs { BrowserTab, css }
import ../rules/conditions { Rules }
import ../rules/fixtures { each_of }
import ../rules/job { Job }
import ../rules/tower { Floor }
import ../site { at, job_with }
import ../steps { open_job, panel, paste_readings }

with test_tabs

// Level 1 was poured on February 28 at 07:00, and its molds need 90 °C·h. A condition that's met
// doesn't show its warmth, so its props ask for more.
fn one_floor() -> Job {
  rules = Rules { molds: each_of([:warmth(90)]), props: each_of([:warmth(2000)]) }
  job_with(rules, [Floor { type_index: 0, poured: at(-1, 7) }])
}

// Opens a tower, and leaves its import form open with this text in it.
fn open_import(text: Str, job: Job = one_floor(), zone: Str = "UTC") -> BrowserTab {
  tab = open_job(job, zone: zone)
  paste_readings(tab, text)
  tab
}

fn choose_file(tab: BrowserTab, contents: [u8]) {
  tab.add_file("slab.csv", "text/csv", contents)
  tab.type(css("dialog input[type=file]"), "slab.csv")
}

// Each line starts with a time on February 28.
fn log_text(headings: Str, lines: [Str]) -> Text {
  "{headings}\n{lines.map(line => "2027-02-28 {line}").join("\n")}".trim()
}

// In each of these, the wrong column or unit would free the molds.
const humid = ["07:00,88,4.0", "08:00,91,3.0", "09:00,90,5.0"]
const air_and_core = ["07:00,6.0,48.0", "08:00,7.0,49.0", "09:00,8.0,50.0"]
const fifties = ["07:00,50", "08:00,50", "09:00,50"]

const picker = "Which column is the temperature?"
const pick_a_column = "Pick the column that has the temperature."
const choose_a_unit = "Say whether these are in °C or °F."
const new_york = "America/New_York"

fn offered(tab: BrowserTab) -> List<Text> { tab.texts(css("dialog option"))[1..] }

fn units_pressed(tab: BrowserTab) -> List<Text> { tab.texts(css("dialog [aria-pressed=true]")) }

fn preview(tab: BrowserTab) -> List<Text> { tab.texts(css(".preview li")) }

fn refusal(tab: BrowserTab) -> List<Text> {
  tab.click("Add readings")
  tab.texts(css(".problem"))
}

// Adds the readings, and gives the status of Level 1's molds and the warmth that it has.
fn molds_once_added(tab: BrowserTab) -> List<Text> {
  tab.click("Add readings")
  panel(tab, 1, ":is([data-stage=molds] .badge, [data-stage=props] small)")
}

// Adds the readings, and gives the site log's times and temperatures, newest first.
fn log_once_added(tab: BrowserTab) -> List<Text> {
  tab.click("Add readings")
  tab.texts(css("tbody tr"))
}

test "humidity that comes before the temperature isn't logged as warmth" {
  var job = one_floor()
  job.tower.max_hours_apart = 12
  first_day = log_text("Time,RH (%),Temp (°C)", ["07:00,88,4.0", "19:00,91,3.0"])
  tab = open_import("{first_day}\n2027-03-01 07:00,90,5.0", job: job)
  expect tab.texts(css("dialog option")) == ["RH (%)", "Temp (°C)"] and tab.value(picker) == "2"
  expect preview(tab) == [
    "Reading the temperature from Temp (°C).",
    "3 readings, from Sun Feb 28, 7:00 AM to Mon Mar 1, 7:00 AM.",
    "The coldest is 3.0 °C, and the warmest 5.0 °C.",
  ]
  expect molds_once_added(tab) == ["Held", "72 °C·h logged"]
}

test "of two temperatures, only the one that's picked is logged" {
  (column, molds, earned) = each(("Air (°C)", "Held", 13), ("Core (°C)", "Free", 97))
  tab = open_import(log_text("Time,Air (°C),Core (°C)", air_and_core))
  expect offered(tab) == ["Air (°C)", "Core (°C)"]
  expect refusal(tab) == [pick_a_column]
  tab.type(picker, column)
  expect tab.is_visible("Reading the temperature from {column}.")
  expect molds_once_added(tab) == [molds, "{earned} °C·h logged"]
}

test "lines with no headings need both a column and a unit" {
  tab = open_import(log_text("", humid))
  expect offered(tab) == ["Column 2, starting with 88", "Column 3, starting with 4.0"]
  expect refusal(tab) == [pick_a_column]
  if each(true, false) {
    tab.click("°C")
    expect refusal(tab) == [pick_a_column]
    tab.type(picker, "Column 3, starting with 4.0")
  } else {
    tab.type(picker, "Column 3, starting with 4.0")
    expect refusal(tab) == [choose_a_unit]
    tab.click("°C")
  }

  expect tab.is_visible("Reading the temperature from Column 3, starting with 4.0.")
  expect molds_once_added(tab) == ["Held", "6 °C·h logged"]
}

test "a line with no temperature is left out, and its other numbers aren't used" {
  tab = open_import(log_text("Time,Sensor,Temp (°F)", ["07:00,42,41", "09:00,42,", "11:00,42,50"]))
  expect preview(tab) == [
    "Reading the temperature from Temp (°F).",
    "2 readings, from Sun Feb 28, 7:00 AM to Sun Feb 28, 11:00 AM.",
    "The coldest is 5.0 °C, and the warmest 10.0 °C.",
    "Left out: 1 line that couldn't be read.",
  ]
  expect molds_once_added(tab) == ["Held", "0 °C·h logged"]
}

test "the unit is the one in the picked column's heading, whatever was chosen before" {
  lines = ["07:00,41,4.0", "08:00,50,3.0", "09:00,41,5.0"]
  tab = open_import(log_text("Time,Core (°F),Air (°C)", lines))
  tab.click("°C")
  tab.type(picker, "Core (°F)")
  expect tab.is_visible("The coldest is 5.0 °C, and the warmest 10.0 °C.")
  expect tab.is_disabled("°C")
  tab.type(picker, "Air (°C)")
  expect tab.is_visible("The coldest is 3.0 °C, and the warmest 5.0 °C.")
}

test "new text needs a new pick, whether it's typed, opened or gone back to" {
  tab = open_import(log_text("Time,Core (°C),Air (°C)", air_and_core))
  tab.type(picker, "Air (°C)")
  tab.type("Readings", log_text("Time,Air (°C),Core (°C)", air_and_core))
  expect refusal(tab) == [pick_a_column]

  tab.type(picker, "Air (°C)")
  choose_file(tab, log_text("Time,Top °C,Base °C", air_and_core).bytes)
  expect refusal(tab) == [pick_a_column]

  tab.type(picker, "Base °C")
  tab.click("Paste instead")
  expect refusal(tab) == [pick_a_column]
}

test "columns that share a heading can be told apart" {
  tab = open_import(log_text("Time,°C,°C", air_and_core))
  expect offered(tab) == ["°C: Column 2, starting with 6.0", "°C: Column 3, starting with 48.0"]
}

test "text with no numbers has nothing to pick or to add" {
  tab = open_import(log_text("Time,Temp (°C)", ["07:00,ERR", "08:00,", "09:00,ERR"]))
  expect preview(tab) == ["No readings were found.", "Left out: 3 lines that couldn't be read."]
  expect refusal(tab) == ["There are no readings to add."]
}

test "Fahrenheit beside a total in °C·h isn't logged as Celsius" {
  lines = ["07:00,50,0", "08:00,50,10", "09:00,50,20"]
  tab = open_import(log_text("Time,Temp,Maturity (°C·h)", lines))
  tab.type(picker, "Temp")
  expect refusal(tab) == [choose_a_unit]
  tab.click("°F")
  expect molds_once_added(tab) == ["Held", "20 °C·h logged"]
}

test "humidity from a second export isn't logged, however that one is headed" {
  second = each(
    "Time,Humidity\n2027-02-28 08:00,91\n2027-02-28 09:00,90",
    "Date,Time,RH,Temp (°C)\n2027-02-28,08:00,91,3\n2027-02-28,09:00,90,5",
  )

  first = log_text("Time,Temp (°C)", ["05:00,4", "06:00,4", "07:00,4"])
  tab = open_import("{first}\n{second}")
  expect molds_once_added(tab) == ["Held", "0 °C·h logged"]
}

test "the preview says why a second export is left out" {
  tab = open_import("{log_text("Time,RH,Temp (°C)", humid)}\n{log_text("Time,A,B", humid)}")
  expect tab.texts(css(".preview .danger")) == [
    "Left out: 3 lines below other headings or notes. Import that part by itself.",
    "Left out: 1 line that couldn't be read.",
  ]
}

test "a total in °C·h isn't taken for the temperature in a file that isn't UTF-8" {
  lines = log_text("", ["07:00,4,0", "08:00,3,3", "09:00,5,6"])
  file = concat(["Time,Temp,Maturity (", [u8(0xB0)], "C", [u8(0xB7)], "h)\n{lines}"])
  tab = open_import("")
  choose_file(tab, file)
  expect tab.texts(css("dialog option")) == ["Pick a column", "Temp", "Maturity (°C·h)"]
}

test "Fahrenheit isn't logged as Celsius because of a (C) that's no unit" {
  tab = open_import("")
  if each(true, false) {
    tab.type("Readings", log_text("(c) 2027 Acme Loggers\nTime,Temp F", fifties))
  } else {
    lines = ["07:00,41,50", "08:00,41,50", "09:00,41,50"]
    tab.type("Readings", log_text("Time,Temp (B),Temp (C)", lines))
    expect refusal(tab) == [pick_a_column]
    tab.type(picker, "Temp (C)")
  }

  expect refusal(tab) == [choose_a_unit]
  tab.click("°F")
  expect molds_once_added(tab) == ["Held", "20 °C·h logged"]
}

test "a second export whose title says °F isn't logged as Celsius" {
  tab = open_import("")
  long = "Units: °C\nTime,Temp\n{"2027-02-27 07:00,4\n".repeat(300)}"
  text = log_text("{long}Units: °F\nTime,Temp", fifties)
  choose_file(tab, text.bytes)
  expect refusal(tab) == [choose_a_unit]
  tab.click("°C")
  expect molds_once_added(tab) == ["Held", "0 °C·h logged"]
}

test "humidity that has slipped into the temperature's place isn't logged as warmth" {
  lines = ["07:00,4.0,88", "08:00,90", "09:00,91", "10:00,5.0,"]
  tab = open_import(log_text("Time,Temp (°C),RH (%)", lines))
  expect preview(tab) == [
    "Reading the temperature from Temp (°C).",
    "2 readings, from Sun Feb 28, 7:00 AM to Sun Feb 28, 10:00 AM.",
    "The coldest is 4.0 °C, and the warmest 5.0 °C.",
    "Left out: 2 lines that don't match the headings.",
  ]
  expect molds_once_added(tab) == ["Held", "0 °C·h logged"]
}

test "decimal commas are read between semicolons, and not between commas" {
  tab = open_import(log_text("Time,RH (%),Temp (°C)", ["07:00,88,9,4,5", "08:00,88,8,5,5"]))
  expect preview(tab) == [
    "Reading the temperature from Temp (°C).",
    "No readings were found.",
    "Left out: 2 lines that don't match the headings.",
  ]
  expect refusal(tab) == ["There are no readings to add."]

  tab.type("Readings", log_text("Time;RH (%);Temp (°C)", ["07:00;88,9;4,5", "08:00;88,8;5,5"]))
  expect preview(tab)[1..] == [
    "2 readings, from Sun Feb 28, 7:00 AM to Sun Feb 28, 8:00 AM.",
    "The coldest is 4.5 °C, and the warmest 5.5 °C.",
  ]
}

test "a line may stop short of a column of notes" {
  tab = open_import(log_text("Time,Temp (°C),Note", ["07:00,4.0", "08:00,4.5,door open"]))
  expect tab.is_visible("2 readings, from Sun Feb 28, 7:00 AM to Sun Feb 28, 8:00 AM.")
  expect tab.count(css(".preview .danger")) == 0
}

test "a note doesn't lend its unit to the readings" {
  tab = open_import(
    log_text(
      each("Alarm 5 °C\nTime,Temp (deg F)", "Time,Temp (deg F)\nNote,alarm at 5 °C"),
      fifties,
    )
  )

  expect units_pressed(tab).is_empty()
  expect refusal(tab) == [choose_a_unit]
  tab.click("°F")
  expect preview(tab) == [
    "Reading the temperature from Temp (deg F).",
    "3 readings, from Sun Feb 28, 7:00 AM to Sun Feb 28, 9:00 AM.",
    "The coldest is 10.0 °C, and the warmest 10.0 °C.",
  ]
  expect molds_once_added(tab) == ["Held", "20 °C·h logged"]
}

test "a note under the headings lends no unit, however its figure is written" {
  note = each("Accuracy,±0.5 °C", "Alarm,<5 °C", "Alarm,Low (5 °C)", "Range,-40..85 °C")
  tab = open_import(log_text("Time,Temp (deg F)\n{note}", fifties))
  expect units_pressed(tab).is_empty()
  expect refusal(tab) == [choose_a_unit]
  tab.click("°F")
  expect preview(tab) == [
    "Reading the temperature from Temp (deg F).",
    "3 readings, from Sun Feb 28, 7:00 AM to Sun Feb 28, 9:00 AM.",
    "The coldest is 10.0 °C, and the warmest 10.0 °C.",
  ]
  expect molds_once_added(tab) == ["Held", "20 °C·h logged"]
}

test "a plain row of units gives the unit without asking" {
  tab = open_import(log_text("Time,Temp\n,°F", fifties))
  expect tab.is_visible("The coldest is 10.0 °C, and the warmest 10.0 °C.")
  expect molds_once_added(tab) == ["Held", "20 °C·h logged"]
}

test "new text needs a new choice of unit, whether it's typed, opened or gone back to" {
  tab = open_import(log_text("Alarm 5 °C\nTime,Temp (deg F)", fifties))
  tab.click("°F")
  tab.type("Readings", log_text("Time,RH", fifties))
  expect refusal(tab) == [choose_a_unit]

  tab.click("°F")
  choose_file(tab, log_text("Time,Temp", fifties).bytes)
  expect refusal(tab) == [choose_a_unit]

  tab.click("°C")
  tab.click("Paste instead")
  expect refusal(tab) == [choose_a_unit]
}

test "times are in the zone that their heading names, unless they have an offset of their own" {
  text = log_text("Time (UTC),Temp (°C)", ["12:00,10", "13:00,10"])
  tab = open_import("{text}\n2027-02-28T09:00-05:00,10", zone: new_york)
  expect preview(tab).has("Times with no offset of their own are in UTC, as their heading says.")
  expect log_once_added(tab)
    == ["Sun Feb 28, 9:00 AM 10.0 °C", "Sun Feb 28, 8:00 AM 10.0 °C", "Sun Feb 28, 7:00 AM 10.0 °C"]
}

test "a heading's zone may have an offset, and with no zone the times are the device's" {
  (heading, zone, time) = each(
    (`"Date Time, GMT+01:00"`, "UTC+01:00", "7:00 AM"),
    ("Time UTC-3:30", "UTC-03:30", "11:30 AM"),
    ("Time", "", "1:00 PM"),
  )

  tab = open_import(log_text("{heading},Temp (°C)", ["13:00,10"]), zone: new_york)
  said = preview(tab).filter(line => line.contains("UTC"))
  expect said.size == Int(zone != "") and said.all(line => line.contains(" {zone},"))
  expect log_once_added(tab) == ["Sun Feb 28, {time} 10.0 °C"]
}

test "lines are left out below headings in another zone" {
  first = log_text("Time (UTC),Temp (°C)", ["12:00,10"])
  tab = open_import(
    "{first}\n{log_text("Time,Temp (°C)", ["08:00,20", "09:00,20"])}",
    zone: new_york,
  )
  expect tab.is_visible(
    "Left out: 2 lines below other headings or notes. Import that part by itself."
  )
  expect log_once_added(tab) == ["Sun Feb 28, 7:00 AM 10.0 °C"]
}

test "the column with a unit is taken unasked, and another can be picked in its place" {
  tab = open_import(log_text("Time,Air,Core (°C)", air_and_core))
  expect tab.is_visible("Reading the temperature from Core (°C).")

  (picks_air, molds, earned) = each((false, "Free", 97), (true, "Held", 13))
  if picks_air {
    tab.type(picker, "Air")
    expect refusal(tab) == [choose_a_unit]
    tab.click("°C")
    expect tab.is_visible("Reading the temperature from Air.")
  }

  expect molds_once_added(tab) == [molds, "{earned} °C·h logged"]
}

test "the preview names the heading of the only column too" {
  tab = open_import(log_text("Alarm 5 °C\nTime,Temp (deg F)", fifties))
  tab.click("°F")
  expect preview(tab)[0] == "Reading the temperature from Temp (deg F)."
  tab.type("Readings", log_text("Time,RH", fifties))
  tab.click("°C")
  expect preview(tab)[0] == "Reading the temperature from RH."
  expect not tab.is_visible(picker)
}

fn with_middle_line(line: Str) -> Text {
  log_text("Slab 8\" thick\nTime,Temp (°C),Note", ["07:00,4.0,", line, "09:00,5.0,"])
}

test "an inch mark is plain text" {
  tab = open_import(with_middle_line(`08:00,4.5,probe at 4" depth`))
  expect preview(tab) == [
    "Reading the temperature from Temp (°C).",
    "3 readings, from Sun Feb 28, 7:00 AM to Sun Feb 28, 9:00 AM.",
    "The coldest is 4.0 °C, and the warmest 5.0 °C.",
  ]
}

test "a quotation that's never closed costs only its own line" {
  tab = open_import(with_middle_line(`08:00,4.5,"moved probe`))
  expect preview(tab) == [
    "Reading the temperature from Temp (°C).",
    "2 readings, from Sun Feb 28, 7:00 AM to Sun Feb 28, 9:00 AM.",
    "The coldest is 4.0 °C, and the warmest 5.0 °C.",
    "Left out: 1 line that couldn't be read.",
  ]
}

test "lines with other dates are counted, with readings below them or without" {
  date = each("02/28/27", "28.02.2027")
  title = each("", "Started,02/28/27 06:55\n")
  text = "{title}Time,Temp (°C)\n{date} 07:00,10\n{date} 08:00,10\n{date} 09:00,10"
  tab = open_import(text)
  expect preview(tab) == ["No readings were found.", "Left out: 3 lines that couldn't be read."]

  tab.type("Readings", log_text(text, ["10:00,10", "11:00,10"]))
  expect preview(tab) == [
    "Reading the temperature from Temp (°C).",
    "2 readings, from Sun Feb 28, 10:00 AM to Sun Feb 28, 11:00 AM.",
    "The coldest is 10.0 °C, and the warmest 10.0 °C.",
    "Left out: 3 lines that couldn't be read.",
  ]
}

test "each line that's left out is counted under its own reason" {
  tab = open_import("""
    Time (UTC+1)|Temp (°F)|RH
    2027-02-28 08:00|50|80
    2027-02-28 09:00|51|80
    2027-02-28 10:00|80
    2027-02-28 11:00|ERR|80
    2027-03-02 08:00|50|80
    Time|Wind|RH
    2027-02-28 12:00|9|80
    """)
  expect preview(tab) == [
    "Reading the temperature from Temp (°F).",
    "Times with no offset of their own are in UTC+01:00, as their heading says.",
    "2 readings, from Sun Feb 28, 7:00 AM to Sun Feb 28, 8:00 AM.",
    "The coldest is 10.0 °C, and the warmest 10.5 °C.",
    "Left out: 1 line from the future. A forecast isn't a reading.",
    "Left out: 1 line below other headings or notes. Import that part by itself.",
    "Left out: 1 line that doesn't match the headings.",
    "Left out: 2 lines that couldn't be read.",
  ]
  expect molds_once_added(tab) == ["Held", "10 °C·h logged"]
}

test "a heading with a digit gives its unit, unless a row above would do as well" {
  (headings, is_asked) = each(
    ("Zeit,Fühler 1 (°C)", false),
    ("Logger,Acme\nZeit,Fühler 1 (°C)", true),
    ("Logger,Acme\nTime,Probe 1 (°C)", false),
  )

  tab = open_import(log_text(headings, ["07:00,10"]))
  if is_asked {
    expect refusal(tab) == [choose_a_unit]
    tab.click("°C")
  }

  expect log_once_added(tab) == ["Sun Feb 28, 7:00 AM 10.0 °C"]
}
