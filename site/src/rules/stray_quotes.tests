// Draws logs whose notes have quotation marks, in their places and out of them.
import ./fixtures { log_of }
import ./imports { imported }
import ./log_file { Import }

// A ~ stands for the separator. A line may be lost to a note that's stray.
table Note  | cell: Str                            | is_stray: Bool {
  empty     | ""                                   | false
  inch      | `probe at 4" depth`                  | false
  last_inch | `probe at 4"`                        | false
  inches    | `a 4" by 6" pad`                     | false
  spaced    | ` the "north" side`                  | false
  quoted    | `"door open~ then shut"`             | false
  doubled   | `"the ""north"" side, at 4"" depth"` | false
  long      | "\"copied from\n2027-01-03 23:00~90~ok\nthe old log\"" | false
  unclosed  | `"moved probe`                       | true
  reopened  | `"north" side`                       | true
  split     | `"moved~ 90`                         | true
}

table Style  | separator: Str | point: Str | line_end: Str {
  commas     | ","            | "."        | "\n"
  semicolons | ";"            | ","        | "\r\n"
  tabs       | "\t"           | "."        | "\n"
  old_mac    | ","            | "."        | "\r"
}

type Notes = List<Note> where 1 <= it.size <= 6

data Export { title: Note, notes: Notes, style: Style, is_note_first: Bool, has_mark: Bool }

fn Export.row(self, time: Str, temperature: Str, note: Str) -> Text {
  if @is_note_first { "{time}~{note}~{temperature}" } else { "{time}~{temperature}~{note}" }
}

fn Export.text(self) -> Text {
  title = if @title == :long { "\"Slab\nNorth\"" } else { @title.cell }
  var lines: List<Text> = [
    title,
    @row(if @has_mark { `"Time"` } else { "Time" }, "Temp °C", "Note"),
  ]
  for line, note in @notes {
    lines.push(@row("2027-01-04 0{line}:00", "{line}{@style.point}0", note.cell))
  }

  mark = if @has_mark { "\u{feff}" } else { "" }
  "{mark}{lines.join(@style.line_end).trim().replace("~", @style.separator)}"
}

test "a stray quotation mark costs its own line at most, and an inch mark nothing" (file: Export) {
  found = imported(file.text())
  written = log_of(List.filled_by(file.notes.size, line => (line, line))).readings
  expect found.readings.all(reading => written.has(reading))
  for line, note in file.notes { expect note.is_stray or found.readings.has(written[line]) }
  expect found.readings.size + found.unreadable + found.mismatched == file.notes.size
}

test "a mark that's put in anywhere changes no other line's reading, and gives no false one" {
  lines = [
    "Time (UTC),RH,Temp °C,Note",
    `2027-01-04 00:00,88,4.0,door open`,
    `2027-01-04 01:00,"88,9",15.0,door shut`,
    `2027-01-04 02:00,88,6.0,"cold, wet"`,
    `2027-01-04 03:00,88,7.0,dry`,
  ]

  written = log_of([(0, 4), (1, 15), (2, 6), (3, 7)]).readings
  var marked: List<Text> = lines.map(line => "{line}")
  index = each(1..5)
  at = each(0..=lines[index].size)
  marked[index] =
    "{lines[index].first_bytes(at)}\"{lines[index].last_bytes(lines[index].size - at)}"
  found = imported(marked.join("\n")).readings
  expect found == written or found == written.filter(it => it != written[index - 1])
}

test "headings with a stray mark are still headings" {
  top = each(`"Time,Temp °C,RH`, `Time,"Temp °C,RH`)
  lines = [
    top,
    "2027-01-04 00:00,4,88",
    "2027-01-04 01:00,90",
    `"Time,RH,Temp °C`,
    "2027-01-04 02:00,88,4",
  ]
  expect imported(lines.join("\n")) == Import {
    readings: log_of([(0, 4)]).readings,
    unreadable: 1,
    mismatched: 1,
    below_other_headings: 1,
  }
}

test "lines with a cell too many don't make decimal commas the separator" {
  extra = each(`"moved; 90`, "x;90")
  lines = [
    "Time;Temp °C;Note",
    "2027-01-04 00:00;4,0;",
    "2027-01-04 01:00;5,0;{extra}",
    "2027-01-04 02:00;6,0;{extra}",
  ]
  expect imported(lines.join("\n")).readings == log_of([(0, 4)]).readings
}
