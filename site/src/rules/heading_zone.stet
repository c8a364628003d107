// Finds the zone that the heading of a log's times names.

// Minutes ahead of UTC. No clocks are more than 14 hours from it.
type Offset = Int where -840 <= it <= 840

// A zone is unclear if UTC is named with an offset that can't be read, or with two.
pub type TimeZone = device | ahead(Offset) | unclear

pub fn zone_in(heading: Str) -> TimeZone {
  parts = with_zones_spelled_alike(heading).split_text("utc").map(part => "{part}")
  var named = List<TimeZone>()
  for index in 1..parts.size {
    (before, after) = (parts[index - 1], parts[index])

    // "Dutch" and "Mgmt" name no zone.
    if before.bytes.last() is some('a'..='z') or after.bytes.first() is some('a'..='z') { continue }

    // Etc/GMT+5 is behind UTC, though few who write it know that.
    offset = offset_at_start(after)
    named.push(if before.ends_with("etc/") and offset != :ahead(0) { :unclear } else { offset })
  }

  // "UTC/GMT+1" names one zone.
  with_offset = named.filter(it => it != :ahead(0))
  first = with_offset.first() else return named.first() else :device
  if with_offset.all(it => it == first) { first } else { :unclear }
}

// The heading in lower case, with one name for UTC and one minus sign, and with the words parted in
// a name such as TimeUTC.
fn with_zones_spelled_alike(heading: Str) -> Text {
  var lower = heading.lower_ascii().replace("gmt", "utc").replace("−", "-").replace("–", "-")
  for word in ["timestamp", "time", "date"] { lower = lower.replace(word, "_") }
  lower
}

const openers = ascii_set(" ([")
const figure_bytes = ascii_set("0123456789:.,")
const punctuation = ascii_set(":.,")

// Reads +1, -05:00 or +0530.
fn offset_at_start(text: Str) -> TimeZone {
  signed = text.trim_start_chars(openers)
  unsigned = (signed.strip_prefix("+") else signed.strip_prefix("-") else return :ahead(0)).trim()
  figure = unsigned.first_bytes(unsigned.bytes.skip(0, figure_bytes)).trim_end_chars(punctuation)
  if figure.is_empty() { return :ahead(0) }

  minutes = minutes_in(figure) else return :unclear
  :ahead(Offset.of(if signed[0] == '-' { -minutes } else { minutes }) else return :unclear)
}

fn minutes_in(figure: Str) -> Int? {
  (hours, minutes) = match figure.cut(':') {
    (before, some(after)) => (before, after)
    _ if figure.size > 2 => (figure.first_bytes(figure.size - 2), figure.last_bytes(2))
    _ => (figure, "00")
  }

  if hours.size > 2 or minutes.size != 2 or minutes > "59" { return none }
  (try hours.parse_digits(10)) * 60 + (try minutes.parse_digits(10))
}

pub fn offset_text(minutes: Offset) -> Text {
  if minutes == 0 { return "UTC" }
  sign = if minutes < 0 { "-" } else { "+" }
  "UTC{sign}{(minutes.abs() / 60).zero_pad(2)}:{(minutes.abs() % 60).zero_pad(2)}"
}
