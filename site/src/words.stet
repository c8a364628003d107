// How the page words levels, clauses and outlooks.
import ./rules/calendar { minutes_per_day }
import ./rules/conditions { Clause, Stage }
import ./rules/outlook { Cause, Outlook }
import ./rules/pours { Wait }
import ./site_clock { date_text }
import ./store

pub fn level_number(index: Int) -> Int { store.job.first_level + index }

pub fn level(index: Int) -> Text { "Level {level_number(index)}" }

pub table stage_title(stage: Stage) -> Str {
  :molds => "Molds"
  :props => "Props"
}

// Each kind of cause has a color in the style sheet.
pub type Kind = age | warmth | strength | floors | unknown

pub table kind_of(cause: Cause) -> Kind {
  :clause(:age(_))              => :age
  :clause(:warmth(_))           => :warmth
  :clause(:strength(_, _))      => :strength
  :own_molds or :floor_above(_) => :floors
  :no_conditions                => :unknown
}

// This follows the words "held by".
pub fn cause_name(cause: Cause) -> Text {
  match cause {
    :clause(:age(_)) => "age"
    :clause(:warmth(_)) => "warmth"
    :clause(:strength(_, _)) => "a test"
    :own_molds => "its molds"
    :floor_above(index) => level(index)
    :no_conditions => "unset rules"
  }
}

pub fn outlook_text(outlook: Outlook) -> Text {
  match outlook {
    :met(since) => "Met {date_text(since)}"
    :expected(at) => "Projected {date_text(at)}"
    :undated => "No date"
  }
}

pub fn age_text(hours: Int) -> Text {
  if hours % 24 == 0 {
    (hours / 24).with_noun("day", "days")
  } else {
    hours.with_noun("hour", "hours")
  }
}

// This is rounded down, so that a floor never seems to have more than it has.
pub fn span_text(minutes: Int) -> Text {
  hours = max(0, minutes) / 60
  if hours < 48 { "{hours} h" } else { "{hours / 24} d {hours % 24} h" }
}

// This is exact, as in "1 day 5 minutes", so that a short time never reads as none.
pub fn exact_span_text(minutes: Int) -> Text {
  parts = [
    (minutes / minutes_per_day, "day"),
    (minutes / 60 % 24, "hour"),
    (minutes % 60, "minute"),
  ]
  parts.filter(it => it.0 > 0).map(((count, noun)) => count.with_noun(noun, "{noun}s")).join(" ")
}

pub fn warmth_text(degree_hours: Int) -> Text { "{degree_hours.with_commas()} °C·h" }

pub fn clause_text(clause: Clause) -> Text {
  match clause {
    :age(hours) => "Age of {age_text(hours)}"
    :warmth(degree_hours) => "Warmth of {warmth_text(degree_hours)}"
    :strength(least, _) => "Test of {least} MPa"
  }
}

pub fn days_text(days: Int) -> Text { days.with_noun("day", "days") }

// Why a pour that's still to come isn't on its planned day.
pub fn wait_text(wait: Wait) -> Text {
  match wait {
    :nothing => "On plan"
    :overdue => "Not recorded yet"
    :floor_below => "Waits for the floor below"
    :molds_of(index) => "Waits for the molds from {level(index)}"
  }
}

pub fn lateness_text(days: Int) -> Text {
  if days == 0 { return "On plan" }
  "{days_text(days.abs())} {if days > 0 { "behind" } else { "ahead of" }} plan"
}

// A run of floors is written as a range, as in "Levels 2–4, 7".
pub fn levels(indexes: [Size]) -> Text {
  var runs = List<Text>()
  for first in indexes {
    if indexes.any(it => it + 1 == first) { continue }
    var last = first
    while indexes.has(Size(last + 1)) { last += 1 }
    runs.push(
      if last == first {
        "{level_number(first)}"
      } else {
        "{level_number(first)}–{level_number(last)}"
      }
    )
  }

  "{if indexes.size == 1 { "Level" } else { "Levels" }} {runs.join(", ")}"
}
