// How the page words levels, clauses and outlooks.
import ./rules/conditions { Clause, Stage }
import ./rules/outlook { Cause, Outlook }
import ./site_clock { date_text }
import ./store

pub fn level_number(index: Int) -> Int { store.job.first_level + index }

pub fn level(index: Int) -> Text { "Level {level_number(index)}" }

pub table stage_title(stage: Stage) -> Str {
  :molds => "Molds"
  :props => "Props"
}

// Each kind of cause has a color in the style sheet.
pub type Kind = age | warmth | strength | floors | unknown

pub table kind_of(cause: Cause) -> Kind {
  :clause(:age(_))              => :age
  :clause(:warmth(_))           => :warmth
  :clause(:strength(_, _))      => :strength
  :own_molds or :floor_above(_) => :floors
  :no_conditions                => :unknown
}

// This follows the words "held by".
pub fn cause_name(cause: Cause) -> Text {
  match cause {
    :clause(:age(_)) => "age"
    :clause(:warmth(_)) => "warmth"
    :clause(:strength(_, _)) => "a test"
    :own_molds => "its molds"
    :floor_above(index) => level(index)
    :no_conditions => "unset rules"
  }
}

pub fn outlook_text(outlook: Outlook) -> Text {
  match outlook {
    :met(since) => "Met {date_text(since)}"
    :expected(at) => "Projected {date_text(at)}"
    :undated => "No date"
  }
}
