// How the tests of the import read a text. That's as the page does, at noon UTC on the fixtures'
// Monday. `picked` and `unit` are the foreman's answers, and `ahead` is how many minutes the
// device's clock is ahead of UTC.
import ./fixtures { hour }
import ./import_draft { Answers, draft }
import ./log_file { Import }
import ./sheet { Sheet }
import ./units { Unit }

// The page wants a column or a unit before it adds anything.
pub data Asks {}

pub fn imported(text: Str, picked: Size? = none, unit: Unit? = none, ahead: Int = 0) -> Import {
  draft(Sheet(text), Answers { picked, unit }, hour(12), minute => minute - ahead).found
    else fail Asks {}
}

// Just the temperatures, in tenths of a degree.
pub fn tenths(found: Import) -> List<Int> { found.readings.map(it => it.celsius.units) }
