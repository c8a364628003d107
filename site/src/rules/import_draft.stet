// Settles an import's column and unit, from the text and from what the foreman has answered.
import ./log_file { Import, are_from, singled_out }
import ./sheet { Column, Sheet }
import ./units { Unit }

// `picked` is a column's position.
pub data Answers { picked: Size? = none, unit: Unit? = none }

// `found` is none while there's a column to pick or a unit to choose. Its readings are the ones to
// add.
pub data Draft {
  choices: List<Column>,
  can_pick: Bool,
  must_pick: Bool,
  column: Column?,
  heading_unit: Unit?,
  unit: Unit?,
  found: Import?,
}

pub fn draft(sheet: Sheet, answers: Answers, now: Int, from_local: fn(Int) -> Int) -> Draft {
  // Nothing is added without a column and a unit, and then only from that column in that unit.
  claim if result.found is some(found) and found.readings.size > 0 {
    result.column is some(column)
      and result.unit is some(unit)
      and are_from(found.readings, sheet, column, unit, now)
  }

  claim if result.column is not none and result.unit is not none { result.found is not none }

  // The column is the one that's picked, or with no pick the one that the file singles out.
  claim match answers.picked {
    none => result.column == singled_out(sheet.columns)
    some(position) => every column in sheet.columns {
      result.column != column or column.position == position
    }
  }

  // Any column of numbers can be picked, whenever there's more than one.
  claim if sheet.columns.count(it => it.first_number is not none) > 1 { result.can_pick }
  claim every column in sheet.columns {
    if column.first_number is not none {
      result.choices.has(column)
        and (answers.picked != column.position or result.column is not none)
    }
  }

  claim if result.column is some(column) { sheet.columns.has(column) }

  // The unit is the one in its heading, or else the one that's chosen.
  claim if result.column is some(column) {
    result.unit
      == if log_file.heading_unit(column) is some(named) { some(named) } else { answers.unit }
  }

  choices = log_file.choices(sheet)
  unasked = singled_out(sheet.columns)
  must_pick = unasked is none and not choices.is_empty()
  can_pick = must_pick or sheet.columns.count(it => it.first_number is not none) > 1
  column = if answers.picked is none {
    unasked
  } else {
    choices.first_where(it => it.position == answers.picked)
  }

  heading_unit = if column is some(source) { log_file.heading_unit(source) } else { none }
  unit = if heading_unit is none { answers.unit } else { heading_unit }
  found: Import? = match (column, unit) {
    (some(source), some(known)) => log_file.read(sheet, source, known, now, from_local)
    (none, _) if not must_pick => log_file.nothing_from(sheet)
    else => none
  }

  Draft { choices, can_pick, must_pick, column, heading_unit, unit, found }
}
