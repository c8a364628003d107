// The engineer's conditions for removing molds and props.
import json { Json }
import ./warmth { Method }

pub type Hours = Int where 1 <= it <= 8760, "Enter an age from 1 hour to 365 days."
pub type DegreeHours = Int where 1 <= it <= 100_000, "Enter a whole number from 1 to 100,000."
pub type Megapascals = Decimal(1) where 0.1 <= it <= 200, "Enter a strength from 0.1 to 200 MPa."
pub type PropFloors = Int where 1 <= it <= 10, "Enter from 1 to 10 floors."

// Only a test can meet a strength clause. expected_at is the warmth at which the mix usually
// passes, and is used for nothing but projecting a date.
pub type Clause =
  | age(Hours)
  | warmth(DegreeHours)
  | strength(least: Megapascals, expected_at: DegreeHours)

// Any one of its clauses meets a condition.
pub data Condition { clauses: List<Clause> } where clauses.size >= 1

pub type Stage = molds | props

// The props beneath newer floors have a field to themselves, and not a clause, so that no "or" can
// offer a way round them.
pub data Rules {
  molds: List<Condition> = [],
  props: List<Condition> = [],
  props_beneath: PropFloors = 2,
  method: Method = Method {},
}

pub Rules is Json

pub fn Rules.conditions(self, stage: Stage) -> edit List<Condition> {
  if stage == :molds { @molds } else { @props }
}

// Where a clause goes: in a new condition, as another way to meet one, or in place of a clause.
pub type Place =
  | new_condition
  | alternative(condition: Size)
  | existing(condition: Size, clause: Size)

pub fn Rules.put(edit self, stage: Stage, place: Place, clause: Clause) {
  edit conditions = @conditions(stage)
  match place {
    :new_condition => conditions.push(Condition { clauses: [clause] })
    :alternative(condition) => conditions[condition].clauses.push(clause)
    :existing(condition, position) => conditions[condition].clauses[position] = clause
  }
}

// A condition goes when its last clause does.
pub fn Rules.remove(edit self, stage: Stage, condition: Size, clause: Size) {
  edit conditions = @conditions(stage)
  if conditions[condition].clauses.size == 1 {
    _ = conditions.remove(condition)
  } else {
    _ = conditions[condition].clauses.remove(clause)
  }
}
