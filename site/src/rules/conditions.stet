// The engineer's conditions for removing molds and props.
import json { Json }
import ./warmth { Datum }

pub const max_prop_floors = 10

pub type Hours = Int where 1 <= it <= 8760, "Enter an age from 1 hour to 365 days."
pub type DegreeHours = Int where 1 <= it <= 100_000, "Enter a whole number from 1 to 100,000."
pub type Megapascals = Decimal(1) where 0.1 <= it <= 200, "Enter a strength from 0.1 to 200 MPa."
pub type PropFloors = Int where 1 <= it <= max_prop_floors, "Enter from 1 to 10 floors."

// Only a test can meet a strength clause. expected_at is the warmth at which the mix usually
// passes, and is used for nothing but projecting a date.
pub type Clause =
  | age(Hours)
  | warmth(DegreeHours)
  | strength(least: Megapascals, expected_at: DegreeHours)

// Any one of its clauses meets a condition.
pub data Condition { clauses: List<Clause> } where clauses.size >= 1

pub type Stage = molds | props

// What one type of floor is judged by. props_beneath is how many floors of props it needs beneath
// it. That has a field to itself, and not a clause, so that no "or" can offer a way round it.
pub data Rules {
  molds: List<Condition> = [],
  props: List<Condition> = [],
  props_beneath: PropFloors = 2,
  datum: Datum = 0,
}

pub Rules is Json

pub fn Rules.conditions(self, stage: Stage) -> edit List<Condition> {
  if stage == :molds { @molds } else { @props }
}

// Where a clause goes: in a new condition, as another way to meet one, or in place of a clause.
pub type Place =
  | new_condition
  | alternative(condition: Size)
  | existing(condition: Size, clause: Size)

// The claims don't call `conditions`, so that one slip can't change both them and the code.
spec fn conditions_of(rules: Rules, stage: Stage) -> [Condition] {
  if stage == :molds { rules.molds } else { rules.props }
}

spec fn is_only_stage_changed(before: Rules, after: Rules, stage: Stage) -> Bool {
  after.props_beneath == before.props_beneath
    and after.datum == before.datum
    and if stage == :molds { after.props == before.props } else { after.molds == before.molds }
}

// Whether the condition at this index now has these clauses, and every other is as it was.
spec fn is_rewritten(
  before: [Condition],
  after: [Condition],
  index: Int,
  clauses: [Clause],
) -> Bool {
  after.size == before.size and every i, condition in before {
    after[i].clauses == if i == index { clauses } else { condition.clauses }
  }
}

pub fn Rules.put(edit self, stage: Stage, place: Place, clause: Clause) {
  // An "and" that turned into an "or", or a condition that was lost, would free floors too soon.
  spec before = conditions_of(old self, stage)
  claim is_only_stage_changed(old self, self, stage)
  claim match place {
    :new_condition => conditions_of(self, stage) == before + [Condition { clauses: [clause] }]
    :alternative(i) =>
      is_rewritten(before, conditions_of(self, stage), i, before[i].clauses + [clause])
    :existing(i, j) => is_rewritten(
      before,
      conditions_of(self, stage),
      i,
      before[i].clauses[..j] + [clause] + before[i].clauses[j + 1..],
    )
  }

  edit conditions = @conditions(stage)
  match place {
    :new_condition => conditions.push(Condition { clauses: [clause] })
    :alternative(condition) => conditions[condition].clauses.push(clause)
    :existing(condition, position) => conditions[condition].clauses[position] = clause
  }
}

// A condition goes when its last clause does.
pub fn Rules.remove(edit self, stage: Stage, condition: Size, clause: Size) {
  spec before = conditions_of(old self, stage)
  claim is_only_stage_changed(old self, self, stage)
  claim {
    clauses = before[condition].clauses
    if clauses.size == 1 {
      conditions_of(self, stage) == before[..condition] + before[condition + 1..]
    } else {
      is_rewritten(
        before,
        conditions_of(self, stage),
        condition,
        clauses[..clause] + clauses[clause + 1..],
      )
    }
  }

  edit conditions = @conditions(stage)
  if conditions[condition].clauses.size == 1 {
    _ = conditions.remove(condition)
  } else {
    _ = conditions[condition].clauses.remove(clause)
  }
}
