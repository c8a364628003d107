// The form for one clause. A new one starts blank, since its numbers have to be the engineer's.
import ../rules/conditions { Clause, DegreeHours, Hours, Megapascals }
import ./form_dialog { FormDialog }

table Subject | label: Str {
  age         | "Age"
  warmth      | "Warmth"
  strength    | "Test result"
}

table Unit | hours_each: Int {
  days     | 24
  hours    | 1
}

data Draft {
  subject: Subject = :age,
  count: Hours? = none,
  unit: Unit = :days,
  warmth: DegreeHours? = none,
  strength: Megapascals? = none,
  expected_at: DegreeHours? = none,
}

data Incomplete { message: Text }

fn draft_of(clause: Clause?) -> Draft {
  match clause else return Draft {} {
    :age(hours) if hours % 24 == 0 => Draft { count: hours / 24 }
    :age(hours) => Draft { count: hours, unit: :hours }
    :warmth(warmth) => Draft { subject: :warmth, warmth }
    :strength(strength, expected_at) => Draft { subject: :strength, strength, expected_at }
  }
}

fn needed<T: Copy>(field: T?, message: Str) -> T { field else fail Incomplete { message } }

fn Draft.clause(self) -> Clause {
  match @subject {
    :age => {
      hours = needed(@count, "Enter the age.") * @unit.hours_each
      :age(needed(Hours.of(hours), "Enter an age from 1 hour to 365 days."))
    }
    :warmth => :warmth(needed(@warmth, "Enter the warmth."))
    :strength => :strength(
      needed(@strength, "Enter the strength."),
      needed(@expected_at, "Enter the warmth at which a test usually passes."),
    )
  }
}

pub view ClauseDialog(title: Str, clause: Clause?, on.save: Clause, on.close) {
  var draft = draft_of(clause)
  var problem: Text? = none

  fn save() {
    finished = @draft.clause() catch incomplete {
      @problem = incomplete.message
      return
    }

    on.save(finished)
  }

  <FormDialog
    title={title}
    accept="Save"
    problem={@problem}
    on.accept={save()}
    on.close={on.close()}
  >
    <div class="segmented" role="group" aria-label="What it's about">
      for subject in Subject.all {
        <button
          type="button"
          aria-pressed={@draft.subject == subject}
          on.click={(@draft.subject, @problem) = (subject, none)}
        >
          {subject.label}
        </button>
      }
    </div>
    <Fields draft={edit @draft}/>
  </FormDialog>
}

view Fields(edit draft: Draft) {
  match @draft.subject {
    :age => <div class="pair">
      <label>"At least" <input inputmode="numeric" autofocus value={edit @draft.count}/></label>
      <label>
        "Unit"
        <select value={edit @draft.unit}>
          for unit in Unit.all { <option value={unit.name}>{unit.name}</option> }
        </select>
      </label>
    </div>
    :warmth => <label>
      "Warmth in °C·h"
      <input name="warmth" inputmode="numeric" autofocus value={edit @draft.warmth}/>
      <small>"Degrees above the datum, times hours. A day at 10° above it earns 240."</small>
    </label>
    :strength => {
      <label>
        "Strength in MPa"
        <input name="strength" inputmode="decimal" autofocus value={edit @draft.strength}/>
        <small>"A later test that falls short withdraws a pass."</small>
      </label>
      <label>
        "Usually passes at, in °C·h"
        <input name="expected-at" inputmode="numeric" value={edit @draft.expected_at}/>
        <small>"This only projects a date. Nothing but a recorded test meets the clause."</small>
      </label>
    }
  }
}
