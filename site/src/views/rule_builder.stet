// Where the engineer's conditions are entered, for one floor type at a time.
import icons { Icon }
import ../board
import ../rules/conditions { Clause, Condition, Place, PropFloors, Rules, Stage }
import ../rules/status { Story }
import ../rules/warmth { Datum, GapHours }
import ../store
import ../words
import ./clause_dialog { ClauseDialog }
import ./trial_chart { TrialChart }
import ./type_bar { TypeBar }

live shown = store.job.tower.types[board.shown_type]

pub view RuleBuilder() {
  <div class="stack">
    <TypeBar/>
    // The key keeps a form that was begun for one type from being saved to another.
    <TypeRules key={@shown.name}/>
  </div>
}

view TypeRules() {
  <StageRules stage={:molds} title="Molds may come off when"/>
  <StageRules stage={:props} title="Props may come out when"/>
  <MethodSettings/>
}

fn change_rules(make_change: pure fn(edit Rules)) {
  index = board.shown_type
  store.change_or_warn(job => make_change(edit job.tower.types[index].rules))
}

view StageRules(stage: Stage, title: Str) {
  var editing: (Place, Clause?)? = none

  live conditions = @shown.rules.conditions(stage)

  // If another tab changes the conditions, the place that's being edited may now hold another
  // clause.
  task close_when_changed {
    restart on @conditions
    @editing = none
  }

  fn save(place: Place, clause: Clause) {
    put(stage, place, clause)
    @editing = none
  }

  <section class="card stage" data-stage={stage.name} tabindex="-1">
    <div class="stack">
      <h2>{title}</h2>
      <ol>
        for i, condition in @conditions key i {
          <li>
            for j, clause in condition.clauses key j {
              if j > 0 { <span class="or">"or"</span> }
              <Chip
                stage={stage}
                condition={condition}
                clause={clause}
                on.edit={@editing = (:existing(i, j), clause)}
                on.remove={remove(stage, i, j)}
              />
            }
            <button
              class="ghost small"
              aria-label="Add an alternative to {stage.name} condition {i + 1}"
              on.click={@editing = (:alternative(i), none)}
            >
              <Icon name={icons.plus}/>"or"
            </button>
          </li>
        }
        if stage == :props { <PropsBeneath/> }
      </ol>
      if @conditions.is_empty() {
        <p class="muted">
          "Copy in the engineer's conditions. Until there's one, no {stage.name} of this type are shown as free."
        </p>
      }
      <div class="row">
        <button
          aria-label="Add a condition for {stage.name}"
          on.click={@editing = (:new_condition, none)}
        >
          <Icon name={icons.plus}/>"Add a condition"
        </button>
      </div>
    </div>
    if not @conditions.is_empty() { <TrialChart rules={@shown.rules} stage={stage}/> }
  </section>
  if @editing is some((place, clause)) {
    <ClauseDialog
      title="{title}…"
      clause={clause}
      on.save={save(place, value)}
      on.close={@editing = none}
    />
  }
}

fn put(stage: Stage, place: Place, clause: Clause) {
  change_rules(rules => rules.put(stage, place, clause))
}

fn remove(stage: Stage, condition: Size, clause: Size) {
  change_rules(rules => rules.remove(stage, condition, clause))
}

view Chip(stage: Stage, condition: Condition, clause: Clause, on.edit, on.remove) {
  text = words.clause_text(clause)

  <div class="clause" data-kind={words.kind_of(:clause(clause)).name}>
    <button class="plain" aria-label="Change {text} for {stage.name}" on.click={on.edit()}>
      <b>{text}</b>
      <small>{decided_by(story => board.is_decided_by(story, stage, condition, clause))}</small>
    </button>
    // The second click of a double click would land on the next clause's button.
    <button
      class="ghost icon small"
      aria-label="Remove {text} for {stage.name}"
      on.click={if event.click_count < 2 { on.remove() }}
    >
      <Icon name={icons.x}/>
    </button>
  </div>
}

// The floors of this type for which something is the last to be met.
fn decided_by(is_last: fn(Story) -> Bool) -> Text {
  floors = board.stories.filter(story => {
    story.floor.type_index == board.shown_type
      and story.outlook.pour.at is not none
      and is_last(story)
  })

  if floors.is_empty() { return "Decides no floor" }
  "Decides {words.levels(floors.map(story => story.index))}"
}

view PropsBeneath() {
  <li>
    <div class="clause fixed" data-kind="floors">
      <b>"The floor itself can stand, and so can every floor above that needs its props"</b>
      <small>
        {decided_by(story => story.outlook.props.cause is :floor_above(_) | :own_molds)}
      </small>
    </div>
    <p class="beneath">
      "A floor of this type needs the props under the "
      <select
        aria-label="Floors of props beneath a new floor"
        value={@shown.rules.props_beneath}
        on.change={set_props_beneath(value)}
      >
        for choice in 1..=10 {
          <option value={choice}>{choice.with_noun("floor", "floors")}</option>
        }
      </select>
      " beneath it, from before it's poured until its molds are free."
    </p>
    <p class="muted">
      "Each floor above goes by its own type's number. This clause can't be removed or given an “or”."
    </p>
  </li>
}

fn set_props_beneath(count: PropFloors) { change_rules(rules => rules.props_beneath = count) }

view MethodSettings() {
  <section class="card stack">
    <h2>"How warmth is counted"</h2>
    <div class="pair">
      <label>
        "Datum in °C"
        <input name="datum" value={@shown.rules.datum} on.change={set_datum(value)}/>
        <small>"Concrete of this type earns nothing at or below this."</small>
      </label>
      <label>
        "Most hours between readings"
        <input
          inputmode="numeric"
          name="hours-apart"
          value={store.job.tower.max_hours_apart}
          on.change={set_hours_apart(value)}
        />
        <small>
          "A longer silence is a gap, and none of it earns warmth. This is for every type."
        </small>
      </label>
    </div>
    <p class="muted">"The time between two readings counts at the colder of the two."</p>
  </section>
}

fn set_datum(datum: Datum) { change_rules(rules => rules.datum = datum) }

fn set_hours_apart(hours: GapHours) {
  store.change_or_warn(job => job.tower.max_hours_apart = hours)
}
