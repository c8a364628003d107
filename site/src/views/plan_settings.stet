// The tower's size, the pace of the pours and the stock of molds.
import widgets/toasts
import ../rules/calendar { Workweek }
import ../rules/job { AlreadyPoured, FloorCount, Level, Name, OtherTypes }
import ../rules/pours { MoldSets, Workdays }
import ../store { OutOfDate }
import ../words

pub view PlanSettings() {
  job = store.job
  floor_count: FloorCount = job.tower.floors.size

  <aside class="card stack" aria-label="Plan">
    <h2>"Molds and crew"</h2>
    <label>
      "Sets of molds"
      <input
        name="mold-sets"
        type="number"
        min="1"
        value={job.plan.mold_sets}
        on.change={set_mold_sets(value)}
      />
      <small>"One set forms one floor."</small>
    </label>
    <label>
      "Working days to set up a floor"
      <input
        name="setup-days"
        type="number"
        min="1"
        value={job.plan.setup_days}
        on.change={set_setup_days(value)}
      />
      <small>"These start once a set is free and the floor below is a day old."</small>
    </label>
    <label>
      "Working days between planned pours"
      <input type="number" min="1" value={job.plan.cycle_days} on.change={set_cycle_days(value)}/>
    </label>
    <label>
      "Working week"
      <select value={job.plan.workweek} on.change={set_workweek(value)}>
        for week in Workweek.all { <option value={week.name}>{week.label}</option> }
      </select>
    </label>
    <h2>"Tower"</h2>
    <label>"Name" <input value={job.name} on.change={rename(value)}/></label>
    <div class="pair">
      <label>
        "Floors"
        <input type="number" min="1" value={floor_count} on.change={set_floor_count(value)}/>
      </label>
      <label>
        "Lowest level"
        <input type="number" value={job.first_level} on.change={set_first_level(value)}/>
      </label>
    </div>
  </aside>
}

fn set_mold_sets(sets: MoldSets) { store.change_or_warn(job => job.plan.mold_sets = sets) }

fn set_setup_days(days: Workdays) { store.change_or_warn(job => job.plan.setup_days = days) }

fn set_cycle_days(days: Workdays) {
  store.change_or_warn(job => job.set_pace(days, job.plan.workweek))
}

fn set_workweek(week: Workweek) {
  store.change_or_warn(job => job.set_pace(job.plan.cycle_days, week))
}

fn rename(name: Name) { store.change_or_warn(job => job.name = copy name) }

fn set_first_level(level: Level) { store.change_or_warn(job => job.first_level = level) }

fn set_floor_count(count: FloorCount) {
  store.change((job, _) => job.set_floor_count(count)) catch refusal {
    reason: Text = match refusal {
      AlreadyPoured(poured) =>
        "{words.level(poured.count - 1)} has been poured, so the tower can't stop below it."
      OtherTypes(others) => other_types_text(count - 1, others.floors)
      OutOfDate(_) => return store.warn_out_of_date()
    }

    toasts.show(reason, kind: :warning)
  }
}

fn other_types_text(top: Size, floors: [Size]) -> Text {
  levels = words.levels(floors)
  loss = if floors.size == 1 { "its type" } else { "their types" }
  name = store.job.tower.type_of(store.job.tower.floors[top]).name
  "The tower can't stop at {words.level(top)}, since {levels} would lose {loss}. Give {name} to {levels} first, under Conditions."
}
