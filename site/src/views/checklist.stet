// The conditions for one floor's molds or props, and how far along each is.
import icons { Icon }
import ../board
import ../rules/conditions { Clause, Stage }
import ../rules/outlook { Cause, Outlook, Slab }
import ../rules/status { Story }
import ../rules/warmth { per_degree_hour }
import ../store
import ../words

pub view Checklist(story: Story, stage: Stage) {
  release = story.outlook.release(stage)
  holder: Cause? = if release.outlook.is_met() { none } else { release.cause }
  conditions = store.job.tower.type_of(story.floor).rules.conditions(stage)

  <ul class="checklist">
    if conditions.is_empty() {
      <li>
        <Check
          cause={:no_conditions}
          title="No conditions have been entered"
          outlook={:undated}
          holder={holder}
        />
      </li>
    }
    for i, condition in conditions key i {
      <li>
        for j, clause in condition.clauses key j {
          <Check
            cause={:clause(clause)}
            title={
              if j == 0 { words.clause_text(clause) } else { "or {words.clause_text(clause)}" }
            }
            outlook={board.ask_slab(story, slab => slab.clause_outlook(clause))}
            progress={board.ask_slab(story, slab => progress_of(slab, clause))}
            holder={
              if board.is_decided_by(story, stage, condition, clause) { holder } else { none }
            }
          />
        }
      </li>
    }
    if stage == :props { <Loads story={story} holder={holder}/> }
  </ul>
}

// The props carry their own floor until it can stand, and then the floors above that need them.
view Loads(story: Story, holder: Cause?) {
  for carried in board.stories {
    is_own = carried.index == story.index
    if not is_own and not store.job.tower.leans_on(carried.index, story.index) { continue }
    <li>
      <Check
        cause={if is_own { :own_molds } else { :floor_above(carried.index) }}
        title={
          if is_own { "Its own molds are free" } else { "{words.level(carried.index)} can stand" }
        }
        outlook={carried.outlook.molds.outlook}
        holder={holder}
      />
    </li>
  }
}

// What the records show so far, in words and as a share of what the clause asks for.
data Progress { text: Text, share: F64 }

fn progress_of(slab: Slab, clause: Clause) -> Progress? {
  poured = try slab.floor.poured
  match clause {
    :age(hours) => {
      minutes = slab.now - poured
      Progress { text: "{words.span_text(minutes)} old", share: F64(minutes) / F64(hours * 60) }
    }
    :warmth(target) => {
      logged = slab.warmth() / per_degree_hour
      Progress { text: "{words.warmth_text(logged)} logged", share: F64(logged) / F64(target) }
    }
    :strength(least, _) => {
      latest = slab.floor.tests.max_by(it => (it.at, -it.strength.units))
        else return Progress { text: "No test yet", share: 0.0 }
      Progress {
        text: "Latest test {latest.strength} MPa",
        share: F64(latest.strength.units) / F64(least.units),
      }
    }
  }
}

view Check(cause: Cause, title: Str, outlook: Outlook, holder: Cause?, progress: Progress? = none) {
  <div
    class="check"
    class.met={outlook.is_met()}
    class.holder={holder == cause}
    data-kind={words.kind_of(cause).name}
  >
    <Icon name={if outlook.is_met() { icons.circle_check } else { icons.circle_dashed }}/>
    <b>{title}</b>
    <span class="when">{words.outlook_text(outlook)}</span>
    if progress is some(so_far) and not outlook.is_met() {
      <span class="meter"><i style.width="{(so_far.share * 100.0).clamp(0.0, 100.0)}%"></i></span>
      <small>{so_far.text}</small>
    }
    if holder == cause { <span class="sr-only">"This holds it up."</span> }
  </div>
}
