// When a floor's conditions were met or are expected to be, and which of them decides that.
import ./conditions { Clause, Condition, DegreeHours }
import ./calendar { minutes_per_hour }
import ./evidence { are_met, is_met, met_since, warmth_of }
import ./tower { Floor, Tower }
import ./warmth { per_degree_hour }
import ./weather { Weather }

pub type Outlook = met(since: Int) | expected(at: Int) | undated

pub fn Outlook.is_met(self) -> Bool { self is :met(_) }

pub fn Outlook.was_met_by(self, time: Int) -> Bool { self is :met(since) and since <= time }

// How long before it was met this time is. That's none if it's no earlier, or if it's still unmet.
pub fn Outlook.minutes_early(self, time: Int) -> Int? {
  if self is :met(since) and time < since { since - time } else { none }
}

pub fn Outlook.time(self) -> Int? {
  match self {
    :met(at) | :expected(at) => at
    :undated => none
  }
}

// What's been met is no later than now, and what's projected is later.
pub spec fn Outlook.is_in_step(self, now: Int) -> Bool {
  match self {
    :met(since) => since <= now
    :expected(at) => at > now
    :undated => true
  }
}

// Whatever is met comes before whatever is expected, and whatever has no date comes last.
pub table is_no_later(first: Outlook, second: Outlook) -> Bool {
  :met(a)      | :met(b)      => a <= b
  :met(_)      | _            => true
  :expected(a) | :expected(b) => a <= b
  _            | :undated     => true
  _            | _            => false
}

// The claims order outlooks by that table too, so this says what it means without it.
pub proof fn outlooks_are_in_order(a: Int, b: Int) {
  claim is_no_later(:met(a), :met(b)) == (a <= b)
  claim is_no_later(:expected(a), :expected(b)) == (a <= b)
  claim is_no_later(:met(a), :expected(b)) and not is_no_later(:expected(a), :met(b))
  claim every dated in [Outlook.met(a), :expected(a)] {
    is_no_later(dated, :undated) and not is_no_later(:undated, dated)
  }
}

pub type Cause = clause(Clause) | own_molds | floor_above(Size) | no_conditions

// The outlook for something, with the cause that decides it.
pub data Release { outlook: Outlook, cause: Cause }

// Everything in the list is needed, so the slowest decides.
pub fn slowest(releases: [Release]) -> Release {
  require releases.size > 0
  claim releases.has(result)
  claim every other in releases { is_no_later(other.outlook, result.outlook) }

  var found = releases[0]
  for release in releases {
    if not is_no_later(release.outlook, found.outlook) { found = release }
  }

  found
}

// Anything in the list will do, so the quickest decides.
fn quickest(releases: [Release]) -> Release {
  require releases.size > 0
  claim releases.has(result)
  claim every other in releases { is_no_later(result.outlook, other.outlook) }

  var found = releases[0]
  for release in releases {
    if not is_no_later(found.outlook, release.outlook) { found = release }
  }

  found
}

// One floor, with all that its dates depend on. `pour` is when it was poured or is expected to be.
pub type Slab {
  pub tower: read Tower,
  pub floor: read Floor,
  pub weather: read Weather,
  pub pour: Int?,
  pub now: Int,
}

// Whether `pour` is the recorded time, or for a floor that has none, isn't in the past.
pub spec fn is_pour_current(floor: Floor, pour: Int?, now: Int) -> Bool {
  if floor.poured is some(at) { pour == at } else { not (pour is some(at) and at < now) }
}

// The warmth that its log has earned so far.
pub fn Slab.warmth(self) -> Int {
  claim result == warmth_of(@tower, @floor, @now)

  poured = @floor.poured else return 0
  @tower.method_for(@floor).tally(@tower.log_for(@floor), poured, @now, 1).total
}

// The forecast only counts from now on, so it can't fill a gap in the log.
fn Slab.warm_by(self, pour: Int, target: DegreeHours) -> Int? {
  @weather.warm_by(@tower.method_for(@floor), max(pour, @now), target * per_degree_hour - @warmth())
}

fn Slab.expected_time(self, clause: Clause) -> Int? {
  pour = try @pour
  match clause {
    :age(hours) => pour + hours * minutes_per_hour
    :warmth(target) => @warm_by(pour, target)
    // A result comes in on a working morning. One that's overdue is expected on the next.
    :strength(_, expected_at) => {
      strong_at = try @warm_by(pour, expected_at)
      @weather.calendar.next_shift(max(strong_at, @now + 1))
    }
  }
}

pub fn Slab.clause_outlook(self, clause: Clause) -> Outlook {
  claim result.is_met() == is_met(@tower, @floor, clause, @now)
  claim if is_pour_current(@floor, @pour, @now) { result.is_in_step(@now) }
  claim every time: Int {
    if time <= @now {
      result.was_met_by(time) == is_met(@tower, @floor, clause, time)
    }
  }

  if met_since(@tower, @floor, clause, @now) is some(since) { return :met(since) }
  :expected(@expected_time(clause) else return :undated)
}

// Whether the release names one of the condition's clauses and has that clause's own outlook, and
// no other way of meeting the condition is quicker.
spec fn Slab.is_quickest(self, release: Release, condition: Condition) -> Bool {
  :clause(named) = release.cause else return false
  condition.clauses.has(named)
    and release.outlook == @clause_outlook(named)
    and every other in condition.clauses { is_no_later(release.outlook, @clause_outlook(other)) }
}

// Whether every one of the conditions has a way of being met by then.
pub spec fn Slab.meets_all_by(self, conditions: [Condition], outlook: Outlook) -> Bool {
  opaque

  every condition in conditions {
    any clause in condition.clauses { is_no_later(@clause_outlook(clause), outlook) }
  }
}

// Whether the release's cause is a real reason why these conditions can't all be met any sooner.
pub spec fn Slab.is_held_by(self, conditions: [Condition], release: Release) -> Bool {
  opaque

  if release.cause == :no_conditions { return conditions.size == 0 and release.outlook == :undated }
  any condition in conditions { @is_quickest(release, condition) }
}

// Whether a release that's still to come is put down to a clause that the records meet already.
pub spec fn blames_a_met_clause(tower: Tower, floor: Floor, release: Release, now: Int) -> Bool {
  release.outlook is not :met(_)
    and release.cause is :clause(named)
    and is_met(tower, floor, named, now)
}

pub fn Slab.condition_release(self, condition: Condition) -> Release {
  claim not blames_a_met_clause(@tower, @floor, result, @now)
  claim @is_quickest(result, condition)
  claim result.outlook.is_met()
    == any clause in condition.clauses { is_met(@tower, @floor, clause, @now) }
  claim if is_pour_current(@floor, @pour, @now) { result.outlook.is_in_step(@now) }
  claim every time: Int {
    if time <= @now {
      result.outlook.was_met_by(time)
        == any clause in condition.clauses { is_met(@tower, @floor, clause, time) }
    }
  }

  quickest(condition.clauses.map(it => Release {
    outlook: @clause_outlook(it),
    cause: :clause(it),
  }))
}

pub fn Slab.release(self, conditions: [Condition]) -> Release {
  claim not blames_a_met_clause(@tower, @floor, result, @now)
  claim @is_held_by(conditions, result) and @meets_all_by(conditions, result.outlook)
  claim result.outlook.is_met() == are_met(@tower, @floor, conditions, @now)
  claim if is_pour_current(@floor, @pour, @now) { result.outlook.is_in_step(@now) }
  claim every time: Int {
    if time <= @now {
      result.outlook.was_met_by(time) == are_met(@tower, @floor, conditions, time)
    }
  }

  if conditions.is_empty() { return Release { outlook: :undated, cause: :no_conditions } }
  slowest(conditions.map(it => @condition_release(it)))
}

// Whether a release is put down to this clause where it stands in this condition. The same clause
// may be in another condition too, which an "or" meets sooner.
pub fn Slab.is_decided_by(self, release: Release, condition: Condition, clause: Clause) -> Bool {
  claim if release.cause == :clause(clause) and @is_quickest(release, condition) { result }
  claim if result {
    release.cause == :clause(clause)
      and every other in condition.clauses { is_no_later(release.outlook, @clause_outlook(other)) }
  }

  release.cause == :clause(clause) and @condition_release(condition).outlook == release.outlook
}
