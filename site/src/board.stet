// What the page works out from the job, and which floor and type are being looked at.
import ./cold_spell
import ./rules/calendar { Calendar }
import ./rules/conditions { Clause, Condition, Stage }
import ./rules/outlook { Slab }
import ./rules/projection { FloorOutlook, project }
import ./rules/status { Status, Story }
import ./rules/weather { Weather }
import ./site_clock
import ./store

pub const floors_shown = 14

var chosen: Size? = none
var chosen_type: (Size, Text) = (0, "")

pub live calendar = Calendar {
  utc_offset: site_clock.utc_offset,
  workweek: store.job.plan.workweek,
  changes: site_clock.clock_changes,
}

// Today as the rules count days. Use this for the plan, the forecast, the cold spell and the
// charts. It isn't always site_clock.clock_today, whose comment says when they differ.
pub live calendar_today = @calendar.day_of(site_clock.now)
pub live spell = cold_spell.spell_after(@calendar_today)

live usual_weather = Weather { calendar: @calendar, forecast: store.job.forecast }
live cold_weather = Weather { ..@usual_weather, cold_spell: @spell }
pub live weather = if cold_spell.is_on { @cold_weather } else { @usual_weather }

// Both are always projected, so that the page can say what the cold would cost before it's tried.
pub live usual_outlooks = project(store.job.tower, store.job.plan, @usual_weather, site_clock.now)
pub live cold_outlooks = project(store.job.tower, store.job.plan, @cold_weather, site_clock.now)
live outlooks = if cold_spell.is_on { @cold_outlooks } else { @usual_outlooks }

pub live stories = List.filled_by(@outlooks.size, index => {
  Story { index, floor: store.job.tower.floors[index], outlook: @outlooks[index] }
})

// The lowest floor whose molds aren't free is the one that everything above is waiting for.
live working_floor =
  @outlooks.find_where(it => not it.molds.outlook.is_met()) else @outlooks.size - 1

pub live working_part = floors_from(@working_floor - 4)
pub live selected = @stories.get(@chosen else @working_floor) else @stories[@working_floor]

pub fn select(index: Size) { @chosen = index }

// Undo or another tab may move the type along the list, or rename it, so it's known by both.
pub live shown_type: Size = store.job.tower.types.find_where(it => it.name == @chosen_type.1)
  else min(@chosen_type.0, store.job.tower.types.size - 1)

pub live has_several_types = store.job.tower.types.size > 1

pub fn show_type(index: Size) { @chosen_type = (index, store.job.tower.types[index].name) }

pub fn clear_selection() { (@chosen, @chosen_type) = (none, (0, "")) }

// How many days the cold spell adds to one of a floor's dates. That's 0 if it has no date to move,
// and none if the spell takes its date away.
pub fn cold_delay(index: Size, time_of: fn(FloorOutlook) -> Int?) -> Int? {
  usual = time_of(@usual_outlooks.get(index) else return 0) else return 0
  cold = try time_of(@cold_outlooks.get(index) else return 0)
  @calendar.day_of(cold) - @calendar.day_of(usual)
}

// Molds that are off already can't be kept on, though their conditions may be met later.
pub fn does_cold_keep_molds(story: Story) -> Bool {
  story.floor.molds_off is none and cold_delay(story.index, it => it.molds.outlook.time()) != 0
}

// Puts a question to a floor, with all that its dates were worked out from. A Slab borrows from the
// page's state, so it can't be returned.
pub fn ask_slab<Answer: Owned>(story: Story, ask: fn(Slab) -> Answer) -> Answer {
  ask(Slab {
    tower: store.job.tower,
    floor: story.floor,
    weather: @weather,
    pour: story.outlook.pour.at,
    now: site_clock.now,
  })
}

pub fn is_decided_by(story: Story, stage: Stage, condition: Condition, clause: Clause) -> Bool {
  ask_slab(story, slab => slab.is_decided_by(story.outlook.release(stage), condition, clause))
}

pub fn floors_where(stage: Stage, status: Status) -> List<Size> {
  @stories.filter(story => story.status(stage) == status).map(story => story.index)
}

// How many days a floor's pour is behind the plan, or none if it has no date.
pub fn days_late(story: Story) -> Int? {
  @calendar.day_of(try story.outlook.pour.at) - story.outlook.pour.planned_day
}

// A tall tower is shown a part at a time. This is the part that starts as near to `lowest` as it
// can.
pub fn floors_from(lowest: Int) -> List<Story> {
  start = lowest.clamp(0, max(0, @stories.size - floors_shown))
  @stories.filter(story => start <= story.index < start + floors_shown)
}
