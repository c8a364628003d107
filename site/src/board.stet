// What the page works out from the job, and which floor is being looked at.
import ./rules/calendar { Calendar }
import ./rules/projection { project }
import ./rules/status { Story }
import ./rules/weather { Weather }
import ./site_clock
import ./store

var chosen: Size? = none

pub live calendar = Calendar {
  utc_offset: site_clock.utc_offset,
  workweek: store.job.plan.workweek,
}

pub live today = @calendar.day_of(site_clock.now)
pub live weather = Weather { calendar: @calendar, forecast: store.job.forecast }

live outlooks = project(store.job.tower, store.job.plan, @weather, site_clock.now)

pub live stories = List.filled_by(@outlooks.size, index => {
  Story { index, floor: store.job.tower.floors[index], outlook: @outlooks[index] }
})

// The lowest floor whose molds aren't free is the one that everything above is waiting for.
pub live working_floor =
  @outlooks.find_where(it => not it.molds.outlook.is_met()) else @outlooks.size - 1

pub live selected = @stories.get(@chosen else @working_floor) else @stories[@working_floor]

pub fn select(index: Size) { @chosen = index }
