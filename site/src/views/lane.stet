// One floor's line in the chart: its time in the molds, and then its time on props.
import ../board
import ../cold_spell
import ../rules/outlook { Release }
import ../rules/status { Story }
import ../site_clock
import ../words
import ./scale { Scale }

pub view Lane(story: Story, scale: Scale) {
  outlook = story.outlook
  planned = scale.calendar.morning(outlook.pour.planned_day)

  <span class="lane" aria-hidden="true">
    <span class="level narrow-only">{words.level_number(story.index)}</span>
    if outlook.pour.at is some(pour) {
      <MoldsRoute story={story} scale={scale}/>
      if cold_spell.is_on and board.does_cold_keep_molds(story) {
        <UsualBar index={story.index} scale={scale}/>
      }
      <Bar
        class="props"
        from={pour}
        release={outlook.props}
        removed={story.floor.props_out}
        scale={scale}
      />
      <Bar
        class="molds"
        from={pour}
        release={outlook.molds}
        removed={story.floor.molds_off}
        scale={scale}
      />
    }
    if story.floor.poured is none {
      <span class="plan" style.left="{scale.percent(planned)}%"></span>
    }
  </span>
}

// A bar runs to the release, unless it's cut short by an early removal. It's solid as far as now,
// and hatched where it's only a projection.
view Bar(from: Int, release: Release, removed: Int?, scale: Scale, ...span) {
  to = min(release.outlook.time() else scale.end(), removed else scale.end())
  left = scale.percent(from)
  width = scale.percent(to) - left
  past = scale.percent(min(to, site_clock.now)) - left

  <span
    class="bar"
    class.met={release.outlook.is_met()}
    class.undated={release.outlook == :undated and removed is none}
    data-kind={words.kind_of(release.cause).name}
    style.left="{left}%"
    style.width="{width}%"
    ...
  >
    if past > 0.0 {
      <span class="past" style.width="{past * 100.0 / width}%"></span>
    }
  </span>
}

// Where a floor's time in the molds would have been without the cold spell.
view UsualBar(index: Size, scale: Scale) {
  usual = board.usual_outlooks.get(index) else return
  left = scale.percent(usual.pour.at else return)
  right = scale.percent(usual.molds.outlook.time() else return)

  <span class="usual" style.left="{left}%" style.width="{right - left}%"></span>
}

// The way that a set of molds takes from a lower floor to the pour that's waiting for it.
view MoldsRoute(story: Story, scale: Scale) {
  :molds_of(lender) = story.outlook.pour.wait else return
  from = board.stories.get(lender)?.outlook.molds_back else return
  to = story.outlook.pour.at else return

  <span
    class="route"
    style.left="{scale.percent(from)}%"
    style.width="{scale.percent(to) - scale.percent(from)}%"
    style.--floors-below={story.index - lender}
  ></span>
}
