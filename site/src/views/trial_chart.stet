// How long a stage's conditions take at a few steady temperatures, and which is the last to be met.
import ../rules/calendar { minutes_per_day }
import ../rules/conditions { Rules, Stage }
import ../rules/temperature_log { Celsius }
import ../rules/trial { release_at }
import ../words

const temperatures = [25, 15, 10, 5, 2]

pub view TrialChart(rules: Rules, stage: Stage) {
  live trials =
    temperatures.map(degrees => (degrees, release_at(rules, stage, Celsius.units(degrees * 10))))
  live longest = @trials.filter_map(((_, release)) => release.outlook.time()).max() else 1

  <figure>
    <figcaption>
      "Days after the pour, at a steady temperature"
      if stage == :props { ", with no floor above" }
    </figcaption>
    for (degrees, release) in @trials key degrees {
      <div class="trial" data-kind={words.kind_of(release.cause).name}>
        <span>"{degrees} °C"</span>
        <div>
          if release.outlook.time() is some(minutes) {
            <i style.width="{F64(minutes) * 60.0 / F64(@longest)}%"></i>
            <b>{(F64(minutes) / F64(minutes_per_day)).to_fixed(1)}</b>
          } else {
            <b>{words.outlook_text(release.outlook)}</b>
          }
          <small>{words.cause_name(release.cause)}</small>
        </div>
      </div>
    }
  </figure>
}
