// Projects when each floor of a tower can give up its molds and props.
import widgets/dialog
import widgets/tabs
import widgets/toasts
import widgets/tooltips
import ./board
import ./copier { BrowserCopier, Copier }
import ./store
import ./views/chart { Chart }
import ./views/floor_panel { FloorPanel }
import ./views/forecast_editor { ForecastEditor }
import ./views/log_editor { LogEditor }
import ./views/plan_settings { PlanSettings }
import ./views/schedule { Schedule }
import ./views/rule_builder { RuleBuilder }
import ./views/small_tower { SmallTower }
import ./views/summary { Summary }
import ./views/toolbar { Toolbar }
import ./views/warnings { Warnings }

with Copier = BrowserCopier {}

table Screen   | label: Str {
  tower        | "Tower"
  conditions   | "Conditions"
  temperatures | "Temperatures"
  schedule     | "Schedule"
}

var screen = Screen.tower

view Page() {
  <div class="page">
    <header class="top">
      <hgroup>
        <p>
          "Formwork removal"
          if store.job.is_example { " " <b class="example">"Made-up example"</b> }
        </p>
        <h1>{store.job.name}</h1>
      </hgroup>
      <tabs.Tabs
        id="screens"
        aria-label="Screens"
        items={Screen.all}
        selected={@screen}
        on.select={@screen = value}
      >
        view label(item) { {item.label} }
      </tabs.Tabs>
      <Toolbar on.new_tower={@screen = :conditions}/>
    </header>
    <main>
      <Warnings/>
      <Summary/>
      <tabs.Panel id="screens" class="workbench">
        match @screen {
          :tower => {
            <Chart/>
            <FloorPanel story={board.selected}/>
          }
          :conditions => {
            <RuleBuilder/>
            <SmallTower/>
          }
          :temperatures => {
            <LogEditor/>
            <ForecastEditor/>
          }
          :schedule => {
            <Schedule/>
            <PlanSettings/>
          }
        }
      </tabs.Panel>
    </main>
    <footer class="muted">
      "Only what has been recorded can meet a condition. Projected dates are for planning, and removal is still the engineer's call. Everything is kept in this browser."
    </footer>
    <dialog.ConfirmDialog/>
    <toasts.ToastList/>
    <tooltips.Tooltips/>
  </div>
}
