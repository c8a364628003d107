// A log's readings, newest first, to check or to erase.
import fields
import extra/data_table
import ../rules/temperature_log { Celsius, TemperatureLog }
import ../site_clock

data Row { at: Moment, celsius: Celsius }
Row is fields.Fields

pub view ReadingsTable(log: TemperatureLog, on.erase: Set<Int>) {
  var query = data_table.Query { page_size: 10 }

  live columns = [
    data_table.column("at", "Taken"),
    data_table.column("celsius", "Temperature", numeric: true),
  ]
  live rows = log.readings.map(it => Row { at: site_clock.moment_of(it.at), celsius: it.celsius })
  live table = data_table.table(
    @rows,
    row => "{row.at.ms()}",
    @columns,
    @query,
    default_sort: "-at",
    selectable: true,
    on.query: @query = value,
  )

  fn erase(chosen: [Row]) {
    on.erase(Set.of(chosen.map(row => site_clock.minute_of(row.at))))
    @table.clear_selection()
  }

  <data_table.Table table={@table} label="Readings" cards={false}>
    view cell(row, field) {
      if field == "at" {
        {site_clock.time_text(site_clock.minute_of(row.at))}
      } else {
        "{row.celsius} °C"
      }
    }
  </data_table.Table>
  <data_table.Footer table={@table}/>
  <div class="row">
    <button disabled={@table.selected.is_empty()} on.click={erase(@table.selected_rows())}>
      "Erase selected"
    </button>
    <button class="ghost" on.click={erase(@rows)}>"Erase all"</button>
  </div>
}
