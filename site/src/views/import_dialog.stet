// Takes readings from a file or from pasted text, and says what it found before it adds any.
import uploads
import ../rules/log_file { Import, Unit }
import ../rules/temperature_log { Reading }
import ../site_clock { time_text }
import ./form_dialog { FormDialog }

data Chosen { name: Text, text: Text }

pub view ImportDialog(title: Str, on.add: List<Reading>, on.close) {
  var pasted = ""
  var file: Chosen? = none
  var chosen_unit: Unit? = none
  var problem: Text? = none

  live text: Text = @file?.text else @pasted
  live unit = if @chosen_unit is some(chosen) { some(chosen) } else { log_file.stated_unit(@text) }
  live found =
    @unit.map(it => log_file.read(@text, it, site_clock.now, at => site_clock.from_local(at)))

  action open(files: List<File>) {
    restart if running

    first = files.first() else return
    @problem = "That file couldn't be read."
    bytes = await Files.read_bytes(first) else return

    // Older loggers write the degree sign as one byte.
    contents: Text = bytes.utf8() else bytes.replace([0xB0], "°").utf8_lossy()
    (@file, @chosen_unit, @problem) =
      (Chosen { name: Files.name(first), text: contents }, none, none)
  }

  // A unit that was chosen for some earlier text mustn't overrule one that this text names.
  fn notice_new_text() {
    @problem = none
    if log_file.stated_unit(@pasted) is not none { @chosen_unit = none }
  }

  fn add() {
    match @found {
      _ if @text.is_blank() => @problem = "Paste some readings, or choose a file."
      none => @problem = "Say whether these are in °C or °F."
      some(ready) if ready.readings.is_empty() => @problem = "There are no readings to add."
      some(ready) => on.add(ready.readings)
    }
  }

  <FormDialog
    title={title}
    accept="Add readings"
    problem={@problem}
    on.accept={add()}
    on.close={on.close()}
  >
    <uploads.DropZone class="stack" on.files={open(value)}>
      if @file is some(chosen) {
        <p class="row">
          <b>{chosen.name}</b>
          <button type="button" class="link" on.click={@file = none}>"Paste instead"</button>
        </p>
      } else {
        <textarea
          aria-label="Readings"
          placeholder="2027-01-08 06:00, 7.5\n2027-01-08 07:00, 7.9"
          value={edit @pasted}
          on.input={notice_new_text()}
        ></textarea>
      }
      <small class="muted">
        "Each line has a date, written year first, a time, and then a temperature. Times are this device's unless they have an offset."
      </small>
      <div class="row">
        <uploads.FileButton accept=".csv,.txt,.tsv" multiple={false} on.files={open(value)}>
          "Choose a file"
        </uploads.FileButton>
        <div class="segmented end" role="group" aria-label="Unit">
          for choice in Unit.all {
            <button
              type="button"
              aria-pressed={@unit == choice}
              on.click={(@chosen_unit, @problem) = (choice, none)}
            >
              {choice.label}
            </button>
          }
        </div>
      </div>
    </uploads.DropZone>
    if @found is some(preview) and not @text.is_blank() { <Preview found={preview}/> }
  </FormDialog>
}

view Preview(found: Import) {
  temperatures = found.readings.map(it => it.celsius)

  <ul class="preview" role="status">
    if found.readings.first() is some(first) and found.readings.last() is some(last) {
      <li>
        "{found.readings.size.with_noun("reading", "readings")}, from {time_text(first.at)} to {time_text(last.at)}."
      </li>
      <li>
        "The coldest is {temperatures.min() else first.celsius} °C, and the warmest {temperatures.max() else first.celsius} °C."
      </li>
    } else {
      <li>"No readings were found."</li>
    }
    if found.in_future > 0 {
      <li class="danger">
        "Left out: {found.in_future.with_noun("line", "lines")} from the future. A forecast isn't a reading."
      </li>
    }
    if found.unreadable > 0 {
      <li class="danger">
        "Left out: {found.unreadable.with_noun("line", "lines")} that couldn't be read."
      </li>
    }
  </ul>
}
