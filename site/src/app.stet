// Projects when each floor of a tower can give up its molds and props.
import widgets/toasts
import widgets/tooltips
import ./board
import ./views/toolbar { Toolbar }
import ./store
import ./views/summary { Summary }
import ./views/warnings { Warnings }
import ./views/floor_panel { FloorPanel }
import ./views/chart { Chart }

view Page() {
  <div class="page">
    <header class="top">
      <hgroup>
        <p>"Formwork removal"</p>
        <h1>{store.job.name}</h1>
      </hgroup>
      <Toolbar/>
    </header>
    <Warnings/>
    <Summary/>
    <main class="workbench"><Chart/><FloorPanel story={board.selected}/></main>
    <toasts.ToastList/>
    <tooltips.Tooltips/>
  </div>
}
