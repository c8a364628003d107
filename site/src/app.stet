// Projects when each floor of a tower can give up its molds and props.
import ./store
import ./views/chart { Chart }

view Page() {
  <div class="page">
    <header class="top">
      <hgroup>
        <p>"Formwork removal"</p>
        <h1>{store.job.name}</h1>
      </hgroup>
    </header>
    <main><Chart/></main>
  </div>
}
