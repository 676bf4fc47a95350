import ./store
import ./views/tables_tab { TablesTab }
import ./views/tokens { Meeple }

view Page() {
  <div class="app">
    <header class="masthead">
      <Meeple/>
      <hgroup>
        <p>"Playtest Day Tables"</p>
        <h1>{store.day.title}</h1>
      </hgroup>
    </header>
    <main><TablesTab/></main>
  </div>
}
