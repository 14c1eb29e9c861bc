import widgets/tooltips
import ./views/workbench { Workbench }

view Page() {
  <div class="app">
    <header class="masthead">
      <hgroup>
        <h1>"Copies Made From Copies"</h1>
        <p>"What each file has lost, and which could never be made again"</p>
      </hgroup>
    </header>
    <main><Workbench/></main>
    <tooltips.Tooltips/>
  </div>
}
