import widgets/tooltips
import ./views/outline { Outline }

view Page() {
  <div class="app">
    <header class="masthead">
      <hgroup>
        <h1>"Copies Made From Copies"</h1>
        <p>"What each file has lost, and which could never be made again"</p>
      </hgroup>
    </header>
    <main><Outline/></main>
    <tooltips.Tooltips/>
  </div>
}
