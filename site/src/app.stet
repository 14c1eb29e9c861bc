import widgets/toasts
import widgets/tooltips
import ./collection
import ./views/masthead { Masthead }
import ./views/workbench { Workbench }

view Page() {
  <div class="app">
    <Masthead/>
    if collection.is_unreadable {
      <p class="alert danger" role="alert">
        "The collection that was saved in this browser couldn’t be read, so this is the sample."
      </p>
    }
    <main><Workbench/></main>
    <toasts.ToastList/>
    <tooltips.Tooltips/>
  </div>
}
