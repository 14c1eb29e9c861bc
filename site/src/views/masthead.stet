// The top of the page.
import icons { Icon }
import widgets/tabs
import ../collection
import ../navigation { Screen }
import ./collection_menu { CollectionMenu }

pub view Masthead() {
  <header class="masthead">
    <hgroup>
      <h1>"Copies Made From Copies"</h1>
      <p>"What each file has lost, and which can’t be made again"</p>
    </hgroup>
    <tabs.Tabs
      id="screens"
      aria-label="Screens"
      items={Screen.all}
      selected={navigation.screen}
      on.select={navigation.go_to(value)}
    >
      view label(screen) {
        {screen.label}
        waiting = collection.plan.jobs.size + collection.plan.beyond_reach.size
        if screen == :plan and waiting > 0 { <span class="count">"{waiting}"</span> }
      }
    </tabs.Tabs>
    <div class="tools">
      <button
        class="ghost icon"
        aria-label="Undo"
        data-tip="Undo"
        disabled={not collection.can_undo}
        on.click={collection.step_back()}
      >
        <Icon name={icons.undo_2}/>
      </button>
      <button
        class="ghost icon"
        aria-label="Redo"
        data-tip="Redo"
        disabled={not collection.can_redo}
        on.click={collection.step_forward()}
      >
        <Icon name={icons.redo_2}/>
      </button>
      <CollectionMenu/>
    </div>
  </header>
}
