// The top of the page.
import icons { Icon }
import widgets/tabs
import ../collection
import ../commands
import ../navigation { Screen }
import ./collection_menu { CollectionMenu }

pub view Masthead() {
  <header class="masthead">
    <hgroup>
      <h1>"Copies Made From Copies"</h1>
      <p>"What each file has lost, and which can’t be made again"</p>
    </hgroup>
    <tabs.Tabs
      id="screens"
      aria-label="Screens"
      items={Screen.all}
      selected={navigation.screen}
      on.select={navigation.go_to(value)}
    >
      view label(screen) {
        {screen.label}
        waiting = collection.plan.jobs.size + collection.plan.beyond_reach.size
        if screen == :plan and waiting > 0 { <span class="count">"{waiting}"</span> }
      }
    </tabs.Tabs>
    <div class="tools">
      <Tool label="Undo" disabled={not collection.can_undo} on.click={commands.run(:undo)}>
        <Icon name={icons.undo_2}/>
      </Tool>
      <Tool label="Redo" disabled={not collection.can_redo} on.click={commands.run(:redo)}>
        <Icon name={icons.redo_2}/>
      </Tool>
      <Tool label="Find a file" on.click={commands.run(:find)}><Icon name={icons.search}/></Tool>
      <Tool label="How it works" on.click={commands.run(:help)}><Icon name={icons.info}/></Tool>
      <CollectionMenu/>
    </div>
  </header>
}

view Tool(label: Str, children: view(), ...button) {
  <button class="ghost icon" aria-label={label} data-tip={label} ...>children()</button>
}
