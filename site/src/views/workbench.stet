// The outline, with the selected file beside it.
import icons { Icon }
import extra/panes { Pane, Panes }
import widgets/dialog
import ../navigation
import ./inspector { Inspector }
import ./outline { Outline }

const layout = [
  Pane { label: "Outline", least: 480 },
  Pane { label: "Selected file", size: 420, least: 340 },
]

fn has_room() -> Bool { Window.matches_media("(min-width: 64rem)") }

pub view Workbench() {
  var is_wide = has_room()

  task follow_the_window {
    loop {
      await Window.wait_for(["resize"])
      if has_room() == @is_wide { continue }
      @is_wide = not @is_wide
      navigation.close_sheet()
    }
  }

  if @is_wide {
    <Panes panes={layout}>
      view pane(index) {
        if index == 0 { <Outline/> } else { <Inspector/> }
      }
    </Panes>
  } else {
    <Outline/>
    if navigation.is_sheet_open { <InspectorSheet/> }
  }
}

view InspectorSheet() {
  <dialog.Sheet
    side={:right}
    aria-label="Selected file"
    class="inspector-sheet"
    on.close={navigation.close_sheet()}
  >
    <button class="ghost back" on.click={navigation.close_sheet()}>
      <Icon name={icons.arrow_left}/>"Back to the outline"
    </button>
    <Inspector/>
  </dialog.Sheet>
}
