// The outline, with the selected file beside it.
import extra/panes { Pane, Panes }
import ./inspector { Inspector }
import ./outline { Outline }

const layout = [
  Pane { label: "Outline", least: 480 },
  Pane { label: "Selected file", size: 420, least: 340 },
]

pub view Workbench() {
  <Panes panes={layout}>
    view pane(index) {
      if index == 0 { <Outline/> } else { <Inspector/> }
    }
  </Panes>
}
