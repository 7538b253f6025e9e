// The main screen's panes.
import extra/panes { Pane, Panes }
import ./name_pane { NamePane }
import ./outline_pane { OutlinePane }

const layout = [
  Pane { label: "Outline", size: 420, least: 280 },
  Pane { label: "Lookup", least: 340 },
]

pub view Workbench() {
  <Panes panes={layout}>
    view pane(index) {
      if index == 0 { <OutlinePane/> } else { <NamePane/> }
    }
  </Panes>
}
