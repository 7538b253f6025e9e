// The main screen's panes, which are side by side if there's room and stacked if there isn't.
import extra/panes { Pane, Panes }
import ./name_pane { NamePane }
import ./outline_pane { OutlinePane }
import ./plan_pane { PlanPane }

const layout = [
  Pane { label: "Outline", size: 390, least: 280 },
  Pane { label: "Lookup", least: 340 },
  Pane { label: "Plan", size: 340, least: 280 },
]

const wide_window = "(min-width: 960px)"

var is_wide = Window.matches_media(wide_window)

task follow_width {
  loop {
    await Window.wait_for(["resize"])
    @is_wide = Window.matches_media(wide_window)
  }
}

pub view Workbench() {
  if @is_wide {
    <Panes panes={layout}>
      view pane(index) {
        match index {
          0 => <OutlinePane/>
          1 => <NamePane/>
          else => <PlanPane/>
        }
      }
    </Panes>
  } else {
    <div class="stacked"><OutlinePane/><NamePane/><PlanPane/></div>
  }
}
