// The page's title, its tabs and the buttons that act on the whole workspace.
import browser
import icons { Icon }
import widgets/dialog
import widgets/menus { Menu, MenuItem }
import widgets/tabs

import ../focus { Screen }
import ../forms/current
import ../report/write_up { write_up }
import ../state
import ./parts { Tag }

pub view TopBar() {
  <header class="top">
    <h1><Icon name={icons.list_tree}/>"Domain Names and Handoffs"</h1>
    <tabs.Tabs
      id="screens"
      aria-label="Screens"
      items={Screen.all}
      selected={focus.screen}
      on.select={focus.go_to(value)}
    >
      view label(screen) { <TabLabel screen={screen}/> }
    </tabs.Tabs>
    <div class="tools">
      <button
        class="ghost icon"
        aria-label="Undo"
        data-tip="Undo"
        disabled={not state.can_undo}
        on.click={state.undo()}
      >
        <Icon name={icons.undo_2}/>
      </button>
      <button
        class="ghost icon"
        aria-label="Redo"
        data-tip="Redo"
        disabled={not state.can_redo}
        on.click={state.redo()}
      >
        <Icon name={icons.redo_2}/>
      </button>
      <MoreMenu/>
      <button class="primary" aria-label="Paste records" on.click={current.open(:paste)}>
        <Icon name={icons.clipboard_paste}/>
        <span>"Paste"<span class="wide-only">" records"</span></span>
      </button>
    </div>
  </header>
}

view TabLabel(screen: Screen) {
  changes = state.report.saved_changes().size

  {screen.label}
  if screen == :saved and changes > 0 { <Tag tone="warning">"{changes} changed"</Tag> }
}

view MoreMenu() {
  <Menu class="ghost icon" aria-label="More">
    view label() { <Icon name={icons.ellipsis}/> }
    <MenuItem on.click={download_report()}>"Download the report"</MenuItem>
    <MenuItem on.click={show_sample()}>"Start over with the sample"</MenuItem>
  </Menu>
}

fn download_report() {
  text =
    write_up(state.domains, state.plan, state.played.refusals, state.report, state.auto_ttl_zones)
  Files.download(File([text], "dns-plan.md"))
}

// Undo doesn't outlast a reload, so someone's own records aren't thrown away unasked.
action show_sample() {
  skip if running

  is_agreed = state.is_sample
    or await dialog.confirm(
      "Replace your records with the sample?",
      detail: "Your plan and saved names go too. Undo brings them back until you leave the page.",
      accept: "Replace them",
      is_destructive: true,
    )

  if not is_agreed { return }
  state.restore_sample()
  focus.start_over()
}
