import icons { Icon }
import widgets/shortcuts { Command }
import widgets/tabs
import widgets/toasts
import widgets/tooltips
import ./focus { Screen }
import ./forms/current
import ./forms/dialogs { Dialogs }
import ./state
import ./views/parts { Tag }
import ./views/saved_screen { SavedScreen }
import ./views/workbench { Workbench }
import ./views/zones_screen { ZonesScreen }

type Shortcut = undo | redo

const commands = [
  Command { id: Shortcut.undo, label: "Undo", keys: "mod+z" },
  Command { id: Shortcut.redo, label: "Redo", keys: "mod+shift+z" },
]

fn run(shortcut: Shortcut) {
  match shortcut {
    :undo => state.undo()
    :redo => state.redo()
  }
}

view Page() {
  var listener = shortcuts.Listener()

  <div
    class="app"
    on.keydown={if @listener.press(event, commands) is some(shortcut) { run(shortcut) }}
  >
    <header class="top">
      <h1><Icon name={icons.list_tree}/>"Domain Names and Handoffs"</h1>
      <tabs.Tabs
        id="screens"
        aria-label="Screens"
        items={Screen.all}
        selected={focus.screen}
        on.select={focus.go_to(value)}
      >
        view label(screen) { <TabLabel screen={screen}/> }
      </tabs.Tabs>
      <Tools/>
    </header>
    <main>
      <tabs.Panel id="screens">
        match focus.screen {
          :outline => <Workbench/>
          :saved => <SavedScreen/>
          :zones => <ZonesScreen/>
        }
      </tabs.Panel>
    </main>
    <Dialogs/>
    <toasts.ToastList/>
    <tooltips.Tooltips/>
  </div>
}

view TabLabel(screen: Screen) {
  changes = state.report.saved_changes().size

  {screen.label}
  if screen == :saved and changes > 0 { <Tag tone="warning">"{changes} changed"</Tag> }
}

view Tools() {
  <div class="tools">
    <button
      class="ghost icon"
      aria-label="Undo"
      data-tip="Undo"
      disabled={not state.can_undo}
      on.click={state.undo()}
    >
      <Icon name={icons.undo_2}/>
    </button>
    <button
      class="ghost icon"
      aria-label="Redo"
      data-tip="Redo"
      disabled={not state.can_redo}
      on.click={state.redo()}
    >
      <Icon name={icons.redo_2}/>
    </button>
    <button class="primary" on.click={current.open(:paste)}>
      <Icon name={icons.clipboard_paste}/>"Paste records"
    </button>
  </div>
}
