// The page's frame: its bar, the screen that's on show, and whatever floats above them.
import site
import widgets/dialog
import widgets/shortcuts { Command }
import widgets/tabs
import widgets/toasts
import widgets/tooltips
import ./focus
import ./forms/dialogs { Dialogs }
import ./state
import ./views/saved_screen { SavedScreen }
import ./views/top_bar { TopBar }
import ./views/workbench { Workbench }
import ./views/zones_screen { ZonesScreen }

const config = site.Config { base: "./" }

type Shortcut = undo | redo | look_up

const commands = [
  Command { id: Shortcut.undo, label: "Undo", keys: "mod+z" },
  Command { id: Shortcut.redo, label: "Redo", keys: "mod+shift+z" },
  Command { id: Shortcut.look_up, label: "Look up a name", keys: "mod+k" },
]

fn run(shortcut: Shortcut) {
  match shortcut {
    :undo => state.undo()
    :redo => state.redo()
    :look_up => {
      focus.go_to(:outline)
      Window.focus("lookup")
    }
  }
}

view Page() {
  var listener = shortcuts.Listener()

  <div
    class="app"
    on.keydown={if @listener.press(event, commands) is some(shortcut) { run(shortcut) }}
  >
    <TopBar/>
    if state.is_unreadable {
      <p class="alert warning" role="alert">
        "What was saved in this browser couldn't be read, so this is the sample."
      </p>
    }
    if state.has_save_failed {
      <p class="alert danger" role="alert">
        "This browser couldn't save your last change. Download what you need before you leave."
      </p>
    }
    <main>
      <tabs.Panel id="screens">
        match focus.screen {
          :outline => <Workbench/>
          :saved => <SavedScreen/>
          :zones => <ZonesScreen/>
        }
      </tabs.Panel>
    </main>
    <Dialogs/>
    <dialog.ConfirmDialog/>
    <toasts.ToastList/>
    <tooltips.Tooltips/>
  </div>
}
