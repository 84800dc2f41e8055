import widgets/shortcuts { Command }
import widgets/tabs
import widgets/tooltips
import ./screens { Screen }
import ./state
import ./trying
import ./words
import ./views/crew_sheet { CrewSheet }
import ./views/fleet { Fleet }
import ./views/legs { Legs }
import ./views/masthead { Masthead }
import ./views/messages { Messages }
import ./views/pilots { Pilots }
import ./views/stray_presses { drop_stray_presses }
import ./views/toolbar { Toolbar }

type Shortcut = undo | redo | cancel_swap

const commands = [
  Command { id: Shortcut.undo, label: "Undo", keys: "mod+z" },
  Command { id: Shortcut.redo, label: "Redo", keys: "mod+shift+z" },
  Command { id: Shortcut.cancel_swap, label: "Cancel the swap", keys: "escape" },
]

view Page() {
  var keys = shortcuts.Listener()

  <div
    on.mount={drop_stray_presses()}
    on.keydown={if @keys.press(event, commands) is some(shortcut) { run(shortcut) }}
  >
    <Masthead/>
    <div class="controls">
      <tabs.Tabs
        id="screens"
        aria-label="Screens"
        items={Screen.all}
        selected={screens.current}
        on.select={screens.show(value)}
      >
        view label(choice) { {choice.label} }
      </tabs.Tabs>
      <Toolbar/>
    </div>
    <main>
      if state.is_unreadable {
        <p class="alert warning">
          "The tour that was saved in this browser can't be read, so this is the sample."
        </p>
      }
      <tabs.Panel id="screens">
        match screens.current {
          :sheet => <CrewSheet/>
          :legs => <Legs/>
          :aircraft => <Fleet/>
          :pilots => <Pilots/>
        }
      </tabs.Panel>
    </main>
    <footer>"{words.warnings} The sample's aircraft and their figures are invented."</footer>
    <Messages/>
    <tooltips.Tooltips/>
  </div>
}

fn run(shortcut: Shortcut) {
  match shortcut {
    :undo => state.go_back()
    :redo => state.go_forward()
    :cancel_swap => trying.cancel()
  }
}
