// The commands at the top of the page.
import icons { Icon }
import widgets/menus
import widgets/shortcuts
import ./design { Example }
import ./editor
import ./playback
import ./studio

type Command = undo | redo

const commands = [
  shortcuts.Command { id: Command.undo, label: "Undo", keys: "mod+z" },
  shortcuts.Command { id: Command.redo, label: "Redo", keys: "mod+shift+z" },
]

var listener = shortcuts.Listener()

pub fn hear_key(event: KeyEvent) {
  if event.key == "Escape" { editor.cancel_drag() }
  if @listener.press(event, commands) is some(command) { run(command) }
}

fn run(command: Command) {
  editor.cancel_drag()
  match command {
    :undo => studio.undo_change()
    :redo => studio.redo_change()
  }
}

fn open(example: Example) {
  studio.set_design(example.design())
  playback.choose(0, studio.building.top())
}

pub view Toolbar() {
  <div class="toolbar">
    <button
      class="ghost icon"
      aria-label="Undo"
      data-tip="Undo"
      disabled={not studio.can_undo}
      on.click={run(:undo)}
    >
      <Icon name={icons.undo_2}/>
    </button>
    <button
      class="ghost icon"
      aria-label="Redo"
      data-tip="Redo"
      disabled={not studio.can_redo}
      on.click={run(:redo)}
    >
      <Icon name={icons.redo_2}/>
    </button>
    <menus.Menu class="ghost">
      view label() {
        <Icon name={icons.building_2}/>
        "Examples"
      }
      for example in Example.all {
        <menus.MenuItem on.click={open(example)}>{example.label}</menus.MenuItem>
      }
    </menus.Menu>
  </div>
}
