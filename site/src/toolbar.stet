// The commands at the top of the page.
import browser
import icons { Icon }
import json
import uploads
import widgets/menus
import widgets/shortcuts
import widgets/toasts
import ./design { Design, Example }
import ./editor
import ./playback
import ./reports
import ./studio

type Command = undo | redo

const commands = [
  shortcuts.Command { id: Command.undo, label: "Undo", keys: "mod+z" },
  shortcuts.Command { id: Command.redo, label: "Redo", keys: "mod+shift+z" },
]

var listener = shortcuts.Listener()

pub fn hear_key(event: KeyEvent) {
  if event.key == "Escape" { editor.cancel_drag() }
  if @listener.press(event, commands) is some(command) { run(command) }
}

fn run(command: Command) {
  editor.cancel_drag()
  match command {
    :undo => studio.undo_change()
    :redo => studio.redo_change()
  }
}

action open(opened: Design) {
  queue if running

  if await studio.replace_design(opened) { playback.choose_bottom_to_top() }
}

action open_file(file: File) {
  queue if running

  text = await Files.read_text(file)
  if json.try_decode<Design>(text else "") is some(opened) {
    open(opened)
  } else {
    toasts.show("That file isn't a valid design, so nothing has changed.", kind: :warning)
  }
}

fn download(name: Str, text: Str) { Files.download(File([text], name)) }

pub view Toolbar() {
  <div class="toolbar">
    <button
      class="ghost icon"
      aria-label="Undo"
      data-tip="Undo"
      disabled={not studio.can_undo}
      on.click={run(:undo)}
    >
      <Icon name={icons.undo_2}/>
    </button>
    <button
      class="ghost icon"
      aria-label="Redo"
      data-tip="Redo"
      disabled={not studio.can_redo}
      on.click={run(:redo)}
    >
      <Icon name={icons.redo_2}/>
    </button>
    <menus.Menu class="ghost">
      view label() {
        <Icon name={icons.building_2}/>
        "Examples"
      }
      for example in Example.all {
        <menus.MenuItem on.click={open(example.design())}>{example.label}</menus.MenuItem>
      }
    </menus.Menu>
    <uploads.FileButton
      class="ghost"
      accept=".json"
      multiple={false}
      on.files={for file in value { open_file(file) }}
    >
      <Icon name={icons.folder_open}/>
      "Open"
    </uploads.FileButton>
    <Downloads/>
  </div>
}

view Downloads() {
  <menus.Menu class="ghost">
    view label() {
      <Icon name={icons.download}/>
      "Download"
    }
    <menus.MenuItem on.click={download("trip-times.csv", reports.trip_times(studio.kept))}>
      "All trip times (CSV)"
    </menus.MenuItem>
    <menus.MenuItem on.click={download("late-calls.csv", reports.late_calls(studio.kept))}>
      "All late calls (CSV)"
    </menus.MenuItem>
    <menus.MenuItem on.click={download("elevator-ride.json", json.encode(studio.kept))}>
      "This design, to open later"
    </menus.MenuItem>
  </menus.Menu>
}
