// The design that's being worked on, which is saved in the browser. Other files change it only
// through the functions here.
import storage
import extra/undo
import widgets/dialog
import widgets/toasts
import ./building { Building }
import ./design { Design, Example }
import ./doors { Doors }
import ./shape { Limits, Shape }

// An edit keeps this number. It changes when a design is opened, or another tab changes the floors,
// since there's then no telling which floor is which.
pub var edition = 0

data Version { design: Design, edition: Int }

// No step is ever too old to undo, since it may be all that's left of a design that was replaced.
var history = undo.History<Version>.new(max_steps: Size.largest())

// The shape that a drag has got to. It shows everywhere, but isn't kept until the drag ends.
var draft: Shape? = none

// The shape before a run of key presses on a limit's slider. Any other change ends the run.
var before_run: Shape? = none

// The sliders are replaced whenever this changes.
pub var drags_given_up = 0

live store = storage.slot("elevator-ride", design.office, on.outside_change: hear_other_tab())

// The floors as they were before any change that another tab has just made.
var known_building = @store.value.building

// Undo is forgotten when another tab saves, since it would erase that tab's work.
fn hear_other_tab() {
  @history.clear()
  end_run()
  if @building != @known_building { @edition += 1 }
  @known_building = @building
}

pub live kept = @store.value
pub live shape = @draft else @kept.shape
pub live building = @kept.building
pub live door_times = @kept.doors
pub live can_undo = @history.can_undo()
pub live can_redo = @history.can_redo()

task report_unreadable {
  run while @store.is_unreadable

  toasts.show(
    "Your saved design couldn't be read, so this is an example.",
    kind: :error,
    duration: 0s,
  )
}

pub fn preview(drawn: Shape) { @draft = drawn }

pub fn drop_preview() {
  if @draft is not none { @drags_given_up += 1 }
  @draft = none
}

pub fn keep_preview() {
  if @draft is some(drawn) { set_shape(drawn) }
}

pub fn set_shape(drawn: Shape) { set_design(Design { ..@kept, shape: drawn }) }

// One step of a run. It's kept at once, but a limit that comes back brings the curves back with it.
pub fn step_limits(limits: Limits) {
  before = copy (@before_run else @kept.shape)
  set_shape(before.with_limits(limits))
  @before_run = before
}

pub fn end_run() { @before_run = none }

pub fn set_building(changed: Building) { set_design(Design { ..@kept, building: changed }) }

pub fn set_doors(changed: Doors) { set_design(Design { ..@kept, doors: changed }) }

// This is the only way to replace the whole design. Undo doesn't outlast a reload, so it asks
// before replacing anything but an example, and returns false if the answer is no.
pub fn replace_design(other: Design) -> Bool {
  is_own_work = Example.all.all(example => example.design() != @kept)
  if is_own_work and not await agrees_to_replace() { return false }
  set_design(other, is_opened: true)
  true
}

fn agrees_to_replace() -> Bool {
  await dialog.confirm(
    "Replace your design?",
    detail: "Undo can bring it back only until the page is reloaded. To keep it, download it first.",
    accept: "Replace",
    is_destructive: true,
  )
}

live version = Version { design: @kept, edition: @edition }

fn set_design(changed: Design, is_opened: Bool = false) {
  @draft = none
  if changed == @kept { return }
  @history.record(@version)
  save(Version { design: changed, edition: if is_opened { @edition + 1 } else { @edition } })
}

fn save(changed: Version) {
  end_run()
  @edition = changed.edition
  @known_building = changed.design.building
  @store.set(changed.design)
}

pub fn undo_change() {
  var earlier = copy @version
  if @history.undo(edit earlier) { save(earlier) }
}

pub fn redo_change() {
  var later = copy @version
  if @history.redo(edit later) { save(later) }
}
