// The design that's being worked on, which is saved in the browser. Other files change it only
// through the functions here.
import storage
import extra/undo
import widgets/dialog
import widgets/toasts
import ./building { Building }
import ./design { Design, Example }
import ./doors { Doors }
import ./shape { Shape }
import ./versions { Cause, Version }

// No step is ever too old to undo, since it may be all that's left of a design that was replaced.
var history = undo.History<Version>.new(max_steps: Size.largest())

// The shape that a drag has got to. It shows everywhere, but isn't kept until the drag ends.
var draft: Shape? = none

// This counts every change to the design, including an Undo, a Redo and another tab's.
pub var change_count = 0

live store = storage.slot("elevator-ride", design.office, on.outside_change: hear_other_tab())

var version = Version { design: @store.value }

tested claim @version.design == @kept

// Undo is forgotten when another tab saves, since it would erase that tab's work.
fn hear_other_tab() {
  @history.clear()
  @change_count += 1
  @version = @version.next(@kept, :other_tab)
}

pub live kept = @store.value
pub live shape = @draft else @kept.shape
pub live building = @kept.building
pub live lineup = @version.lineup
pub live door_times = @kept.doors
pub live can_undo = @history.can_undo()
pub live can_redo = @history.can_redo()

task report_unreadable {
  run while @store.is_unreadable

  toasts.show(
    "Your saved design couldn't be read, so this is an example.",
    kind: :error,
    duration: 0s,
  )
}

pub fn preview(drawn: Shape) { @draft = drawn }

// Returns false if there was none.
pub fn drop_preview() -> Bool { @draft.take() is not none }

pub fn keep_preview() {
  if @draft is some(drawn) { set_shape(drawn) }
}

pub fn set_shape(drawn: Shape) { set_design(Design { ..@kept, shape: drawn }) }

pub fn set_building(changed: Building) { set_design(Design { ..@kept, building: changed }) }

pub fn set_doors(changed: Doors) { set_design(Design { ..@kept, doors: changed }) }

// This is the only way to replace the whole design. Undo doesn't outlast a reload, so it asks
// before replacing anything but an example, and returns false if the answer is no.
pub fn replace_design(other: Design) -> Bool {
  is_own_work = Example.all.all(example => example.design() != @kept)
  if is_own_work and not await agrees_to_replace() { return false }
  set_design(other, cause: :opened)
  true
}

fn agrees_to_replace() -> Bool {
  await dialog.confirm(
    "Replace your design?",
    detail: "Undo can bring it back only until the page is reloaded. To keep it, download it first.",
    accept: "Replace",
    is_destructive: true,
  )
}

fn set_design(changed: Design, cause: Cause = :edited) {
  @draft = none
  if changed == @kept { return }
  @history.record(@version)
  save(@version.next(changed, cause))
}

fn save(changed: Version) {
  @change_count += 1
  @version = changed
  @store.set(changed.design)
}

pub fn undo_change() {
  var earlier = copy @version
  if @history.undo(edit earlier) { save(earlier) }
}

pub fn redo_change() {
  var later = copy @version
  if @history.redo(edit later) { save(later) }
}
