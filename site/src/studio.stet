// The design that's being worked on, which is saved in the browser. Other files change it only
// through the functions here.
import storage
import extra/undo
import widgets/dialog
import widgets/toasts
import ./building { Building }
import ./design { Design, Example }
import ./shape { Shape }

var history = undo.History<Design>.new()

// The shape that a drag has got to. It shows everywhere, but isn't kept until the drag ends.
var draft: Shape? = none

// The sliders are replaced whenever this changes.
pub var drags_given_up = 0

// Undo is forgotten when another tab saves, since it would erase that tab's work.
live store = storage.slot("elevator-ride", design.office, on.outside_change: @history.clear())

pub live kept = @store.value
pub live shape = @draft else @kept.shape
pub live building = @kept.building
pub live can_undo = @history.can_undo()
pub live can_redo = @history.can_redo()

task report_unreadable {
  run while @store.is_unreadable

  toasts.show(
    "Your saved design couldn't be read, so this is an example.",
    kind: :error,
    duration: 0s,
  )
}

pub fn preview(drawn: Shape) { @draft = drawn }

pub fn drop_preview() {
  if @draft is not none { @drags_given_up += 1 }
  @draft = none
}

pub fn keep_preview() {
  if @draft is some(drawn) { set_shape(drawn) }
}

pub fn set_shape(drawn: Shape) { set_design(Design { ..@kept, shape: drawn }) }

pub fn set_building(changed: Building) { set_design(Design { ..@kept, building: changed }) }

// This is the only way to replace the whole design. Undo doesn't outlast a reload, so it asks
// before replacing anything but an example, and returns false if the answer is no.
pub fn replace_design(other: Design) -> Bool {
  is_own_work = Example.all.all(example => example.design() != @kept)
  if is_own_work and not await agrees_to_replace() { return false }
  set_design(other)
  true
}

fn agrees_to_replace() -> Bool {
  await dialog.confirm(
    "Replace your design?",
    detail: "Undo can bring it back only until the page is reloaded. To keep it, download it first.",
    accept: "Replace",
    is_destructive: true,
  )
}

fn set_design(changed: Design) {
  @draft = none
  if changed == @kept { return }
  @history.record(@kept)
  @store.set(changed)
}

pub fn undo_change() {
  var earlier = copy @kept
  if @history.undo(edit earlier) { @store.set(earlier) }
}

pub fn redo_change() {
  var later = copy @kept
  if @history.redo(edit later) { @store.set(later) }
}
