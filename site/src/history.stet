// Each change to the painter's own painting, as a step for Undo and Redo.
import extra/undo { History }
import ./painting { Painting }
import ./saving { Version }
import ./stroke { Stroke }

var steps = History<Version>.new(max_steps: 200)

pub live can_undo = @steps.can_undo()
pub live can_redo = @steps.can_redo()

pub fn add(stroke: Stroke) {
  @steps.record(saving.current_version())
  saving.add(stroke)
}

// `known` is the painting that the painter means to replace.
pub fn replace(take known: Painting, next: Painting) {
  @steps.record(saving.backed_up(known))
  saving.replace(known, next)
}

pub fn undo() {
  var version = saving.current_version()
  if @steps.undo(edit version) { saving.go_back_to(version) }
}

// The step that's redone may be a replacement, so it leaves a backup as that did.
pub fn redo() {
  var version = saving.backed_up(saving.own_painting())
  if @steps.redo(edit version) { saving.replace(saving.own_painting(), version.painting) }
}

pub fn forget() { @steps.clear() }
