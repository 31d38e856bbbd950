// The painting that's in view, and what lifting the brush, the toolbar and the studies do to it.
import widgets/dialog
import ./hand
import ./history
import ./painting { Painting }
import ./peach
import ./remarks
import ./saving
import ./studies { Study }

// A study is shown in place of the painter's own work, and only replaces it if they agree.
pub var study: Study? = none
live underpainting = @study.map(shown => shown.painting()) else saving.own_painting()

// The stroke that's under way is included, so that mold follows the brush.
pub live painting = match hand.wet_stroke {
  some(wet) => Painting { strokes: @underpainting.strokes + [wet] }
  none => @underpainting
}

pub live is_clean = @painting.strokes.is_empty()
pub live landing_days = @painting.landing_days()
pub live can_undo = @study is not none or history.can_undo
pub live can_redo = @study is none and history.can_redo

pub fn end_stroke(pointer: Int) {
  if hand.is_painting_with(pointer) { lift_brush() }
}

fn lift_brush() {
  if keep_stroke() is some(painted) { remarks.check_later(painted) }
}

// Returns the painting that the stroke was added to, if it touched the peach.
fn keep_stroke() -> Painting? {
  lifted = try hand.take_stroke()
  if not peach.is_touched_by(lifted) { return none }
  if @study is some(shown) {
    painted = Painting { strokes: shown.painting().strokes + [lifted] }
    leave_study_for(painted)
    return painted
  }

  history.add(lifted)
  saving.own_painting()
}

// The painter can't see what this would replace, and Undo only has it until the page is closed.
action leave_study_for(next: Painting) {
  skip if running

  own = copy saving.own_painting()
  if not own.strokes.is_empty() and not await agrees_to_replace() { return }
  @study = none
  if next != own { history.replace(own, next) }
}

fn agrees_to_replace() -> Bool {
  await dialog.confirm(
    "Replace your painting?",
    detail: "Your own painting is behind this study, and the page keeps only one.",
    accept: "Replace it",
    decline: "Keep mine",
    is_destructive: true,
  )
}

// A button that's let go in another window is never reported.
task lift_brush_on_leaving {
  loop {
    await Window.wait_for(["blur"])
    lift_brush()
  }
}

pub fn show_study(picked: Study) {
  lift_brush()
  @study = picked
}

// A painting that's in view is wiped without asking, since Undo brings it back.
pub fn start_over() {
  lift_brush()
  if @study is not none { return leave_study_for(Painting {}) }
  if not @is_clean { history.replace(saving.own_painting(), Painting {}) }
}

// A stroke that's under way is all that's taken back. Redo has it if it was on the painter's peach.
pub fn step_back() {
  if hand.wet_stroke is some(wet) and (@study is not none or not peach.is_touched_by(wet)) {
    return hand.drop_stroke()
  }

  _ = keep_stroke()  // It's about to go, so there's no need to say whether it took.
  if @study.take() is none { history.undo() }
}

pub fn step_forward() {
  lift_brush()
  if @can_redo { history.redo() }
}
