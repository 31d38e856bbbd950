// Where the brush is, and the stroke that's under way. The studio decides what becomes of it.
import ./brushes
import ./stroke { Point, Stroke }
import ./timeline
import ./calendar

// `pointer` is the browser's id for the mouse, pen or finger that's making the stroke.
data Draft { pointer: Int, stroke: Stroke }

// Where the brush is, while it's over the canvas.
pub var aim: Point? = none
var draft: Draft? = none

pub live wet_stroke = @draft?.stroke

pub fn is_painting_with(pointer: Int) -> Bool { @draft?.pointer == pointer }

// A stroke that's under way keeps the brush, since it may be another pointer that has left.
pub fn withdraw_brush() {
  if @draft is none { @aim = none }
}

// A second finger is ignored while the first is painting.
pub fn begin_stroke(pointer: Int, point: Point) {
  if @draft is not none { return }
  @aim = point
  day = timeline.lands_on
  stroke = Stroke { brush: brushes.chosen, radius: brushes.width.radius, path: [point], day }
  @draft = Draft { pointer, stroke }
  timeline.skip_ahead_to(calendar.dawn_of(day))
}

pub fn move_brush(pointer: Int, point: Point) {
  if edit @draft is some(draft) {
    if draft.pointer != pointer { return }
    draft.stroke.extend(point)
  }

  @aim = point
}

pub fn cancel_stroke(pointer: Int) {
  if is_painting_with(pointer) { drop_stroke() }
}

pub fn drop_stroke() { @draft = none }

pub fn take_stroke() -> Stroke? { @draft.take()?.stroke }
