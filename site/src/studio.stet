// The painting, the brush, and the stroke that's under way.
import ./painting { Painting }
import ./stroke { Brush, Point, Radius, Stroke }

pub table Width | title: Str | radius: Radius {
  fine          | "Fine"     | 3
  medium        | "Medium"   | 10
  broad         | "Broad"    | 24
}

// `pointer` is the browser's id for the mouse, pen or finger that's making the stroke.
data Draft { pointer: Int, stroke: Stroke }

pub var brush = Brush.mold(:verdigris)
pub var width = Width.medium
var finished = Painting {}
var draft: Draft? = none

// The stroke that's under way is included, so that mold follows the brush.
pub live painting = match @draft {
  some(draft) => Painting { strokes: @finished.strokes + [draft.stroke] }
  none => @finished
}

pub fn pick_brush(picked: Brush) { @brush = picked }
pub fn pick_width(picked: Width) { @width = picked }

// A second finger is ignored while the first is painting.
pub fn begin_stroke(pointer: Int, point: Point) {
  if @draft is not none { return }
  @draft = Draft { pointer, stroke: Stroke { brush: @brush, radius: @width.radius, path: [point] } }
}

pub fn extend_stroke(pointer: Int, point: Point) {
  if edit @draft is some(draft) and draft.pointer == pointer { draft.stroke.extend(point) }
}

pub fn end_stroke(pointer: Int) {
  if @draft?.pointer != pointer { return }
  @finished = @painting
  @draft = none
}

pub fn cancel_stroke(pointer: Int) {
  if @draft?.pointer == pointer { @draft = none }
}
