// The painting, the brush, and the stroke that's under way.
import storage
import extra/undo { History }
import widgets/dialog
import widgets/toasts
import ./calendar { Day }
import ./painting { Painting }
import ./peach
import ./stroke { Brush, Point, Radius, Stroke }
import ./studies { Study }
import ./timeline
import ./unreadable

pub table Width | title: Str | radius: Radius {
  fine          | "Fine"     | 3
  medium        | "Medium"   | 10
  broad         | "Broad"    | 24
}

// `pointer` is the browser's id for the mouse, pen or finger that's making the stroke.
data Draft { pointer: Int, stroke: Stroke }

// A painting to go back to. Storage may have been too full for all of it, or have held it in an
// older and shorter form. So a step that could overwrite it also notes what was there.
data Step { painting: Painting, saved: Saved = :not_noted }
type Saved = not_noted | nothing | text(Text)

const key = "painting"
const could_not_save = "Your changes couldn't be saved on this device."

pub var brush = Brush.mold(:verdigris)
pub var width = Width.medium
pub var lands_on: Day = 0

// Where the brush is, while it's over the canvas.
pub var aim: Point? = none
var draft: Draft? = none
var history = History<Step>.new(max_steps: 200)

// The text that this tab last left in storage, other than by a stroke.
var own_text: Text? = none

// The painting as each stroke left it, until the easel has seen whether that stroke took.
var unchecked = Deque<Painting>()

// Earlier versions of the page saved here. Their painting stands in until this one has saved.
live inherited = storage.slot(key, Painting {})

// `:unsent` is the one area that outlasts a killed browser. If another tab paints, this one forgets
// its history, or Undo would erase that tab's strokes.
live finished = storage.slot(
  key,
  @inherited.value,
  area: :unsent,
  shows_notice: false,
  on.outside_change: @history.clear(),
)

// `found` has a new stroke even if storage is too full to take it.
live is_unreadable =
  @finished.found is none and (@finished.is_unreadable or @inherited.is_unreadable)

// The toast goes when this task stops, which is as soon as there's a painting that can be read.
// Only a toast with a button can be taken away like that.
task report_unreadable {
  run while @is_unreadable

  _ = await toasts.show_with_button(
    "Your saved painting couldn’t be read. Its text is still kept in this browser.",
    "OK",
    kind: :warning,
    duration: 0s,
  )
}

// The slot's own notice would lie over the slider.
task report_unsaved {
  run while @finished.has_failed

  _ = await toasts.show_with_button(could_not_save, "OK", kind: :error, duration: 0s)
}

task offer_to_make_room {
  run while @finished.has_failed

  if not await unreadable.offer_to_discard(key) { return }

  // `change` won't erase what another tab has saved, but takes an emptied key for such a save too.
  if Storage.get(:unsent, key) is none {
    @finished.set(@finished.value)
  } else {
    @finished.change(_ => {})
  }
}

// A study is shown in place of the painter's own work, and only replaces it if they agree.
pub var study: Study? = none
live underpainting = @study.map(shown => shown.painting()) else @finished.value

// The stroke that's under way is included, so that mold follows the brush.
pub live painting = match @draft {
  some(draft) => Painting { strokes: @underpainting.strokes + [draft.stroke] }
  none => @underpainting
}

pub live wet_stroke = @draft?.stroke
pub live is_clean = @painting.strokes.is_empty()
pub live landing_days = @painting.landing_days()
pub live has_unchecked = not @unchecked.is_empty()
pub live can_undo = @study is not none or @history.can_undo()
pub live can_redo = @study is none and @history.can_redo()

pub fn pick_brush(picked: Brush) { @brush = picked }
pub fn pick_width(picked: Width) { @width = picked }
pub fn pick_day(picked: Day) { @lands_on = picked }

// A stroke that's under way keeps the brush, since it may be another pointer that has left.
pub fn withdraw_brush() {
  if @draft is none { @aim = none }
}

// A second finger is ignored while the first is painting.
pub fn begin_stroke(pointer: Int, point: Point) {
  if @draft is not none { return }
  @aim = point
  stroke = Stroke { brush: @brush, radius: @width.radius, path: [point], day: @lands_on }
  @draft = Draft { pointer, stroke }
  timeline.skip_ahead_to(calendar.dawn_of(@lands_on))
}

pub fn move_brush(pointer: Int, point: Point) {
  if edit @draft is some(draft) {
    if draft.pointer != pointer { return }
    draft.stroke.extend(point)
  }

  @aim = point
}

pub fn end_stroke(pointer: Int) {
  if @draft?.pointer == pointer { lift_brush() }
}

pub fn cancel_stroke(pointer: Int) {
  if @draft?.pointer == pointer { drop_stroke() }
}

pub fn drop_stroke() { @draft = none }

pub fn next_unchecked() -> Painting? { @unchecked.pop_front() }

fn lift_brush() {
  if keep_stroke() is some(painted) { @unchecked.push_back(painted) }
}

// Returns the painting that the stroke was added to, if it touched the peach.
fn keep_stroke() -> Painting? {
  lifted = try @draft.take()
  if not peach.is_touched_by(lifted.stroke) { return none }
  if @study is some(shown) {
    painted = Painting { strokes: shown.painting().strokes + [lifted.stroke] }
    leave_study_for(painted)
    return painted
  }

  @history.record(Step { painting: @finished.value })
  @finished.change(it => it.strokes.push(lifted.stroke))
  @finished.value
}

// The painter can't see what this would replace, and Undo only has it until the page is closed.
action leave_study_for(next: Painting) {
  skip if running

  own = copy @finished.value
  if not own.strokes.is_empty() and not await agrees_to_replace() { return }
  @study = none
  if next == own { return }
  @history.record(noting_what_is_saved(own))
  save_over(own, next)
}

fn agrees_to_replace() -> Bool {
  await dialog.confirm(
    "Replace your painting?",
    detail: "Your own painting is behind this study, and the page keeps only one.",
    accept: "Replace it",
    decline: "Keep mine",
    is_destructive: true,
  )
}

fn noting_what_is_saved(take left: Painting) -> Step {
  match Storage.get(:unsent, key) {
    some(text) if not @finished.is_unreadable => Step { painting: left, saved: :text(text) }
    else => Step { painting: left, saved: :nothing }
  }
}

// A tab that was frozen has missed the others' saves, so this looks before it replaces anything.
// Returns whether it went ahead, though storage may still have refused.
fn save_over(take known: Painting, next: Painting) -> ignorable Bool {
  is_replaced = @finished.change(it => {
    if it != known { return false }
    it = next
    true
  })

  if not is_replaced {
    @history.clear()
    toasts.show("Another tab has changed your painting, so it was left as it is.")
  } else if not @finished.has_failed {
    @own_text = Storage.get(:unsent, key)
  }

  is_replaced
}

// The painting that Undo has brought back doesn't fit, so storage gets back what the step noted.
fn put_back(step: Step) {
  // A save also fails if it would erase another tab's, so only this tab's own is taken back.
  if @finished.is_unreadable or Storage.get(:unsent, key) != @own_text { return }
  is_back = match step.saved {
    :not_noted => return
    :nothing => Storage.set(:unsent, key, none)
    :text(text) => Storage.set(:unsent, key, text)
  }

  if not is_back { save_first_strokes(step.painting.strokes) }

  // This fails again, but has the page go on showing every stroke.
  @finished.set(step.painting)
  @own_text = Storage.get(:unsent, key)
}

// Saves as many as fit, given that they don't all.
fn save_first_strokes(strokes: [Stroke]) {
  var fitting = 0, too_many = strokes.size
  while too_many - fitting > 1 {
    count = (fitting + too_many) / 2
    @finished.set(Painting { strokes: copy strokes[..count] })
    if @finished.has_failed { too_many = count } else { fitting = count }
  }
}

// A button that's let go in another window is never reported.
task lift_brush_on_leaving {
  loop {
    await Window.wait_for(["blur"])
    lift_brush()
  }
}

pub fn show_study(picked: Study) {
  lift_brush()
  @study = picked
}

// A painting that's in view is wiped without asking, since Undo brings it back.
pub fn start_over() {
  lift_brush()
  if @study is not none { return leave_study_for(Painting {}) }
  if @is_clean { return }
  @history.record(noting_what_is_saved(@finished.value))
  save_over(@finished.value, Painting {})
}

// A stroke that's under way is all that's taken back. Redo has it if it was on the painter's peach.
pub fn step_back() {
  if @wet_stroke is some(wet) and (@study is not none or not peach.is_touched_by(wet)) {
    return drop_stroke()
  }

  _ = keep_stroke()  // It's about to go, so there's no need to say whether it took.
  if @study.take() is not none { return }
  var restored = Step { painting: @finished.value }
  if not @history.undo(edit restored) { return }
  if save_over(@finished.value, restored.painting) and @finished.has_failed { put_back(restored) }
}

pub fn step_forward() {
  lift_brush()
  var restored = noting_what_is_saved(@finished.value)
  if @can_redo and @history.redo(edit restored) { save_over(@finished.value, restored.painting) }
}
