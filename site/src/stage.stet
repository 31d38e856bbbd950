// The canvas, which shows the peach and takes the strokes.
import browser
import worker { Kept }
import ./brushes
import ./calendar { Day, Minute, day_of }
import ./easel { Easel }
import ./grid { patch_at, side }
import ./hand
import ./notebook
import ./painting { Painting }
import ./picture/pixels
import ./remarks
import ./still_life
import ./stroke { Point }
import ./studio
import ./timeline

// The keyboard paints as one more pointer, with an id that no real one has.
const keyboard = -2

var is_broken = false

// The minute that the canvas shows, once it shows any. It can be behind the slider.
pub var minute_shown: Minute? = none

// The days on which the picture changes scene, and which of those the slider is in.
live scene_days = [Day(0)] + studio.landing_days.filter(day => day > 0)
live scene_due = @scene_days.count(day => day <= day_of(timeline.now)) - 1

// Working out a scene takes as long as several pictures. So two easels take the scenes in turn, and
// one gets the next ready while the other draws. The turn only passes between pictures.
var easel_count = 1
var turn = 0
live turn_due = @scene_due % @easel_count

pub view Stage() {
  <div class="stage">
    <canvas
      id="peach"
      width={pixels.width}
      height={pixels.width}
      tabindex="0"
      role="application"
      aria-label="The peach. Arrow keys move the brush, and holding Enter paints."
      on.mount={
        await keep_drawing(element)
        @is_broken = true
      }
      on.pointerdown={if event.button == 0 { hand.begin_stroke(event.id, point_of(event)) }}
      on.pointermove={hand.move_brush(event.id, point_of(event))}
      on.pointerup={studio.end_stroke(event.id)}
      on.lostpointercapture={studio.end_stroke(event.id)}
      on.pointercancel={hand.cancel_stroke(event.id)}
      on.pointerleave={if not event.touch { hand.withdraw_brush() }}
      // A tap's click comes later, and would land on any question that its stroke had raised.
      on.touchend={event.prevent_default()}
      on.keydown={paint_by_key(event)}
      on.keyup={if event.key == "Enter" { studio.end_stroke(keyboard) }}
      on.blur={studio.end_stroke(keyboard)}
    ></canvas>
    <BrushMarks/>
    if @is_broken {
      <p class="hint" role="alert">"The peach couldn’t be drawn. Try reloading the page."</p>
    } else if studio.is_clean {
      <p class="hint">"Tap or drag on the peach"</p>
    }
  </div>
}

// Regrowing takes a moment, so the brush and its trail are drawn over the canvas straight away.
view BrushMarks() {
  <svg viewBox="-0.5 -0.5 {side} {side}" aria-hidden="true">
    if hand.wet_stroke is some(wet) {
      <polyline
        points={wet.path.map(point => "{point.x},{point.y}").join(" ")}
        stroke-width={2 * wet.radius}
      />
    }
    if hand.aim is some(aim) {
      <circle cx={aim.x} cy={aim.y} r={brushes.width.radius}/>
    }
  </svg>
}

fn paint_by_key(event: KeyEvent) {
  step = if event.shift { 1 } else { 8 }
  match event.key {
    "ArrowLeft" => hand.move_brush(keyboard, beside_brush(-step, 0))
    "ArrowRight" => hand.move_brush(keyboard, beside_brush(step, 0))
    "ArrowUp" => hand.move_brush(keyboard, beside_brush(0, -step))
    "ArrowDown" => hand.move_brush(keyboard, beside_brush(0, step))
    "Enter" if not event.repeat => hand.begin_stroke(keyboard, beside_brush(0, 0))
    else => return
  }

  event.prevent_default()
}

fn beside_brush(across: Int, down: Int) -> Point {
  from = hand.aim else Point { x: side / 2, y: side / 2 }
  Point { x: (from.x + across).clamp(0, side - 1), y: (from.y + down).clamp(0, side - 1) }
}

fn point_of(event: PointerEvent) -> Point {
  scale = F64(side) / event.width
  Point.nearest((event.x * scale).floor(), (event.y * scale).floor())
}

// This only returns if the browser gives no canvas or no worker.
fn keep_drawing(canvas: HTMLCanvasElement) {
  pen = canvas.get_context("2d") else return
  _ = await race(() => await tend_easel(pen, 0), () => await add_second_easel(pen))
}

// A painter who keeps to day 0 never needs it. If it can't start, the first easel carries on alone.
fn add_second_easel(pen: CanvasRenderingContext2D) {
  await until timeline.lands_on > 0 or @scene_days.size > 1
  await tend_easel(pen, 1)
  await sleep(forever)
}

// An easel draws while it has the turn, and gets its scenes ready in between. It's asked for one
// picture at a time, and always for the latest, so a slow device skips pictures and never falls
// behind.
fn tend_easel(pen: CanvasRenderingContext2D, easel_number: Int) {
  var easel = await worker.keep(() => Easel()) else return
  @easel_count = max(@easel_count, easel_number + 1)
  var drawn: (Painting, Minute)? = none, prepared: (Painting, List<Day>)? = none
  loop {
    (painting, now, aim) = (copy studio.painting, timeline.now, hand.aim)
    if @turn == easel_number and @turn_due != easel_number {
      @turn = @turn_due
      drawn = none
    }

    has_turn = @turn == easel_number
    if has_turn {
      if drawn != (painting, now) {
        still_life.draw(pen, await easel.run((edit it) => it.picture(painting, now)), now)
        drawn = (painting, now)
        @minute_shown = now
      }

      await remarks.check_strokes(edit easel)
      await fill_in_notebook(edit easel, now, aim)
    }

    wanted = days_to_prepare(easel_number)
    if wanted is some(days) and prepared != (painting, days) {
      if await easel.run((edit it) => it.prepare(painting, days)) { continue }
      prepared = (painting, days)
    }

    await until has_turn != (@turn == easel_number)
      or wanted != days_to_prepare(easel_number)
      or studio.painting != painting
      or (has_turn and (remarks.has_unchecked or (timeline.now, hand.aim) != (now, aim)))
  }
}

// Nothing is got ready while that would hold up the brush or the playing.
fn days_to_prepare(easel_number: Int) -> List<Day>? {
  if hand.wet_stroke is not none or (timeline.is_playing and @turn == easel_number) { return none }

  var days = List<Day>()
  for scene, day in @scene_days {
    is_soon = not timeline.is_playing or scene == @scene_due + 1
    if scene % @easel_count == easel_number and is_soon { days.push(day) }
  }

  days
}

fn fill_in_notebook(edit easel: Kept<Easel>, now: Minute, aim: Point?) {
  patch = if aim is some(point) { patch_at(point.x, point.y) } else { none }
  (counts, finding) = await easel.run(it => (it.count(now), it.inspect(patch, now)))
  notebook.record(counts, finding)
}
