// The canvas, which shows the peach and takes the strokes.
import browser
import ./brushes
import ./grid { side }
import ./hand
import ./picture/pixels
import ./stroke { Point }
import ./studio
import ./workers

// The keyboard paints as one more pointer, with an id that no real one has.
const keyboard = -2

var is_broken = false

pub view Stage() {
  <div class="stage">
    <canvas
      id="peach"
      width={pixels.width}
      height={pixels.width}
      tabindex="0"
      role="application"
      aria-label="The peach. Arrow keys move the brush, and holding Enter paints."
      on.mount={
        await workers.keep_drawing(element)
        @is_broken = true
      }
      on.pointerdown={if event.button == 0 { hand.begin_stroke(event.id, point_of(event)) }}
      on.pointermove={hand.move_brush(event.id, point_of(event))}
      on.pointerup={studio.end_stroke(event.id)}
      on.lostpointercapture={studio.end_stroke(event.id)}
      on.pointercancel={hand.cancel_stroke(event.id)}
      on.pointerleave={if not event.touch { hand.withdraw_brush() }}
      // A tap's click comes later, and would land on any question that its stroke had raised.
      on.touchend={event.prevent_default()}
      on.keydown={paint_by_key(event)}
      on.keyup={if event.key == "Enter" { studio.end_stroke(keyboard) }}
      on.blur={studio.end_stroke(keyboard)}
    ></canvas>
    <BrushMarks/>
    if @is_broken {
      <p class="hint" role="alert">"The peach couldn’t be drawn. Try reloading the page."</p>
    } else if studio.is_clean {
      <p class="hint">"Tap or drag on the peach"</p>
    }
  </div>
}

// Regrowing takes a moment, so the brush and its trail are drawn over the canvas straight away.
view BrushMarks() {
  <svg viewBox="-0.5 -0.5 {side} {side}" aria-hidden="true">
    if hand.wet_stroke is some(wet) {
      <polyline
        points={wet.path.map(point => "{point.x},{point.y}").join(" ")}
        stroke-width={2 * wet.radius}
      />
    }
    if hand.aim is some(aim) {
      <circle cx={aim.x} cy={aim.y} r={brushes.width.radius}/>
    }
  </svg>
}

fn paint_by_key(event: KeyEvent) {
  step = if event.shift { 1 } else { 8 }
  match event.key {
    "ArrowLeft" => hand.move_brush(keyboard, beside_brush(-step, 0))
    "ArrowRight" => hand.move_brush(keyboard, beside_brush(step, 0))
    "ArrowUp" => hand.move_brush(keyboard, beside_brush(0, -step))
    "ArrowDown" => hand.move_brush(keyboard, beside_brush(0, step))
    "Enter" if not event.repeat => hand.begin_stroke(keyboard, beside_brush(0, 0))
    else => return
  }

  event.prevent_default()
}

fn beside_brush(across: Int, down: Int) -> Point {
  from = hand.aim else Point { x: side / 2, y: side / 2 }
  Point { x: (from.x + across).clamp(0, side - 1), y: (from.y + down).clamp(0, side - 1) }
}

fn point_of(event: PointerEvent) -> Point {
  scale = F64(side) / event.width
  Point.nearest((event.x * scale).floor(), (event.y * scale).floor())
}
