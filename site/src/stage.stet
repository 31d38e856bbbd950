// The canvas, which shows the peach and takes the strokes.
import browser
import worker
import ./easel { Easel }
import ./grid { side }
import ./picture/pixels
import ./still_life
import ./stroke { Point }
import ./studio
import ./timeline

pub view Stage() {
  <div class="stage">
    <canvas
      width={pixels.width}
      height={pixels.width}
      role="img"
      aria-label="A peach"
      on.mount={await keep_drawing(element)}
      on.pointerdown={if event.button == 0 { studio.begin_stroke(event.id, point_of(event)) }}
      on.pointermove={studio.extend_stroke(event.id, point_of(event))}
      on.pointerup={studio.end_stroke(event.id)}
      on.pointercancel={studio.cancel_stroke(event.id)}
    ></canvas>
  </div>
}

fn point_of(event: PointerEvent) -> Point {
  scale = F64(side) / event.width
  Point.nearest((event.x * scale).floor(), (event.y * scale).floor())
}

// The worker is asked for one picture at a time, and always for the latest, so a slow device skips
// pictures and never falls behind.
fn keep_drawing(canvas: HTMLCanvasElement) {
  pen = canvas.get_context("2d") else return
  var easel = await worker.keep(() => Easel()) else return
  loop {
    painting = copy studio.painting
    now = timeline.now
    still_life.draw(pen, await easel.run((edit it) => it.picture(painting, now)))
    await until studio.painting != painting or timeline.now != now
  }
}
