// The one or two workers that keep the canvas and the notebook up to date. Each has an easel.
import browser
import worker { Kept }
import ./calendar { Day, Minute, day_of }
import ./easel { Easel }
import ./grid { patch_at }
import ./hand
import ./notebook
import ./painting { Painting }
import ./remarks
import ./still_life
import ./stroke { Point }
import ./studio
import ./timeline

// The minute that the canvas shows, once it shows any. It can be behind the slider.
pub var minute_shown: Minute? = none

// The days on which the picture changes scene, and which of those the slider is in.
live scene_days = [Day(0)] + studio.landing_days.filter(day => day > 0)
live scene_due = @scene_days.count(day => day <= day_of(timeline.now)) - 1

// Working out a scene takes as long as several pictures. So two easels take the scenes in turn, and
// one gets the next ready while the other draws. The turn only passes between pictures.
var easel_count = 1
var turn = 0
live turn_due = @scene_due % @easel_count

// This only returns if the browser gives no canvas or no worker.
pub fn keep_drawing(canvas: HTMLCanvasElement) {
  pen = canvas.get_context("2d") else return
  _ = await race(() => await tend_easel(pen, 0), () => await add_second_easel(pen))
}

// A painter who keeps to day 0 never needs it. If it can't start, the first easel carries on alone.
fn add_second_easel(pen: CanvasRenderingContext2D) {
  await until timeline.lands_on > 0 or @scene_days.size > 1
  await tend_easel(pen, 1)
  await sleep(forever)
}

// An easel draws while it has the turn, and gets its scenes ready in between. It's asked for one
// picture at a time, and always for the latest, so a slow device skips pictures and never falls
// behind.
fn tend_easel(pen: CanvasRenderingContext2D, easel_number: Int) {
  var easel = await worker.keep(() => Easel()) else return
  @easel_count = max(@easel_count, easel_number + 1)
  var drawn: (Painting, Minute)? = none, prepared: (Painting, List<Day>)? = none
  loop {
    (painting, now, aim) = (copy studio.painting, timeline.now, hand.aim)
    if @turn == easel_number and @turn_due != easel_number {
      @turn = @turn_due
      drawn = none
    }

    has_turn = @turn == easel_number
    if has_turn {
      if drawn != (painting, now) {
        still_life.draw(pen, await easel.run((edit it) => it.picture(painting, now)), now)
        drawn = (painting, now)
        @minute_shown = now
      }

      await remarks.check_strokes(edit easel)
      await fill_in_notebook(edit easel, now, aim)
    }

    wanted = days_to_prepare(easel_number)
    if wanted is some(days) and prepared != (painting, days) {
      if await easel.run((edit it) => it.prepare(painting, days)) { continue }
      prepared = (painting, days)
    }

    await until has_turn != (@turn == easel_number)
      or wanted != days_to_prepare(easel_number)
      or studio.painting != painting
      or (has_turn and (remarks.has_unchecked or (timeline.now, hand.aim) != (now, aim)))
  }
}

// Nothing is got ready while that would hold up the brush or the playing.
fn days_to_prepare(easel_number: Int) -> List<Day>? {
  if hand.wet_stroke is not none or (timeline.is_playing and @turn == easel_number) { return none }

  var days = List<Day>()
  for scene, day in @scene_days {
    is_soon = not timeline.is_playing or scene == @scene_due + 1
    if scene % @easel_count == easel_number and is_soon { days.push(day) }
  }

  days
}

fn fill_in_notebook(edit easel: Kept<Easel>, now: Minute, aim: Point?) {
  patch = if aim is some(point) { patch_at(point.x, point.y) } else { none }
  (counts, finding) = await easel.run(it => (it.count(now), it.inspect(patch, now)))
  notebook.record(counts, finding)
}
