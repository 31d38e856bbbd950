// Saves the canvas as a PNG, on a dark ground and with a caption.
import browser
import widgets/toasts
import ./calendar { Minute }
import ./picture/pixels { width }
import ./workers

const margin = 60

pub fn save() {
  now = workers.minute_shown else return toasts.show("There’s no picture to save yet.")
  canvas = document.element("canvas#peach")
  sheet = mounted(canvas, now) else return report_failure()
  png = await sheet.convert_to_blob(type: "image/png") catch _ { return report_failure() }
  Files.download(File([png], "moldy-peach-day-{calendar.day_of(now)}.png", type: "image/png"))
}

fn report_failure() {
  toasts.show("This browser couldn’t make the picture.", kind: :error)
}

// A browser that's short of memory may give a new canvas no context.
fn mounted(canvas: HTMLCanvasElement, now: Minute) -> OffscreenCanvas? {
  size = width + 2 * margin
  sheet = OffscreenCanvas(size, size)
  pen = try sheet.get_context("2d")
  ground =
    pen.create_radial_gradient(size / 2, size / 2, size / 5, size / 2, size / 2, size * 3 / 5)
  ground.add_color_stop(0, "#3d2c21")
  ground.add_color_stop(1, "#17120f")
  pen.fill_style = ground
  pen.fill_rect(0, 0, size, size)
  pen.draw_image(canvas, margin, margin / 2)
  pen.fill_style = "#c9b8a6"
  pen.font = "italic 30px Georgia, serif"
  pen.text_align = :center
  pen.fill_text("Peach with mold. {calendar.describe(now)}.", size / 2, size - 50)
  sheet
}
