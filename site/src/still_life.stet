// Puts the easel's pixels on the canvas, and draws the stem, the leaf and the shadow behind them.
import browser
import math { tau }
import ./picture/pixels { pixels_a_patch, width }

pub fn draw(pen: CanvasRenderingContext2D, picture: [u8]) {
  pen.put_image_data(ImageData(Uint8ClampedArray(picture), width, sh: width), 0, 0)
  pen.save()
  pen.scale(pixels_a_patch, pixels_a_patch)

  // From here on, each thing goes behind all that's been drawn, so nothing can hide the skin.
  pen.global_composite_operation = :destination_over
  draw_stem(pen)
  draw_leaf(pen, angle: -0.2, scale: 1.0)
  draw_leaf(pen, angle: -2.86, scale: 0.68)
  draw_shadow(pen)
  pen.restore()
}

fn draw_stem(pen: CanvasRenderingContext2D) {
  bark = pen.create_linear_gradient(260, 60, 280, 66)
  bark.add_color_stop(0, "#9a7448")
  bark.add_color_stop(1, "#3b2615")
  pen.fill_style = bark
  pen.fill(Path2D("M259 100 Q265 72 264 49 Q271 43 279 49 Q273 72 272 102 Z"))
}

// A leaf is drawn along the x axis, and is flipped if it points left, so that it always droops.
fn draw_leaf(pen: CanvasRenderingContext2D, angle: F64, scale: F64) {
  pen.save()
  pen.translate(270, 60)
  pen.rotate(angle)
  pen.scale(scale, scale.copysign(angle.cos()))
  pen.stroke_style = "rgb(205 220 140 / 0.4)"
  pen.line_width = 1.2
  pen.stroke(Path2D("M0 0 Q90 -18 178 32"))
  pen.line_width = 0.5
  pen.stroke(
    Path2D("M30 -4 q10 -11 26 -16 M55 -5 q14 -12 30 -16 M80 -2 q16 -9 32 -11 M106 3 q16 -6 30 -4")
  )
  pen.stroke(
    Path2D("M36 -5 q10 10 24 16 M62 -4 q10 12 26 20 M88 -1 q10 12 26 20 M114 5 q10 10 24 17")
  )
  green = pen.create_linear_gradient(80, -28, 70, 22)
  green.add_color_stop(0, "#7c9a45")
  green.add_color_stop(0.5, "#486b30")
  green.add_color_stop(1, "#213b20")
  pen.fill_style = green
  pen.fill(Path2D("M0 -1 L12 -3 C50 -40 130 -32 184 36 C130 16 60 28 13 0 L0 2 Z"))
  pen.restore()
}

fn draw_shadow(pen: CanvasRenderingContext2D) {
  pen.translate(262, 450)
  pen.scale(1, 0.14)
  shadow = pen.create_radial_gradient(0, 0, 30, 0, 0, 205)
  shadow.add_color_stop(0, "rgb(0 0 0 / 0.85)")
  shadow.add_color_stop(1, "rgb(0 0 0 / 0)")
  pen.fill_style = shadow
  pen.begin_path()
  pen.arc(0, 0, 205, 0, tau)
  pen.fill()
}
