// Puts the easel's pixels on the canvas, and draws the stem, the leaves and the shadow behind them.
import browser
import math { tau }
import shading { Vec2, direction, saturate, sin, smoothstep, vec2 }
import ./calendar { Minute, minutes_a_day }
import ./picture/pixels { hex, pixels_a_patch, width }

pub fn draw(pen: CanvasRenderingContext2D, picture: [u8], now: Minute) {
  pen.put_image_data(ImageData(Uint8ClampedArray(picture), width, sh: width), 0, 0)
  pen.save()
  pen.scale(pixels_a_patch, pixels_a_patch)

  // From here on, each thing goes behind all that's been drawn, so nothing can hide the skin.
  pen.global_composite_operation = :destination_over
  draw_stem(pen)
  days = F32(now) / F32(minutes_a_day)
  draw_leaf(pen, angle: -0.2, scale: 1.0, age: days)
  draw_leaf(pen, angle: -2.86, scale: 0.68, age: days * 1.2)  // The small one dries sooner.
  draw_shadow(pen)
  pen.restore()
}

fn draw_stem(pen: CanvasRenderingContext2D) {
  bark = pen.create_linear_gradient(260, 60, 280, 66)
  bark.add_color_stop(0, "#9a7448")
  bark.add_color_stop(1, "#3b2615")
  pen.fill_style = bark
  pen.fill(Path2D("M259 100 Q265 72 264 49 Q271 43 279 49 Q273 72 272 102 Z"))
}

// A leaf lies along the x axis. These are the control points of its curves while it's fresh.
const upper_edge = [vec2(12, -3), vec2(50, -40), vec2(130, -32), vec2(184, 36)]
const lower_edge = [vec2(184, 36), vec2(130, 16), vec2(60, 28), vec2(13, 0)]
const midrib = [vec2(0, 0), vec2(90, -18), vec2(178, 32)]

const veins = [
  [vec2(30, -4), vec2(40, -15), vec2(56, -20)],
  [vec2(55, -5), vec2(69, -17), vec2(85, -21)],
  [vec2(80, -2), vec2(96, -11), vec2(112, -13)],
  [vec2(106, 3), vec2(122, -3), vec2(136, -1)],
  [vec2(36, -5), vec2(46, 5), vec2(60, 11)],
  [vec2(62, -4), vec2(72, 8), vec2(88, 16)],
  [vec2(88, -1), vec2(98, 11), vec2(114, 19)],
  [vec2(114, 5), vec2(124, 15), vec2(138, 22)],
]

// It's flipped if it points left, so that it always droops. `age` is in days.
fn draw_leaf(pen: CanvasRenderingContext2D, angle: F64, scale: F64, age: F32) {
  curl = smoothstep(1, 15, age)
  pen.save()
  pen.translate(270, 60)
  pen.rotate(angle)
  pen.scale(scale, scale.copysign(angle.cos()))
  pen.stroke_style = "rgb(205 220 140 / {0.4 - 0.2 * curl})"
  pen.line_width = 1.2
  pen.stroke(path_of(midrib, curl))
  pen.line_width = 0.5
  for vein in veins { pen.stroke(path_of(vein, curl)) }

  // The edges turn before the middle does.
  tint = pen.create_linear_gradient(80, -28, 70, 22)
  tint.add_color_stop(0, withered(0x7c9a45, 0xdcc04e, 0xa8703a, age * 1.2))
  tint.add_color_stop(0.5, withered(0x486b30, 0xb89a30, 0x74441f, age))
  tint.add_color_stop(1, withered(0x213b20, 0x6b561c, 0x3a2012, age * 1.2))
  pen.fill_style = tint
  blade = Path2D("M0 2 L0 -1")
  for edge in [upper_edge, lower_edge] { trace_curve(blade, edge, curl) }
  pen.fill(blade)
  pen.restore()
}

// A leaf is yellow after a week, and brown after two.
fn withered(green: u32, yellow: u32, brown: u32, age: F32) -> Text {
  color = hex(green).mix(hex(yellow), smoothstep(0, 7, age)).mix(hex(brown), smoothstep(6, 14, age))
  "rgb({255 * color.r} {255 * color.g} {255 * color.b})"
}

fn path_of(controls: [Vec2], curl: F32) -> Path2D {
  path = Path2D()
  trace_curve(path, controls, curl)
  path
}

fn trace_curve(path: Path2D, controls: [Vec2], curl: F32) {
  steps = 12 * controls.size
  for step in 0..=steps {
    place = curled(along(controls, F32(step) / F32(steps)), curl)
    path.line_to(F64(place.x), F64(place.y))
  }
}

// A place on a Bézier curve, at a share of the way from its start.
fn along(controls: [Vec2], share: F32) -> Vec2 {
  if controls.size == 1 { return controls[0] }
  along(controls[..controls.size - 1], share) * (1 - share) + along(controls[1..], share) * share
}

// As a leaf dries, its edges crinkle and roll in toward the midrib, and its tip hooks under.
fn curled(place: Vec2, curl: F32) -> Vec2 {
  rib = along(midrib, place.x / 178).y
  breadth = 1 - curl * (0.42 + 0.13 * sin(place.x / 6 + place.y / 5))
  pivot = vec2(105, 10)
  past_pivot = saturate((place.x - 70) / 114)
  hook = curl * past_pivot * past_pivot
  from_pivot = vec2(place.x, rib + (place.y - rib) * breadth) - pivot
  pivot + from_pivot.rotate(direction(1.1 * hook)) * (1 - 0.45 * hook)
}

fn draw_shadow(pen: CanvasRenderingContext2D) {
  pen.translate(262, 450)
  pen.scale(1, 0.14)
  shadow = pen.create_radial_gradient(0, 0, 30, 0, 0, 205)
  shadow.add_color_stop(0, "rgb(0 0 0 / 0.85)")
  shadow.add_color_stop(1, "rgb(0 0 0 / 0)")
  pen.fill_style = shadow
  pen.begin_path()
  pen.arc(0, 0, 205, 0, tau)
  pen.fill()
}
