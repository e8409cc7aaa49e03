// The ornament itself: the bowl inside it, the shine on its glass and its wooden base.
import browser
import math { pi }
import ./camera { Point, Spot, floor_center, glass_center, glass_radius }
import ./color { hex }
import ./painter { Painter, serif }

// Rubs out all that's been drawn outside the glass. That's quicker than clipping each shape to it.
pub fn trim(painter: Painter) {
  painter.pen.global_composite_operation = :destination_in
  painter.dot(glass_center, glass_radius, "black")
  painter.pen.global_composite_operation = :source_over
}

// The molded bowl that the village stands on.
pub fn bowl(painter: Painter) {
  rim = floor_center.y + 22.0
  sides = [0x6f83bb, 0x9fb0dc, 0xc2cdea, 0xccd3ec, 0x8e9fd0].map(code => painter.lit(hex(code)))
  painter.pen.fill_style = painter.gradient(Point {}, Point { x: camera.width }, sides)
  painter.pen.fill_rect(0, rim, camera.width, camera.height - rim)
}

// The points of the compass are molded into the bowl, so the diary's winds can be placed.
pub fn compass(painter: Painter) {
  painter.pen.font = "italic 17px {serif}"
  painter.pen.text_align = :center
  painter.pen.fill_style = painter.lit(hex(0x4d5f9c))
  for (letter, x, y) in [("N", 0.0, -1.0), ("E", 1.0, 0.0), ("S", 0.0, 1.0), ("W", -1.0, 0.0)] {
    spot = Spot { x: x * 13.1, y: y * 13.1, z: -1.05 }
    at = painter.camera.project(spot)
    if painter.camera.nearness(spot) > 9.0 { painter.pen.fill_text(letter, at.x, at.y) }
  }
}

pub fn shine(painter: Painter) {
  (pen, x, y) = (painter.pen, glass_center.x, glass_center.y)
  edge = pen.create_radial_gradient(x, y, glass_radius * 0.84, x, y, glass_radius)
  edge.add_color_stop(0, "rgb(190 215 255 / 0)")
  edge.add_color_stop(0.7, "rgb(190 215 255 / 0.14)")
  edge.add_color_stop(0.93, "rgb(70 95 160 / 0.4)")
  edge.add_color_stop(1, "rgb(235 245 255 / 0.85)")
  pen.fill_style = edge
  pen.fill_rect(0, 0, camera.width, camera.height)

  highlight(pen, 1.13, 1.33, 15.0, 0.32)
  highlight(pen, 1.365, 1.385, 15.0, 0.32)
  highlight(pen, 1.82, 1.97, 5.0, 0.22)
}

// The two ends are in half turns, clockwise from the right.
fn highlight(pen: CanvasRenderingContext2D, from: F64, to: F64, width: F64, opacity: F64) {
  pen.begin_path()
  pen.arc(glass_center.x, glass_center.y, glass_radius - 30.0, from * pi, to * pi)
  pen.line_width = width
  pen.stroke_style = "rgb(255 255 255 / {opacity})"
  pen.stroke()
}

// The base is turned on a lathe, so each part of it lies between the front halves of two rings.
data Ring { y: F64, radius: F64 }

const ring_slant = 0.38
const walnut: List<Text> = ["#1e0f0b", "#4e2819", "#7a4429", "#62341f", "#3f2015", "#1a0d09"]
const brass: List<Text> = ["#5d4217", "#c79a45", "#f8e2a0", "#d6ab55", "#a17830", "#4f3813"]

// The top of the base, which shows on either side of the glass.
fn socket(painter: Painter) {
  painter.pen.global_composite_operation = :destination_over
  painter.oval(Point { x: glass_center.x, y: 555.0 }, 269.0, 269.0 * ring_slant, "#7a5a22")
  painter.pen.global_composite_operation = :source_over
}

pub fn base(painter: Painter) {
  socket(painter)
  band(painter, Ring { y: 656.0, radius: 290.0 }, Ring { y: 678.0, radius: 298.0 }, walnut)
  band(painter, Ring { y: 650.0, radius: 286.0 }, Ring { y: 657.0, radius: 290.0 }, brass)
  band(painter, Ring { y: 568.0, radius: 266.0 }, Ring { y: 652.0, radius: 286.0 }, walnut)
  band(painter, Ring { y: 554.0, radius: 269.0 }, Ring { y: 570.0, radius: 271.0 }, brass)
}

fn band(painter: Painter, upper: Ring, lower: Ring, colors: [Text]) {
  (pen, x) = (painter.pen, glass_center.x)
  pen.begin_path()
  pen.ellipse(x, upper.y, upper.radius, upper.radius * ring_slant, 0, 0, pi)
  pen.ellipse(x, lower.y, lower.radius, lower.radius * ring_slant, 0, pi, 0, counterclockwise: true)
  pen.fill_style =
    painter.gradient(Point { x: x - lower.radius }, Point { x: x + lower.radius }, colors)
  pen.fill()
}

pub fn plaque(painter: Painter, engraving: Str) {
  (pen, middle) = (painter.pen, Point { x: glass_center.x, y: 710.0 })
  pen.begin_path()
  pen.round_rect(middle.x - 128.0, middle.y - 20.0, 256, 40, 9)
  pen.fill_style = painter.gradient(middle.plus(-260.0, 0.0), middle.plus(320.0, 0.0), brass)
  pen.fill()
  pen.line_width = 1.5
  pen.stroke_style = walnut[0]
  pen.stroke()
  for side in [-118.0, 118.0] { painter.dot(middle.plus(side, 0.0), 2.4, brass[0]) }

  pen.font = "italic 23px {serif}"
  pen.text_align = :center
  pen.fill_style = "#3a250c"
  pen.fill_text(engraving, middle.x, middle.y + 7.0, max_width: 218)
}
