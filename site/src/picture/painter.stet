// Simple shapes on a canvas, in colors that follow the time of day.
import browser
import math { tau }
import ./camera { Camera, Point, Spot }
import ./color { Color }
import ./patch { Patch }

pub const serif = `"Iowan Old Style", Palatino, Georgia, "Liberation Serif", serif`

// `daylight` goes from 0 in a storm to 1 in the morning, and `seconds` moves smoke and glints.
pub data Painter { pen: CanvasRenderingContext2D, camera: Camera, daylight: F64, seconds: F64 }

// How a color looks in the present light. `sun` is 1 for a side that faces the sun, and 0 in shade.
pub fn Painter.lit(self, color: Color, sun: F64 = 1.0) -> Text { color.lit(@daylight, sun).css() }

pub fn Painter.trace(self, points: [Point]) {
  @pen.begin_path()
  for point in points { @pen.line_to(point.x, point.y) }
}

pub fn Painter.polygon(self, points: [Point], style: Str) {
  @trace(points)
  @pen.fill_style = style
  @pen.fill()
}

pub fn Painter.line(self, points: [Point], width: F64, style: Str) {
  @trace(points)
  @pen.line_width = width
  @pen.stroke_style = style
  @pen.stroke()
}

// A polygon that's swollen by half of `rounding`, so that it has soft corners.
pub fn Painter.cushion(self, points: [Point], rounding: F64, style: Str) {
  @polygon(points, style)
  @pen.close_path()
  @pen.line_width = rounding
  @pen.stroke_style = style
  @pen.stroke()
}

pub fn Painter.patch(self, patch: Patch, style: Str) {
  if patch.points.size == 2 {
    @line(patch.points, patch.rounding, style)
  } else {
    @cushion(patch.points, patch.rounding, style)
  }
}

pub fn Painter.oval(self, center: Point, radius_x: F64, radius_y: F64, style: Str) {
  @pen.begin_path()
  @pen.ellipse(center.x, center.y, radius_x, radius_y, 0, 0, tau)
  @pen.fill_style = style
  @pen.fill()
}

pub fn Painter.dot(self, center: Point, radius: F64, style: Str) {
  @oval(center, radius, radius, style)
}

// A light that fades to nothing at `radius`. A `squash` under 1 lays it on the ground.
pub fn Painter.glow(
  self,
  center: Point,
  radius: F64,
  color: Color,
  opacity: F64,
  squash: F64 = 1.0,
) {
  @pen.save()
  @pen.translate(center.x, center.y)
  @pen.scale(1, squash)
  fade = @pen.create_radial_gradient(0, 0, 0, 0, 0, radius)
  fade.add_color_stop(0, color.css(opacity: opacity))
  fade.add_color_stop(0.4, color.css(opacity: opacity * 0.45))
  fade.add_color_stop(1, color.css(opacity: 0.0))
  @pen.fill_style = fade
  @pen.fill_rect(-radius, -radius, 2.0 * radius, 2.0 * radius)
  @pen.restore()
}

// A gradient through evenly spaced colors.
pub fn Painter.gradient(self, from: Point, to: Point, styles: [Text]) -> CanvasGradient {
  blend = @pen.create_linear_gradient(from.x, from.y, to.x, to.y)
  for i, style in styles { blend.add_color_stop(F64(i) / F64(styles.size - 1), style) }
  blend
}

pub fn Painter.points(self, spots: [Spot]) -> List<Point> { @camera.points(spots) }
