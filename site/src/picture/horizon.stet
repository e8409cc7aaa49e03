// What's painted on the back of the glass: the sky, the moon, the sun and the far hills.
import browser
import math { tau }
import random
import ./camera { Point, Spot, floor_center }
import ./color { hex, snow_white }
import ./painter { Painter }

const night_sky = [0x0b1436, 0x172759, 0x2b3d78, 0x46558e]
const dawn_sky = [0x34559c, 0x7f97d0, 0xf0b9b4, 0xffe2b0]

pub fn draw(painter: Painter) {
  bands = List.filled_by(4, i => hex(night_sky[i]).toward(hex(dawn_sky[i]), painter.daylight).css())
  painter.pen.fill_style = painter.gradient(Point {}, Point { y: 270.0 }, bands)
  painter.pen.fill_rect(0, 0, camera.width, floor_center.y)
  stars(painter)
  moon_and_sun(painter)
  hills(painter, 232.0, 34.0, 0.0, [0xf3e4f0, 0xb0a9d8, 0xb9b4de])
  hills(painter, 268.0, 20.0, 2.0, [0x9199d0, 0xb4bde6, 0xd3daf3])
}

fn stars(painter: Painter) {
  var rng = random.new(7)
  for _ in 0..60 {
    star = Point { x: 40.0 + rng.float() * 640.0, y: rng.float() * 220.0 }
    twinkle = 0.75 + 0.25 * (painter.seconds * 1.5 + rng.float() * tau).sin()
    opacity = max(twinkle - painter.daylight * (0.15 + star.y / 160.0), 0.0)
    painter.dot(star, 0.6 + rng.float() * 0.8, snow_white.css(opacity: opacity))
  }
}

fn moon_and_sun(painter: Painter) {
  night = 1.0 - painter.daylight
  moon = Point { x: 318.0, y: 104.0 }
  painter.glow(moon, 80.0, hex(0xc9d8ff), 0.4 * night)
  painter.dot(moon, 17.0, hex(0xf4f1dc).css(opacity: night))

  sun = Point { x: 520.0, y: 196.0 + 110.0 * night * night }
  painter.glow(sun, 150.0, hex(0xffe6b0), 0.85 * painter.daylight)
  painter.dot(sun, 25.0, "#fff6d8")
}

// The skyline depends on the direction that each part of it lies in, so it turns with the village.
fn hills(painter: Painter, level: F64, height: F64, phase: F64, colors: [Int]) {
  var outline = List.filled_by(61, i => {
    across = F64(i - 30) / 30.0
    peak = ridge_line(painter.camera.on_floor(across, -1.2), phase)
    Point { x: F64(i) * camera.width / 60.0, y: level + 46.0 * across * across - height * peak }
  })

  foot = floor_center.y + 24.0
  outline.extend([Point { x: camera.width, y: foot }, Point { y: foot }])
  painter.trace(outline)
  shades = colors.map(code => painter.lit(hex(code)))
  painter.pen.fill_style =
    painter.gradient(Point { y: level - height * 1.5 }, Point { y: level + 90.0 }, shades)
  painter.pen.fill()
}

fn ridge_line(direction: Spot, phase: F64) -> F64 {
  angle = direction.y.atan2(direction.x) + phase
  1.3 - 1.3 * (angle * 8.0).sin().abs() + 0.5 * (angle * 5.0).sin() + 0.1 * (angle * 37.0).sin()
}
