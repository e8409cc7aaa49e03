// Turns the snow's surface into pixels. Each column is filled from the front to the back, so that a
// drift hides whatever ground lies behind it.
import ./camera { Camera, cell_size, floor_center, floor_radius, slant }
import ./color { Color, byte, hex, snow_white }
import ./surface { Surface }

// The part of the picture that the snow can cover, with room at the top for drifts at the back.
pub const width = 648
pub const height = 426
pub const left = floor_center.x - 324.0
pub const top = floor_center.y - 238.0

const trodden_ground = hex(0x8f8296)

// Four bytes to a pixel, where each pixel is `coarseness` of the picture's units across.
pub fn pixels(surface: Surface, camera: Camera, daylight: F64, coarseness: Int) -> List<u8> {
  (columns, rows, step) = (width / coarseness, height / coarseness, F64(coarseness))
  (shaded, sunny) = (snow_white.lit(daylight, 0.0), snow_white.lit(daylight, 1.0))
  ground = trodden_ground.lit(daylight, 0.8)
  var bytes = List.filled(columns * rows * 4, u8(0))
  for column in 0..columns {
    across = (left + (F64(column) + 0.5) * step - floor_center.x) / cell_size
    if across.abs() >= floor_radius { continue }
    front = (floor_radius * floor_radius - across * across).sqrt()
    var near = front, filled_from = row_of(front, 0.0, step)
    while near > -front {
      spot = camera.on_floor(across, near)
      row = row_of(near, surface.height.at(spot.x, spot.y), step)
      near -= step / (cell_size * slant)
      if row >= filled_from { continue }

      snow = shaded.toward(sunny, surface.sun.at(spot.x, spot.y))
      seen = snow.toward(ground, surface.bare.at(spot.x, spot.y))
      for y in row..filled_from { put(edit bytes, (y * columns + column) * 4, seen) }
      filled_from = row
    }
  }

  bytes
}

fn row_of(near: F64, z: F64, step: F64) -> Int {
  ((floor_center.y - top + (near * slant - z) * cell_size) / step).to_int_clamped(0, height)
}

fn put(edit bytes: List<u8>, at: Int, color: Color) {
  bytes[at] = byte(color.red)
  bytes[at + 1] = byte(color.green)
  bytes[at + 2] = byte(color.blue)
  bytes[at + 3] = 255
}
