// A small, still picture of a street, for the shelf.
import browser
import /site/src/rules/village { Village }
import ./camera { Camera, cell_size, floor_center, floor_radius }
import ./field { Field }
import ./figures
import ./painter { Painter }
import ./surface { Surface }

// The part of the whole picture that has the street in it.
const left = 24.0
const top = 164.0
const width = 672.0

pub fn draw(canvas: HTMLCanvasElement, street: Village) {
  pen = canvas.get_context("2d") else return
  scale = F64(canvas.width) / width
  pen.set_transform(scale, 0, 0, scale, -left * scale, -top * scale)
  brush = Painter { pen, camera: Camera(camera.first_angle), daylight: 1.0, seconds: 0.0 }
  radius = floor_radius * cell_size
  brush.oval(floor_center, radius, radius * camera.slant, "#eef2fc")
  figures.draw_street(brush, street, Surface { height: Field(), sun: Field(), bare: Field() })
}
