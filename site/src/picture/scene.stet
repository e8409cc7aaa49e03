// The whole picture, and the things about it that change slowly and are no part of the rules.
import browser
import /site/src/rules/globe { Globe }
import ./camera { Camera, Point }
import ./figures
import ./flakes { Current }
import ./glass
import ./hints { Hints }
import ./horizon
import ./painter { Painter }
import ./picking
import ./silhouettes { Thing }
import ./snowfield { Snowfield }

const seconds_to_dawn = 1.6
const seconds_to_dusk = 0.5

pub type Scene {
  field: Snowfield,
  current: Current = Current(),
  daylight: F64,
  angle: F64 = camera.first_angle,
  is_turning: Bool = false,
  seconds: F64 = 0.0,
}

pub fn Scene.new(globe: Globe) -> Scene {
  Scene { field: Snowfield(globe), daylight: if globe.phase is :storm(_) { 0.0 } else { 1.0 } }
}

pub fn Scene.advance(edit self, globe: Globe, angle: F64, seconds: F64) {
  @is_turning = (angle - @angle).abs() > 0.003
  @angle = if @is_turning { camera.mix(@angle, angle, min(seconds * 9.0, 1.0)) } else { angle }
  @seconds += seconds
  @current.advance(globe, seconds)
  brightening = if globe.phase is :storm(_) {
    -seconds / seconds_to_dusk
  } else {
    seconds / seconds_to_dawn
  }

  @daylight = (@daylight + brightening).clamp(0.0, 1.0)
}

// This goes by the picture as it was last drawn, which may be halfway through a turn.
pub fn Scene.thing_at(self, globe: Globe, point: Point) -> Thing? {
  picking.thing_at(Camera(@angle), globe, @field.surface, point)
}

pub fn Scene.draw(edit self, pen: CanvasRenderingContext2D, globe: Globe, hints: Hints) {
  brush = Painter { pen, camera: Camera(@angle), daylight: @daylight, seconds: @seconds }

  horizon.draw(brush)
  glass.bowl(brush)
  @field.paint(brush, globe, @daylight < 1.0 or @is_turning)
  glass.compass(brush)
  hints.draw_square(brush)
  figures.draw(brush, globe, hints.preview else globe.village, @field.surface)
  flakes.draw(brush, @current, globe.snow.airborne)
  glass.shine(brush)
  glass.trim(brush)
  glass.base(brush)
  glass.plaque(brush, globe.village.name)
  hints.draw_name(brush)
}
