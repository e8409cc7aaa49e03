// The snow takes far longer to draw than anything else, so its picture is kept from frame to frame.
import browser
import /site/src/rules/globe { Globe }
import /site/src/rules/grid { Cell }
import /site/src/rules/snow { Layer }
import /site/src/rules/village { Village }
import ./camera { Camera }
import ./painter { Painter }
import ./surface { Surface }
import ./terrain

// One shovelful makes too little difference to be worth drawing.
const seconds_between_shapes = 0.08

data Shape { village: Village, lying: Layer, cleared: Set<Cell> }
data Viewpoint { camera: Camera, daylight: F64, coarseness: Int }

pub type Snowfield {
  pub readonly surface: Surface,
  shape: Shape,
  shaped_at: F64 = 0.0,
  sheet: OffscreenCanvas,
  drawn_from: Viewpoint? = none,
}

pub fn Snowfield.new(globe: Globe) -> Snowfield {
  shape = shape_of(globe)
  Snowfield {
    surface: shape.surface(),
    shape,
    sheet: OffscreenCanvas(terrain.width, terrain.height),
  }
}

// While everything is on the move, a coarser picture looks the same and takes a quarter of the
// time.
pub fn Snowfield.paint(edit self, painter: Painter, globe: Globe, is_hectic: Bool) {
  shape = shape_of(globe)
  if painter.seconds - @shaped_at >= seconds_between_shapes and shape != @shape {
    @shaped_at = painter.seconds
    @surface = shape.surface()
    @shape = shape
    @drawn_from = none
  }

  viewpoint = Viewpoint {
    camera: painter.camera,
    daylight: painter.daylight,
    coarseness: if is_hectic { 2 } else { 1 },
  }

  if @drawn_from != viewpoint { @redraw(viewpoint) }
  painter.pen.draw_image(@sheet, terrain.left, terrain.top, terrain.width, terrain.height)
}

fn Snowfield.redraw(edit self, viewpoint: Viewpoint) {
  columns = terrain.width / viewpoint.coarseness
  if @sheet.width != columns {
    @sheet = OffscreenCanvas(columns, terrain.height / viewpoint.coarseness)
  }

  bytes = terrain.pixels(@surface, viewpoint.camera, viewpoint.daylight, viewpoint.coarseness)
  pen = @sheet.get_context("2d") else panic("a new canvas has a 2D context")
  pen.put_image_data(ImageData(Uint8ClampedArray(bytes), columns), 0, 0)
  @drawn_from = viewpoint
}

fn shape_of(globe: Globe) -> Shape {
  Shape { village: globe.village, lying: globe.snow.lying, cleared: globe.cleared() }
}

fn Shape.surface(self) -> Surface { Surface(@village, @lying, @cleared) }
