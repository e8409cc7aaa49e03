// How the village maps onto the picture. It's seen from above at a slant, and can be turned.
import /site/src/rules/grid { Cell }

// The picture has these units whatever its size on the screen.
pub const width = 720.0
pub const height = 800.0

pub const glass_center = Point { x: 360.0, y: 346.0 }
pub const glass_radius = 338.0
pub const floor_center = Point { x: 360.0, y: 432.0 }

// This is in cells, and reaches a little past the last of them to meet the glass.
pub const floor_radius = 13.35
pub const cell_size = 24.0
pub const slant = 0.58

// The village begins a little turned, so that each cottage shows two walls.
pub const first_angle = 0.42

// A place in the picture.
pub data Point { x: F64 = 0.0, y: F64 = 0.0 }

// A place in the village, in cells east and south of its middle, and above its floor.
pub data Spot { x: F64, y: F64, z: F64 = 0.0 }

pub fn Spot.of(cell: Cell) -> Spot { Spot { x: F64(grid.x_of(cell)), y: F64(grid.y_of(cell)) } }

pub fn Spot.cell(self) -> Cell? { grid.find(try @x.round().to_int(), try @y.round().to_int()) }

pub fn Spot.raised(self, by: F64) -> Spot { Spot { ..self, z: @z + by } }

pub fn Spot.moved(self, along: Spot, by: F64) -> Spot {
  Spot { x: @x + along.x * by, y: @y + along.y * by, z: @z }
}

pub fn Spot.toward(self, other: Spot, share: F64) -> Spot {
  Spot { x: mix(@x, other.x, share), y: mix(@y, other.y, share), z: mix(@z, other.z, share) }
}

pub fn Point.plus(self, x: F64, y: F64) -> Point { Point { x: @x + x, y: @y + y } }

pub fn Point.minus(self, other: Point) -> Point { @plus(-other.x, -other.y) }
pub fn Point.length(self) -> F64 { @x.hypot(@y) }

pub fn mix(from: F64, to: F64, share: F64) -> F64 { from + (to - from) * share }

pub type Camera { cos: F64, sin: F64 }

// With an angle of 0, north is at the back.
pub fn Camera.new(angle: F64) -> Camera { Camera { cos: angle.cos(), sin: angle.sin() } }

// How far a spot is in front of the village's middle.
pub fn Camera.nearness(self, spot: Spot) -> F64 { spot.x * @sin + spot.y * @cos }

pub fn Camera.project(self, spot: Spot) -> Point {
  across = spot.x * @cos - spot.y * @sin
  floor_center.plus(across * cell_size, (@nearness(spot) * slant - spot.z) * cell_size)
}

pub fn Camera.points(self, spots: [Spot]) -> List<Point> { spots.map(spot => @project(spot)) }

// The spot on the floor that's this many cells to the right of the middle, and in front of it.
pub fn Camera.on_floor(self, across: F64, near: F64) -> Spot {
  Spot { x: across * @cos + near * @sin, y: near * @cos - across * @sin }
}

// The spot at this height that's drawn at this point.
pub fn Camera.spot_at(self, point: Point, z: F64) -> Spot {
  across = (point.x - floor_center.x) / cell_size
  @on_floor(across, ((point.y - floor_center.y) / cell_size + z) / slant).raised(z)
}

test "a cell is found again where it's drawn, from any side" (cell: Cell, tenths: i8) {
  camera = Camera(F64(tenths) / 10.0)
  expect camera.spot_at(camera.project(Spot.of(cell).raised(0.3)), 0.3).cell() == cell
}
