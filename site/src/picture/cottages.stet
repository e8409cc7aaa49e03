// Draws a cottage as a solid, so that it looks right from every side.
import browser
import /site/src/rules/cottage { Cottage, Paint }
import /site/src/rules/grid { Direction }
import ./camera { Camera, Point, Spot }
import ./color { Color, hex, lamplight, snow_white }
import ./painter { Painter }
import ./patch { Patch }
import ./surface { Surface, toward_sun }

// These are in cells.
const half_width = 1.22
const eaves = 1.95
pub const ridge = 3.2
const overhang = 0.2

const trim = hex(0xf7f0e2)
const dark_wood = hex(0x4a3029)
const brick = hex(0xa8604a)

pub table color_of(paint: Paint) -> Color {
  :red    => hex(0xc4443a)
  :ochre  => hex(0xe6ac48)
  :blue   => hex(0x5b8cb8)
  :green  => hex(0x5f9273)
  :cream  => hex(0xf0d9b5)
  :timber => hex(0x94603f)
}

// One of the four walls. `out` and `along` are level vectors, one cell long.
data Wall { middle: Spot, out: Spot, along: Spot, has_gable: Bool, has_door: Bool }

fn Wall.of(home: Cottage, facing: Direction) -> Wall {
  out = Spot { x: F64(facing.dx), y: F64(facing.dy) }
  Wall {
    middle: Spot.of(home.plot.middle).moved(out, half_width),
    out,
    along: Spot { x: out.y, y: -out.x },
    // Every other cottage turns its gable to the street.
    has_gable: (Int(facing) + Int(home.plot.direction()) + home.id) % 2 == 0,
    has_door: facing == home.plot.direction(),
  }
}

fn Wall.spot(self, sideways: F64, z: F64) -> Spot { @middle.moved(@along, sideways).raised(z) }

fn Wall.sun(self) -> F64 {
  (0.5 + 0.6 * (@out.x * toward_sun.x + @out.y * toward_sun.y)).clamp(0.1, 1.0)
}

fn Wall.panel(self, left: F64, right: F64, bottom: F64, top: F64) -> List<Spot> {
  [@spot(left, bottom), @spot(right, bottom), @spot(right, top), @spot(left, top)]
}

// From the back to the front.
fn walls_of(view_from: Camera, home: Cottage) -> List<Wall> {
  Direction.all.map(facing => Wall.of(home, facing)).sorted_by(wall => view_from.nearness(wall.out))
}

// All that `draw` covers, but for the smoke.
pub fn patches(view_from: Camera, ground: Surface, home: Cottage, roof_snow: Int) -> List<Patch> {
  walls = walls_of(view_from, home)
  slopes = walls.filter(wall => not wall.has_gable)
  var all = walls[2..].map(wall => Patch { points: view_from.points(outline(ground, wall)) })
  for wall in slopes {
    slope = slope_over(view_from, wall)
    all.push(slope)
    all.extend(snow_on(slope, roof_snow))
  }

  foot = view_from.project(chimney_foot(home, slopes[0]))
  all
    + [-1.0, 1.0].map(sign => Patch { points: chimney_side(foot, sign) })
    + [Patch.around_oval(cap_center(foot), cap_radius_x, cap_radius_y)]
}

pub fn draw(painter: Painter, ground: Surface, home: Cottage, roof_snow: Int, is_reached: Bool) {
  walls = walls_of(painter.camera, home)
  slopes = walls.filter(wall => not wall.has_gable)

  // The far slope is steeper than our line of sight unless we see the ridge nearly end on.
  is_far_slope_hidden = painter.camera.nearness(slopes[0].out) < -0.55
  if is_far_slope_hidden { roof(painter, slopes[0], roof_snow) }
  for wall in walls[2..] {
    side(painter, ground, wall, color_of(home.household.paint), is_reached)
  }

  if not is_far_slope_hidden { roof(painter, slopes[0], roof_snow) }
  roof(painter, slopes[1], roof_snow)
  chimney(painter, chimney_foot(home, slopes[0]), F64(home.id))
}

fn side(painter: Painter, ground: Surface, wall: Wall, color: Color, is_reached: Bool) {
  painter.pen.save()
  painter.polygon(painter.points(outline(ground, wall)), painter.lit(color, sun: wall.sun()))
  painter.pen.clip()
  for board in 1..11 {
    z = F64(board) * 0.28
    painter.line(
      painter.points([wall.spot(-half_width, z), wall.spot(half_width, z)]),
      0.8,
      "rgb(30 10 30 / 0.14)",
    )
  }

  for corner in [-half_width, half_width] {
    painter.line(
      painter.points([wall.spot(corner, 0.0), wall.spot(corner, eaves)]),
      4.0,
      painter.lit(trim, sun: wall.sun()),
    )
  }

  if wall.has_door { door(painter, wall, is_reached) }
  for sign in [-1.0, 1.0] {
    if wall.has_door {
      casement(painter, wall, sign * 0.76, 0.9, 0.17)
    } else {
      casement(painter, wall, sign * 0.52, 0.85, 0.25)
    }
  }

  if wall.has_gable { casement(painter, wall, 0.0, 1.9, 0.2) }
  painter.pen.restore()
}

// A wall's lower edge follows the snow that's heaped against it.
fn outline(ground: Surface, wall: Wall) -> List<Spot> {
  var spots = List.filled_by(13, i => ground.under(wall.spot(half_width * F64(i - 6) / 6.0, 0.0)))
  spots.push(wall.spot(half_width, eaves))
  if wall.has_gable { spots.push(wall.spot(0.0, ridge)) }
  spots.push(wall.spot(-half_width, eaves))
  spots
}

// A door stands open once the path has reached it.
fn door(painter: Painter, wall: Wall, is_open: Bool) {
  opening = painter.points(wall.panel(-0.28, 0.28, 0.0, 1.3))
  painter.cushion(opening, 3.0, painter.lit(trim, sun: wall.sun()))
  painter.polygon(opening, if is_open { lamplight.css() } else { painter.lit(dark_wood) })
  painter.polygon(painter.points(wall.panel(-0.28, -0.08, 0.0, 1.3)), painter.lit(dark_wood))
}

fn casement(painter: Painter, wall: Wall, at: F64, sill: F64, half: F64) {
  frame = painter.lit(trim, sun: wall.sun())
  panes = painter.points(wall.panel(at - half, at + half, sill, sill + 0.52))
  painter.glow(
    painter.camera.project(wall.spot(at, sill + 0.26)),
    20.0,
    lamplight,
    0.6 - 0.4 * painter.daylight,
  )
  painter.cushion(panes, 2.4, frame)
  painter.polygon(panes, lamplight.css())
  bars = painter.lit(brick)
  painter.line(painter.points([wall.spot(at, sill), wall.spot(at, sill + 0.52)]), 0.9, bars)
  painter.line(
    painter.points([wall.spot(at - half, sill + 0.26), wall.spot(at + half, sill + 0.26)]),
    0.9,
    bars,
  )
}

fn slope_over(view_from: Camera, wall: Wall) -> Patch {
  reach = half_width + overhang
  (left, right) = (wall.spot(-reach, 0.0), wall.spot(reach, 0.0))
  points = view_from.points([
    left.moved(wall.out, overhang).raised(eaves - overhang),
    right.moved(wall.out, overhang).raised(eaves - overhang),
    right.moved(wall.out, -half_width).raised(ridge),
    left.moved(wall.out, -half_width).raised(ridge),
  ])
  Patch { points, rounding: 3.0 }
}

// Its shaded underside, and then its top.
fn snow_on(slope: Patch, units: Int) -> [Patch; 2] {
  thickness = F64(min(units, 9))
  [
    Patch {
      points: slope.points.map(point => point.plus(0.0, -0.6 * thickness)),
      rounding: thickness,
    },
    Patch {
      points: slope.points.map(point => point.plus(0.0, -thickness)),
      rounding: thickness * 0.8,
    },
  ]
}

fn roof(painter: Painter, wall: Wall, snow_units: Int) {
  slope = slope_over(painter.camera, wall)
  painter.patch(slope, painter.lit(dark_wood, sun: wall.sun()))
  painter.polygon(slope.points, painter.lit(hex(0x7d5a52), sun: wall.sun()))
  if snow_units == 0 { return }

  [under, top] = snow_on(slope, snow_units)
  painter.pen.save()
  painter.pen.global_alpha = painter.pen.global_alpha * min(F64(snow_units) / 3.0, 1.0)
  painter.patch(under, painter.lit(snow_white, sun: 0.35))
  painter.patch(top, painter.lit(snow_white, sun: 0.5 + wall.sun() / 2.0))
  painter.pen.restore()
}

fn chimney_foot(home: Cottage, under_eaves: Wall) -> Spot {
  gable = Spot { x: under_eaves.along.x.abs(), y: under_eaves.along.y.abs() }
  Spot.of(home.plot.middle).moved(gable, -0.55).raised(ridge)
}

fn chimney_side(foot: Point, sign: F64) -> List<Point> {
  [foot.plus(sign * 5.0, -3.0), foot, foot.plus(0.0, -19.0), foot.plus(sign * 5.0, -19.0)]
}

// The snow on top of a chimney is an oval.
const cap_radius_x = 6.2
const cap_radius_y = 3.0

fn cap_center(foot: Point) -> Point { foot.plus(0.0, -19.5) }

fn chimney(painter: Painter, foot: Spot, phase: F64) {
  at = painter.camera.project(foot)
  painter.polygon(chimney_side(at, -1.0), painter.lit(brick, sun: 0.1))
  painter.polygon(chimney_side(at, 1.0), painter.lit(brick))
  painter.oval(cap_center(at), cap_radius_x, cap_radius_y, painter.lit(snow_white))
  painter.oval(at.plus(0.0, -19.8), 3.0, 1.3, painter.lit(dark_wood))
  for puff in 0..7 {
    age = (painter.seconds * 0.14 + F64(puff) / 7.0 + phase * 0.37) % 1.0
    drift = age * age * 22.0 + (age * 7.0 + phase).sin() * 4.0 * age
    smoke = snow_white.lit(painter.daylight, 0.6).css(opacity: 0.42 * (1.0 - age))
    painter.dot(at.plus(drift, -23.0 - age * 52.0), 2.2 + age * 9.0, smoke)
  }
}
