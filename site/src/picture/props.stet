// Draws firs, lamps and fences.
import /site/src/rules/grid { Cell, x_of, y_of }
import /site/src/rules/village { Village }
import ./camera { Point, Spot }
import ./color { hex, lamplight, snow_white }
import ./painter { Painter }
import ./surface { Surface }

const needles = hex(0x2f6b52)
const iron = hex(0x2b2f45)
const fence_wood = hex(0x96643f)

// No two neighboring firs are the same height. Each wears more snow as more of it lies at its foot.
pub fn fir(painter: Painter, cell: Cell, snow_units: Int) {
  foot = painter.camera.project(Spot.of(cell))
  size = 0.88 + F64(cell * 37 % 11) * 0.04
  painter.line([foot.plus(0.0, -8.0), foot.plus(0.0, -22.0)], 5.0, painter.lit(hex(0x553826)))
  for tier in 0..4 {
    tip = foot.plus(0.0, -(42.0 + F64(tier) * 11.5) * size)
    half = (20.0 - F64(tier) * 3.9) * size
    drop = (28.0 - F64(tier) * 2.6) * size
    painter.cushion(boughs(tip, half, drop), 1.5, painter.lit(needles, sun: 0.0))
    painter.polygon(boughs(tip, half, drop)[3..], painter.lit(needles))
    if snow_units > 0 {
      cover = F64(min(snow_units, 5)) * 0.14
      painter.cushion(
        boughs(tip, half * cover, drop * cover),
        2.0,
        painter.lit(snow_white, sun: 0.5),
      )
      painter.polygon(boughs(tip, half * cover, drop * cover)[3..], painter.lit(snow_white))
    }
  }
}

// A cone's ragged hem, from left to right, and then its tip.
fn boughs(tip: Point, half: F64, drop: F64) -> List<Point> {
  hem = [
    (-1.0, 0.95), (-0.62, 0.9), (-0.42, 1.1), (-0.1, 0.97), (0.18, 1.14), (0.45, 0.96), (0.7, 1.04),
    (1.0, 0.93), (0.0, 0.0),
  ]
  hem.map(((x, y)) => tip.plus(x * half, y * drop))
}

pub fn lamp(painter: Painter, ground: Surface, cell: Cell) {
  foot = painter.camera.project(ground.under(Spot.of(cell)))
  light = painter.camera.project(Spot.of(cell).raised(2.3))
  metal = painter.lit(iron)
  painter.glow(light, 46.0 - 16.0 * painter.daylight, lamplight, 0.7)
  painter.line([foot, light], 2.2, metal)
  painter.line([foot, foot.plus(0.0, -6.0)], 4.0, metal)
  lantern = [
    light.plus(-2.8, 5.0), light.plus(2.8, 5.0), light.plus(4.6, -4.5), light.plus(-4.6, -4.5),
  ]
  painter.cushion(lantern, 2.0, metal)
  painter.polygon(lantern, "#ffe9a8")
  painter.cushion(
    [light.plus(-6.0, -5.0), light.plus(6.0, -5.0), light.plus(0.0, -10.0)],
    1.4,
    metal,
  )
}

pub fn lamp_pool(painter: Painter, ground: Surface, cell: Cell) {
  foot = painter.camera.project(ground.under(Spot.of(cell)))
  painter.glow(foot, 70.0, lamplight, 0.62 - 0.3 * painter.daylight, squash: camera.slant)
}

// A post, with pickets halfway to each fence that it joins. One that stands alone runs east to
// west.
pub fn fence(painter: Painter, ground: Surface, village: Village, cell: Cell) {
  var arms = joins(village, cell)
  if arms.is_empty() { arms = [Spot { x: 1.0, y: 0.0 }, Spot { x: -1.0, y: 0.0 }] }
  post = Spot.of(cell)
  for arm in arms {
    for z in [0.55, 0.9] {
      if ground.under(post).z < z {
        rail = painter.points([post.raised(z), post.moved(arm, 0.5).raised(z)])
        painter.line(rail, 2.0, painter.lit(fence_wood, sun: 0.0))
      }
    }

    picket(painter, ground, post.moved(arm, 0.33), 1.08)
  }

  picket(painter, ground, post, 1.2)
}

// Two fences join at a corner only if no third already connects them.
fn joins(village: Village, cell: Cell) -> List<Spot> {
  var arms = List<Spot>()
  for dx in -1..=1 {
    for dy in -1..=1 {
      if (dx, dy) == (0, 0) or not has_fence(village, cell, dx, dy) { continue }
      is_bypassed =
        dx != 0 and dy != 0 and (has_fence(village, cell, dx, 0) or has_fence(village, cell, 0, dy))
      if not is_bypassed { arms.push(Spot { x: F64(dx), y: F64(dy) }) }
    }
  }

  arms
}

fn has_fence(village: Village, from: Cell, dx: Int, dy: Int) -> Bool {
  grid.find(x_of(from) + dx, y_of(from) + dy) is some(cell) and village.props.get(cell) == :fence
}

// Its tip shows however deep the snow is, since it still bars the way.
fn picket(painter: Painter, ground: Surface, spot: Spot, height: F64) {
  foot = ground.under(spot)
  ends = painter.points([foot, spot.raised(max(height, foot.z + 0.2))])
  painter.line(ends, 2.8, painter.lit(fence_wood))
  painter.oval(ends[1].plus(0.0, -1.0), 2.0, 1.4, painter.lit(snow_white))
}
