// Draws firs, lamps and fences.
import /site/src/rules/grid { Cell, x_of, y_of }
import /site/src/rules/village { Prop, Village }
import ./camera { Camera, Point, Spot }
import ./color { hex, lamplight, snow_white }
import ./painter { Painter }
import ./patch { Patch }
import ./surface { Surface }

const needles = hex(0x2f6b52)
const iron = hex(0x2b2f45)
const fence_wood = hex(0x96643f)

// All that a prop covers when it's drawn, but for a lamp's light.
pub fn patches(
  view_from: Camera,
  ground: Surface,
  village: Village,
  cell: Cell,
  prop: Prop,
) -> List<Patch> {
  match prop {
    :fence => fence_parts(view_from, ground, village, cell).map(part => part.patch)
    :fir => {
      foot = view_from.project(Spot.of(cell))
      cones = tiers(foot, cell).map(((tip, half, drop)) => boughs(tip, half, drop))
      cones.map(points => Patch { points, rounding: 1.5 }) + [trunk(foot)]
    }
    :lamp => lamp_parts(view_from, ground, cell).list()
  }
}

fn trunk(foot: Point) -> Patch {
  Patch { points: [foot.plus(0.0, -8.0), foot.plus(0.0, -22.0)], rounding: 5.0 }
}

// Each has a tip, a half width and a drop. No two neighboring firs are the same height.
fn tiers(foot: Point, cell: Cell) -> List<(Point, F64, F64)> {
  size = 0.88 + F64(cell * 37 % 11) * 0.04
  [0.0, 1.0, 2.0, 3.0].map(
    tier => (
      foot.plus(0.0, -(42.0 + tier * 11.5) * size),
      (20.0 - tier * 3.9) * size,
      (28.0 - tier * 2.6) * size,
    )
  )
}

// Each wears more snow as more of it lies at its foot.
pub fn fir(painter: Painter, cell: Cell, snow_units: Int) {
  foot = painter.camera.project(Spot.of(cell))
  painter.patch(trunk(foot), painter.lit(hex(0x553826)))
  for (tip, half, drop) in tiers(foot, cell) {
    painter.cushion(boughs(tip, half, drop), 1.5, painter.lit(needles, sun: 0.0))
    painter.polygon(boughs(tip, half, drop)[3..], painter.lit(needles))
    if snow_units > 0 {
      cover = F64(min(snow_units, 5)) * 0.14
      painter.cushion(
        boughs(tip, half * cover, drop * cover),
        2.0,
        painter.lit(snow_white, sun: 0.5),
      )
      painter.polygon(boughs(tip, half * cover, drop * cover)[3..], painter.lit(snow_white))
    }
  }
}

// A cone's ragged hem, from left to right, and then its tip.
fn boughs(tip: Point, half: F64, drop: F64) -> List<Point> {
  hem = [
    (-1.0, 0.95), (-0.62, 0.9), (-0.42, 1.1), (-0.1, 0.97), (0.18, 1.14), (0.45, 0.96), (0.7, 1.04),
    (1.0, 0.93), (0.0, 0.0),
  ]
  hem.map(((x, y)) => tip.plus(x * half, y * drop))
}

const light_height = 2.3

// Its pole, its base, its lantern and its cap.
fn lamp_parts(view_from: Camera, ground: Surface, cell: Cell) -> [Patch; 4] {
  foot = view_from.project(ground.under(Spot.of(cell)))
  light = view_from.project(Spot.of(cell).raised(light_height))
  lantern = [(-2.8, 5.0), (2.8, 5.0), (4.6, -4.5), (-4.6, -4.5)]
  cap = [(-6.0, -5.0), (6.0, -5.0), (0.0, -10.0)]
  [
    Patch { points: [foot, light], rounding: 2.2 },
    Patch { points: [foot, foot.plus(0.0, -6.0)], rounding: 4.0 },
    Patch { points: lantern.map(((x, y)) => light.plus(x, y)), rounding: 2.0 },
    Patch { points: cap.map(((x, y)) => light.plus(x, y)), rounding: 1.4 },
  ]
}

pub fn lamp(painter: Painter, ground: Surface, cell: Cell) {
  light = painter.camera.project(Spot.of(cell).raised(light_height))
  metal = painter.lit(iron)
  painter.glow(light, 46.0 - 16.0 * painter.daylight, lamplight, 0.7)
  [pole, base, lantern, cap] = lamp_parts(painter.camera, ground, cell)
  for part in [pole, base, lantern] { painter.patch(part, metal) }
  painter.polygon(lantern.points, "#ffe9a8")
  painter.patch(cap, metal)
}

pub fn lamp_pool(painter: Painter, ground: Surface, cell: Cell) {
  foot = painter.camera.project(ground.under(Spot.of(cell)))
  painter.glow(foot, 70.0, lamplight, 0.62 - 0.3 * painter.daylight, squash: camera.slant)
}

data FencePart { patch: Patch, is_picket: Bool }

// A post, with pickets halfway to each fence that it joins. One that stands alone runs east to
// west.
fn fence_parts(
  view_from: Camera,
  ground: Surface,
  village: Village,
  cell: Cell,
) -> List<FencePart> {
  var arms = joins(village, cell), parts = List<FencePart>()
  if arms.is_empty() { arms = [Spot { x: 1.0, y: 0.0 }, Spot { x: -1.0, y: 0.0 }] }
  post = Spot.of(cell)
  for arm in arms {
    for z in [0.55, 0.9] {
      if ground.under(post).z < z {
        points = view_from.points([post.raised(z), post.moved(arm, 0.5).raised(z)])
        parts.push(FencePart { patch: Patch { points, rounding: 2.0 }, is_picket: false })
      }
    }

    parts.push(picket(view_from, ground, post.moved(arm, 0.33), 1.08))
  }

  parts + [picket(view_from, ground, post, 1.2)]
}

pub fn fence(painter: Painter, ground: Surface, village: Village, cell: Cell) {
  for FencePart { patch, is_picket } in fence_parts(painter.camera, ground, village, cell) {
    painter.patch(patch, painter.lit(fence_wood, sun: if is_picket { 1.0 } else { 0.0 }))
    if is_picket {
      painter.oval(patch.points[1].plus(0.0, -1.0), 2.0, 1.4, painter.lit(snow_white))
    }
  }
}

// Two fences join at a corner only if no third already connects them.
fn joins(village: Village, cell: Cell) -> List<Spot> {
  var arms = List<Spot>()
  for dx in -1..=1 {
    for dy in -1..=1 {
      if (dx, dy) == (0, 0) or not has_fence(village, cell, dx, dy) { continue }
      is_bypassed =
        dx != 0 and dy != 0 and (has_fence(village, cell, dx, 0) or has_fence(village, cell, 0, dy))
      if not is_bypassed { arms.push(Spot { x: F64(dx), y: F64(dy) }) }
    }
  }

  arms
}

fn has_fence(village: Village, from: Cell, dx: Int, dy: Int) -> Bool {
  grid.find(x_of(from) + dx, y_of(from) + dy) is some(cell) and village.props.get(cell) == :fence
}

// Its tip shows however deep the snow is, since it still bars the way.
fn picket(view_from: Camera, ground: Surface, spot: Spot, height: F64) -> FencePart {
  foot = ground.under(spot)
  points = view_from.points([foot, spot.raised(max(height, foot.z + 0.2))])
  FencePart { patch: Patch { points, rounding: 2.8 }, is_picket: true }
}
