// Draws the residents, their shoveling and their snowmen.
import browser
import math { pi }
import /site/src/rules/grid { Cell }
import /site/src/rules/people { Person, ticks_per_step }
import /site/src/rules/snowmen { snowman_size }
import ./camera { Point, Spot }
import ./color { hex, snow_white }
import ./painter { Painter }
import ./patch { Patch }
import ./surface { Surface, path_spot }

const wools = [0xd8402f, 0x2563b0, 0xeaa820, 0x1f8a64, 0x8d4bb0, 0xe86f2d, 0xd95b8c]
const skins = [0xf6cfae, 0xc98f66, 0xefbf98, 0x96603f]
const coal = hex(0x272338)

pub fn spot_of(person: Person, cleared: Set<Cell>) -> Spot {
  here = path_spot(cleared, person.at)
  next = person.ahead.first() else return beside_others(here, person)
  beside_others(
    here.toward(path_spot(cleared, next), F64(person.stride) / F64(ticks_per_step)),
    person,
  )
}

// Each person keeps to a side of the path, so that a family on one doorstep can all be seen.
fn beside_others(spot: Spot, person: Person) -> Spot {
  angle = F64(person.who.number) * 2.1 + F64(person.who.home)
  spot.moved(Spot { x: angle.cos(), y: angle.sin() }, 0.22)
}

pub fn resident(painter: Painter, ground: Surface, person: Person, spot: Spot) {
  feet = painter.camera.project(spot)
  outfit = person.who.home * 3 + person.who.number

  // Those who come third or later in a household are drawn as children.
  size = if person.who.number < 2 { 1.12 } else { 0.85 }
  swing = if person.ahead.is_empty() { 0.0 } else { (painter.seconds * 12.0 + F64(outfit)).sin() }
  painter.pen.save()
  clip_to_bank(painter, ground, spot)
  painter.pen.translate(feet.x, feet.y - swing.abs())
  painter.pen.scale(size, size)
  bundled_up(painter, outfit, swing)
  painter.pen.restore()
}

// A figure in a coat, a scarf and a bobble hat, with its feet at the origin.
fn bundled_up(painter: Painter, outfit: Int, swing: F64) {
  feet = Point {}
  coat = hex(wools[outfit % wools.size])
  hat = painter.lit(hex(wools[(outfit + 2) % wools.size]))
  for sign in [-1.0, 1.0] {
    painter.line(
      [feet.plus(sign * 1.6, -6.0), feet.plus(sign * (1.6 + swing), -0.5)],
      2.4,
      painter.lit(coal),
    )
    painter.line(
      [feet.plus(sign * 3.0, -13.5), feet.plus(sign * 5.4, -8.5 + sign * swing)],
      2.4,
      painter.lit(coat, sun: 0.2),
    )
  }

  painter.cushion(
    [feet.plus(-2.2, -14.0), feet.plus(2.2, -14.0), feet.plus(3.4, -6.0), feet.plus(-3.4, -6.0)],
    2.2,
    painter.lit(coat),
  )
  painter.dot(feet.plus(0.0, -18.2), 3.3, painter.lit(hex(skins[outfit % skins.size])))
  painter.line([feet.plus(-2.6, -14.8), feet.plus(2.4, -14.8), feet.plus(2.8, -11.0)], 1.9, hat)
  painter.cushion([feet.plus(-2.7, -20.6), feet.plus(2.7, -20.6), feet.plus(0.0, -23.2)], 2.0, hat)
  painter.dot(feet.plus(0.0, -24.8), 1.5, painter.lit(snow_white))
}

// Hides whatever is below the top of the snow in front of this spot.
fn clip_to_bank(painter: Painter, ground: Surface, spot: Spot) {
  (right, forward) = (painter.camera.on_floor(1.0, 0.0), painter.camera.on_floor(0.0, 1.0))
  var outline = List.filled_by(5, i => {
    beside = spot.moved(right, F64(i - 2) * 0.25)
    tops = painter.points([0.3, 0.6, 0.9, 1.3].map(far => ground.under(beside.moved(forward, far))))
    tops.min_by(point => point.y) else panic("there are four")
  })

  outline.extend([outline[4].plus(0.0, -50.0), outline[0].plus(0.0, -50.0)])
  painter.trace(outline)
  painter.pen.clip()
}

// The shovel swings from the cell that's being dug to where the snow goes, and clumps fly there.
pub fn shoveling(painter: Painter, digger: Spot, face: Spot, heap: Spot) {
  hands = digger.raised(0.5)
  swing = 0.5 + 0.5 * (painter.seconds * 15.0).sin()
  blade = painter.camera.project(
    digger.toward(face, 0.75).toward(hands.toward(heap, 0.4).raised(0.4), swing)
  )
  painter.line([painter.camera.project(hands), blade], 1.7, painter.lit(hex(0x7a4a28)))
  painter.oval(blade, 3.6, 2.6, painter.lit(hex(0x566079)))
  for clump in 0..4 {
    flown = (painter.seconds * 2.4 + F64(clump) / 4.0) % 1.0
    at = painter.camera.project(face.toward(heap, flown).raised((flown * pi).sin() * 0.95))
    snowball(painter, at, 2.4 + F64(clump % 2))
  }
}

// Dots along the part of the digger's route that's still under snow.
pub fn planned_route(painter: Painter, ground: Surface, cells: [Cell]) {
  for cell in cells {
    painter.oval(
      painter.camera.project(ground.under(Spot.of(cell))),
      2.8,
      1.9,
      "rgb(214 92 56 / 0.8)",
    )
  }
}

// A snowman gains its body, its chest and its head in turn. Each has a center and a radius.
fn snowballs(foot: Point, units: Int) -> List<(Point, F64)> {
  var balls = List<(Point, F64)>()
  for i, (height, radius) in [(6.0, 8.0), (16.5, 6.2), (25.0, 4.6)] {
    grown = min(3.0 * F64(units) / F64(snowman_size) - F64(i), 1.0)
    if grown > 0.0 {
      balls.push((foot.plus(0.0, radius * (1.0 - grown.sqrt()) - height), radius * grown.sqrt()))
    }
  }

  balls
}

fn arm(foot: Point, sign: F64) -> Patch {
  Patch { points: [foot.plus(sign * 5.5, -17.5), foot.plus(sign * 12.0, -22.5)], rounding: 1.1 }
}

fn brim(foot: Point) -> Patch {
  Patch { points: [foot.plus(-5.0, -28.8), foot.plus(5.0, -28.8)], rounding: 1.5 }
}

fn crown(foot: Point) -> List<Point> {
  [foot.plus(-3.0, -29.0), foot.plus(3.0, -29.0), foot.plus(3.2, -35.0), foot.plus(-3.2, -35.0)]
}

// All that `snowman` covers, but for its shadow.
pub fn snowman_patches(foot: Point, units: Int) -> List<Patch> {
  balls = snowballs(foot, units)
    .map(((center, radius)) => Patch { points: [center], rounding: 2.0 * radius })
  if units < snowman_size { return balls }
  balls + [arm(foot, -1.0), arm(foot, 1.0), brim(foot), Patch { points: crown(foot) }]
}

// It's dressed once it's whole.
pub fn snowman(painter: Painter, spot: Spot, units: Int) {
  foot = painter.camera.project(spot)
  painter.oval(foot.plus(-4.0, -1.0), 11.0, 4.5, "rgb(90 115 200 / 0.35)")
  for (center, radius) in snowballs(foot, units) { snowball(painter, center, radius) }
  if units >= snowman_size { dress_snowman(painter, foot) }
}

fn dress_snowman(painter: Painter, foot: Point) {
  black = painter.lit(coal)
  for sign in [-1.0, 1.0] {
    painter.patch(arm(foot, sign), painter.lit(hex(0x553826)))
    painter.dot(foot.plus(sign * 1.7, -26.0), 0.75, black)
    painter.dot(foot.plus(0.0, -15.5 + sign * 1.7), 0.8, black)
  }

  painter.line([foot.plus(0.0, -24.4), foot.plus(4.6, -23.8)], 1.5, painter.lit(hex(0xf07d22)))
  painter.line(
    [foot.plus(3.6, -20.8), foot.plus(-3.6, -20.8), foot.plus(-4.6, -15.5)],
    2.2,
    painter.lit(hex(wools[0])),
  )
  painter.patch(brim(foot), black)
  painter.polygon(crown(foot), black)
}

// Its shaded rim is what lets it be seen against more snow.
fn snowball(painter: Painter, center: Point, radius: F64) {
  painter.dot(center, radius, painter.lit(snow_white, sun: 0.0))
  painter.dot(center.plus(radius * 0.1, radius * -0.1), radius * 0.8, painter.lit(snow_white))
}

test "someone halfway through a step is drawn halfway between the two cells" {
  (from, to) = (grid.at(2, 0), grid.at(3, 0))
  standing = Person { who: people.Resident { home: 0, number: 0 }, at: from }
  walking = Person { ..standing, ahead: [to], stride: 4 }
  moved = spot_of(walking, Set.of([from, to])).x - spot_of(standing, Set.of([from, to])).x
  expect moved.to_fixed(3) == "0.500"
}
