import math { tau }
import random { Rng }
import test_tabs { BrowserTab, wait }
import /site/src/helpers { canvas, open_saved }
import /site/src/rules/cottage { Household }
import /site/src/rules/globe { Globe, Keepsake }
import /site/src/rules/snow { Snow }
import /site/src/rules/village { Prop, Village }
import ./color { byte, hex }
import ./field { Field }

fn cell_of(thing: Thing?) -> Cell? {
  match try thing {
    :cottage(cell) | :prop(cell, _) | :snowman(cell) => cell
  }
}

// The ground is bare and flat.
fn piece_at(view_from: Camera, street: Village, point: Point) -> Cell? {
  flat = Surface { height: Field(), sun: Field(), bare: Field() }
  cell_of(thing_at(view_from, Globe(street, :west, 0), flat, point))
}

test "a roof picks its cottage, unless a lamp is in front of it" {
  var street = Village()
  street.add_cottage(grid.at(0, 0), :north)
  street.add_prop(grid.at(1, 2), :lamp)
  front = Camera(0.0)
  expect piece_at(front, street, front.project(Spot { x: 0.0, y: 0.0, z: 3.0 })) == grid.at(0, 0)
  expect piece_at(front, street, front.project(Spot { x: 1.0, y: 2.0, z: 2.3 })) == grid.at(1, 2)
  expect piece_at(front, street, front.project(Spot { x: 4.0, y: 0.0 })) is none
}

test "a near miss takes a lamp or a post, unless a cottage is really drawn there" {
  prop = each(Prop.lamp, Prop.fence)
  var street = Village()
  street.add_prop(grid.at(0, 2), prop)

  // From this side, a lone post and its pickets are all in a line.
  side = Camera(tau / 4.0)
  beside = side.project(Spot { x: 0.0, y: 2.0, z: 0.9 }).plus(9.0, 0.0)
  expect piece_at(side, street, beside) == grid.at(0, 2)
  expect piece_at(side, street, beside.plus(1.0, 0.0)) is none
  street.add_cottage(grid.at(-2, 2), :west)
  expect piece_at(side, street, beside) == grid.at(-2, 2)
}

test "a near miss doesn't take a post that's hidden behind a cottage" {
  var street = Village()
  street.add_prop(grid.at(1, -2), :fence)
  front = Camera(-0.05)
  past_the_eaves = front.project(Spot { x: 1.72, y: -2.0, z: 0.9 })
  expect piece_at(front, street, past_the_eaves) == grid.at(1, -2)
  street.add_cottage(grid.at(0, 0), :south)
  expect piece_at(front, street, past_the_eaves) is none
}

test "a prop is found where it was put, even once a drift has lifted its foot" {
  var street = Village()
  prop = each(Prop.all)
  street.add_prop(grid.at(0, 0), prop)
  drift = Surface {
    height: Field.smoothed(List.filled(grid.cell_count, 1.5)),
    sun: Field(),
    bare: Field(),
  }

  point = Camera(0.0).project(Spot { x: 0.0, y: 0.0, z: snow_level })
  expect thing_at(Camera(0.0), Globe(street, :west, 0), drift, point) == :prop(grid.at(0, 0), prop)
}

test "a stroke ends under the pointer, or else outside the glass on the way to it" (
  from: Cell,
  x: i16,
  y: i16,
  tenths: i8,
) {
  (view_from, point) = (Camera(F64(tenths) / 10.0), Point { x: F64(x), y: F64(y) })
  to = ground_toward(view_from, from, point)
  if ground_at(view_from, point) is some(cell) {
    expect to == cell
  } else {
    (start, end, wanted) = (Spot.of(from), Spot.of(to), view_from.spot_at(point, snow_level))
    (east, south) = (wanted.x - start.x, wanted.y - start.y)
    aside = ((end.x - start.x) * south - (end.y - start.y) * east) / east.hypot(south)
    expect not grid.is_on_floor(to) and aside.abs() <= 0.5
    expect (end.x - start.x) * east + (end.y - start.y) * south >= 0.0
  }
}

type Near = Int where -2 <= it <= 2

test "each post of a fence can be picked at its tip, and lower down unless one is in front" (
  posts: List<(Near, Near)>,
) {
  var street = Village()
  for (x, y) in posts {
    street.add_prop(grid.at(x, y), :fence) catch _ { continue }
  }

  for eighths in 0..8 {
    view_from = Camera(camera.first_angle + F64(eighths) * tau / 8.0)
    for cell, _ in street.props {
      foot = view_from.project(Spot.of(cell))
      expect piece_at(view_from, street, view_from.project(Spot.of(cell).raised(1.2))) == cell
      for z in [0.0, snow_level] {
        picked = piece_at(view_from, street, view_from.project(Spot.of(cell).raised(z)))
          else panic("a post is there")
        apart = view_from.project(Spot.of(picked)).minus(foot)
        expect picked == cell or (0.0 < apart.y < 32.0 and apart.x.abs() < 19.0)
      }
    }
  }
}

// Things are crowded around a blue cottage, on bare ground or in deep snow. The first snowman is
// half made, and the second has all the snow that's left over.
fn crowded_globe(edit rng: Rng, depth: Size) -> Globe {
  var street = Village(), fallen = Snow()
  street.add_cottage(grid.at(0, 0), grid.Direction.all[rng.below(4)])
  street.set_household(0, Household { name: "Home", residents: "Mum", paint: :blue })
  var free = grid.floor.filter(
    cell => street.is_vacant(cell) and grid.square_distance(cell, grid.at(0, 0)) <= 10
  )
  rng.shuffle(edit free)
  for i, prop in [Prop.fir, Prop.fir, Prop.lamp, Prop.lamp, Prop.fence, Prop.fence, Prop.fence] {
    street.add_prop(free[i], prop)
  }

  // A roof with less than three shows through, in much the same gray as the ground.
  fallen.land(grid.at(0, 0), [0, 3, 9][rng.below(3)])
  for cell in free { fallen.land(cell, depth) }
  for (cell, units) in [(free[7], Size(9)), (free[8], Size(5000))] {
    fallen.land(cell, units)
    fallen.pack_snowman(cell, cell, fallen.lying[cell] - depth)
  }

  Globe.resume(
    street,
    Keepsake { snow: fallen, wind: none, cleared: [street.cottages[0].plot.doorstep] },
    1,
  )
}

type Sight = cottage | fir | lamp | fence | snowman | something_white | ground

// A cottage's walls, roof and chimney, and the rest, as they look in each light.
const inks: Map<(Int, Int, Int), Sight> = Map.of(
  [
    (0x5b8cb8, Sight.cottage),
    (0x7d5a52, Sight.cottage),
    (0xa8604a, Sight.cottage),
    (0x2f6b52, Sight.fir),
    (0x2b2f45, Sight.lamp),
    (0x96643f, Sight.fence),
    (0x272338, Sight.snowman),
  ].flat_map(
    ((code, sight)) => [0.0, 0.1, 0.2, 0.8, 1.0].map(sun => (hex(code).lit(1.0, sun), sight))
  ),
  ((ink, sight)) => ((Int(byte(ink.red)), Int(byte(ink.green)), Int(byte(ink.blue))), sight),
)

// What a pixel shows, going only by its color. A blend at an edge or in a lamp's glow shows none.
fn sight_at(tab: BrowserTab, x: Int, y: Int) -> Sight? {
  color = tab.color_at(canvas(), F64(x) + 0.5, F64(y) + 0.5)
  match (color.r, color.g, color.b) {
    (240..=255, 240..=255, 245..=255) => :something_white
    (135..=165, 130..=152, 160..=170) => :ground
    else => inks.get((color.r, color.g, color.b))
  }
}

fn is_near_something(tab: BrowserTab, x: Int, y: Int, pixels: Int) -> Bool {
  for right in -pixels..=pixels {
    for down in -pixels..=pixels {
      if right * right + down * down > pixels * pixels { continue }
      if sight_at(tab, x + right, y + down) != :ground { return true }
    }
  }

  false
}

fn taken_at(view_from: Camera, world: Globe, ground: Surface, point: Point) -> Sight {
  match thing_at(view_from, world, ground, point) {
    some(:cottage(cell)) if world.village.cottage_at(cell) is not none => :cottage
    some(:prop(cell, prop)) if world.village.props.get(cell) == prop => match prop {
      :fir => :fir
      :lamp => :lamp
      :fence => :fence
    }
    some(:snowman(cell)) if world.snow.snowmen[cell] > 0 => :snowman
    some(_) => panic("no such thing is on that cell")
    none => :ground
  }
}

test "each pixel of a crowded street picks the thing whose color it has, from any side"
    with test_tabs {
  set_time_limit(5m)
  eighths = each(0..8)
  (is_bare, view_from) = (eighths < 5, Camera(camera.first_angle + F64(eighths) * tau / 8.0))
  var rng = random.new(eighths), seen = Set<Sight>(), mistakes = List<Text>()
  world = crowded_globe(edit rng, if is_bare { 0 } else { 60 })
  tab = open_saved(world.village, world.keepsake())
  tab.set_frame_rate(4)
  for _ in 0..eighths { tab.click("Turn left") }
  wait(500ms)

  ground = Surface(world.village, world.snow.lying, world.cleared())
  scale = tab.bounding_box(canvas()).width / camera.width
  doorstep = view_from.project(Spot.of(world.village.cottages[0].plot.doorstep))
  for x in 262..422 by 3 {
    for y in 290 + x % 11..450 by 11 {
      point = Point { x: (F64(x) + 0.5) / scale, y: (F64(y) + 0.5) / scale }
      is_resident = (point.x - doorstep.x).abs() < 14.0 and -34.0 < point.y - doorstep.y < 6.0
      sight = sight_at(tab, x, y) else continue
      if is_resident { continue }
      seen.add(sight)
      taken = taken_at(view_from, world, ground, point)
      is_right = match sight {
        :something_white => not is_bare or taken != :ground
        :ground => taken == :ground
          or is_near_something(tab, x, y, if taken is :cottage | :snowman { 3 } else { 9 })
        else => taken == sight
      }

      if not is_right {
        mistakes.push("({x}, {y}) shows {sight.name}, and takes {taken.name}")
      }
    }
  }

  expect mistakes == [] and seen.size >= 5
}
