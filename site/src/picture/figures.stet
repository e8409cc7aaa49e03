// Draws all that's on the snow, from the back to the front.
import browser
import /site/src/rules/cottage { Cottage }
import /site/src/rules/digging { Digging }
import /site/src/rules/globe { Globe }
import /site/src/rules/grid { Cell }
import /site/src/rules/people { Person }
import /site/src/rules/village { Prop, Village }
import ./camera { Camera, Point, Spot }
import ./cottages
import ./folk
import ./painter { Painter }
import ./patch { Silhouette }
import ./props
import ./surface { Surface }

// Something that stands on the snow, and hides what's behind it.
type Figure =
  | cottage(Cottage)
  | prop(Cell, Prop)
  | snowman(units: Int)
  | person(Person)
  | shovel(face: Cell, heap: Cell)

// Whatever `preview` would add or take away is drawn faintly.
pub fn draw(painter: Painter, globe: Globe, preview: Village, ground: Surface) {
  for cell, prop in globe.village.props {
    if prop == :lamp { props.lamp_pool(painter, ground, cell) }
  }

  if globe.digging() is some(work) and work.digger is some(digger) {
    folk.planned_route(painter, ground, digger.ahead.filter(cell => not work.cleared.has(cell)))
  }

  (standing, planned) = (built(globe.village), built(preview))
  all = standing + planned.filter(piece => not standing.has(piece)) + snowmen_and_residents(globe)
  for piece in all.sorted_by(((spot, _)) => painter.camera.nearness(spot)) {
    (spot, figure) = piece
    painter.pen.global_alpha = opacity(standing.has(piece), planned.has(piece))
    figure.draw(painter, globe, preview, ground, spot)
  }

  painter.pen.global_alpha = 1
}

// Just what's built, with no snow on it, so that it stands out when it's small.
pub fn draw_street(painter: Painter, street: Village, ground: Surface) {
  for (_, figure) in built(street).sorted_by(((spot, _)) => painter.camera.nearness(spot)) {
    match figure {
      :cottage(home) => cottages.draw(painter, ground, home, 0, false)
      :prop(cell, :fence) => props.fence(painter, ground, street, cell)
      :prop(cell, :fir) => props.fir(painter, cell, 0)
      :prop(cell, :lamp) => props.lamp(painter, ground, cell)
      else => panic("nothing else is built")
    }
  }
}

// Nothing is drawn farther than this to either side of its spot. A cottage's eaves come nearest.
const widest_half = 2.3 * camera.cell_size

// The pieces and the snowmen that may come within `reach` of this point, in the order that they're
// drawn. The residents are left out, so that one who walks by doesn't take a cottage's click.
pub fn silhouettes(
  view_from: Camera,
  globe: Globe,
  ground: Surface,
  point: Point,
  reach: F64,
) -> List<Silhouette> {
  all = built(globe.village) + snowmen_and_residents(globe)
  near =
    all.filter(((spot, _)) => (view_from.project(spot).x - point.x).abs() <= widest_half + reach)
  near.sorted_by(((spot, _)) => view_from.nearness(spot)).filter_map(((spot, figure)) => {
    cell = try spot.cell()
    patches = match figure {
      :cottage(home) => cottages.patches(view_from, ground, home, globe.snow.lying[cell])
      :prop(_, prop) => props.patches(view_from, ground, globe.village, cell, prop)
      :snowman(units) => folk.snowman_patches(view_from.project(ground.under(spot)), units)
      :person(_) | :shovel(_, _) => return none
    }

    some(Silhouette { cell, patches })
  })
}

table opacity(is_standing: Bool, is_planned: Bool) -> F64 {
  true  | false => 0.3
  false | true  => 0.7
  _     | _     => 1.0
}

fn built(street: Village) -> List<(Spot, Figure)> {
  var all = List<(Spot, Figure)>()
  for _, home in street.cottages { all.push((Spot.of(home.plot.middle), :cottage(home))) }
  for cell, prop in street.props { all.push((Spot.of(cell), :prop(cell, prop))) }
  all
}

fn snowmen_and_residents(globe: Globe) -> List<(Spot, Figure)> {
  var all = List<(Spot, Figure)>()
  for cell in grid.floor {
    if globe.snow.snowmen[cell] > 0 {
      all.push((Spot.of(cell), :snowman(globe.snow.snowmen[cell])))
    }
  }

  if globe.digging() is some(work) { all + residents(work) } else { all }
}

fn residents(work: Digging) -> List<(Spot, Figure)> {
  var all =
    work.strollers.map(person => (folk.spot_of(person, work.cleared), Figure.person(person)))
  if work.digger is some(digger) {
    spot = folk.spot_of(digger, work.cleared)
    all.push((spot, :person(digger)))
    if work.thrown_to is some(heap) { all.push((spot, :shovel(digger.ahead[0], heap))) }
  }

  all
}

fn Figure.draw(
  self,
  painter: Painter,
  globe: Globe,
  preview: Village,
  ground: Surface,
  spot: Spot,
) {
  match self {
    :cottage(home) => {
      is_reached = globe.cleared().has(home.plot.doorstep)
      cottages.draw(painter, ground, home, globe.snow.lying[home.plot.middle], is_reached)
    }
    :prop(cell, :fence) => props.fence(painter, ground, preview, cell)
    :prop(cell, :fir) => props.fir(painter, cell, globe.snow.lying[cell])
    :prop(cell, :lamp) => props.lamp(painter, ground, cell)
    :snowman(units) => folk.snowman(painter, ground.under(spot), units)
    :person(person) => folk.resident(painter, ground, person, spot)
    :shovel(face, heap) =>
      folk.shoveling(painter, spot, ground.under(Spot.of(face)), ground.under(Spot.of(heap)))
  }
}
