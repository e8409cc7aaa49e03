// Draws all that's on the snow, from the back to the front.
import browser
import /site/src/rules/globe { Globe }
import /site/src/rules/snow { Snow }
import /site/src/rules/village { Village }
import ./camera { Spot }
import ./cottages
import ./folk
import ./lineup { Figure, back_to_front, built }
import ./painter { Painter }
import ./props
import ./surface { Surface }

// Whatever `preview` would add or take away is drawn faintly.
pub fn draw(painter: Painter, globe: Globe, preview: Village, ground: Surface) {
  for cell, prop in globe.village.props {
    if prop == :lamp { props.lamp_pool(painter, ground, cell) }
  }

  if globe.digging() is some(work) and work.digger is some(digger) {
    folk.planned_route(painter, ground, digger.ahead.filter(cell => not work.cleared.has(cell)))
  }

  cleared = globe.cleared()
  standing = built(globe.village, globe.snow, cleared)
  planned = built(preview, globe.snow, cleared)
  var all = standing + planned.filter(piece => not standing.has(piece)) + lineup.snowmen(globe.snow)
  if globe.digging() is some(work) { all += lineup.residents(work) }
  for piece in back_to_front(all, painter.camera) {
    (spot, figure) = piece
    painter.pen.global_alpha = opacity(standing.has(piece), planned.has(piece))
    draw_figure(painter, ground, preview, spot, figure)
  }

  painter.pen.global_alpha = 1
}

// Just what's built, with no snow on it, so that it stands out when it's small.
pub fn draw_street(painter: Painter, street: Village, ground: Surface) {
  for (spot, figure) in back_to_front(built(street, Snow(), Set()), painter.camera) {
    draw_figure(painter, ground, street, spot, figure)
  }
}

table opacity(is_standing: Bool, is_planned: Bool) -> F64 {
  true  | false => 0.3
  false | true  => 0.7
  _     | _     => 1.0
}

// A fence joins up with the others in this street.
fn draw_figure(painter: Painter, ground: Surface, street: Village, spot: Spot, figure: Figure) {
  match figure {
    :cottage(home, roof_snow, is_reached) =>
      cottages.draw(painter, ground, home, roof_snow, is_reached)
    :prop(cell, :fence, _) => props.fence(painter, ground, street, cell)
    :prop(cell, :fir, snow_units) => props.fir(painter, cell, snow_units)
    :prop(cell, :lamp, _) => props.lamp(painter, ground, cell)
    :snowman(_, units) => folk.snowman(painter, ground.under(spot), units)
    :person(person) => folk.resident(painter, ground, person, spot)
    :shovel(face, heap) =>
      folk.shoveling(painter, spot, ground.under(Spot.of(face)), ground.under(Spot.of(heap)))
  }
}
