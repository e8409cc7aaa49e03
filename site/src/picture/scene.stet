// Puts the whole picture together, from the back to the front.
import browser
import /site/src/rules/cottage { CottageId }
import /site/src/rules/globe { Globe }
import /site/src/rules/grid { Cell }
import /site/src/rules/village { Prop }
import ./camera { Spot }
import ./cottages
import ./glass
import ./painter { Painter }
import ./props
import ./snowfield { Snowfield }
import ./surface { Surface }

// Something that stands on the snow, and hides what's behind it.
type Figure = cottage(CottageId) | prop(Cell, Prop)

pub fn draw(painter: Painter, globe: Globe, edit field: Snowfield, is_hectic: Bool) {
  glass.socket(painter)
  painter.pen.save()
  glass.clip_to_glass(painter)
  glass.sky(painter)
  glass.bowl(painter)
  field.paint(painter, globe, is_hectic)
  for cell, prop in globe.village.props {
    if prop == :lamp { props.lamp_pool(painter, field.surface, cell) }
  }

  for (_, figure) in figures(globe).sorted_by(((spot, _)) => painter.camera.nearness(spot)) {
    figure.draw(painter, globe, field.surface)
  }

  glass.shine(painter)
  painter.pen.restore()
  glass.base(painter)
}

fn figures(globe: Globe) -> List<(Spot, Figure)> {
  var all = List<(Spot, Figure)>()
  for id, home in globe.village.cottages { all.push((Spot.of(home.plot.middle), :cottage(id))) }
  for cell, prop in globe.village.props { all.push((Spot.of(cell), :prop(cell, prop))) }
  all
}

fn Figure.draw(self, painter: Painter, globe: Globe, ground: Surface) {
  match self {
    :cottage(id) => {
      home = globe.village.cottages[id]
      is_reached = globe.cleared().has(home.plot.doorstep)
      cottages.draw(painter, ground, home, globe.snow.lying[home.plot.middle], is_reached)
    }
    :prop(cell, :fence) => props.fence(painter, ground, globe.village, cell)
    :prop(cell, :fir) => props.fir(painter, cell, globe.snow.lying[cell])
    :prop(cell, :lamp) => props.lamp(painter, ground, cell)
  }
}
