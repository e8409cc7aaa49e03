// The parts of the picture that the pieces and the snowmen cover.
import /site/src/rules/globe { Globe }
import /site/src/rules/grid { Cell }
import /site/src/rules/village { Prop }
import ./camera { Camera, Point }
import ./cottages
import ./folk
import ./lineup
import ./patch { Patch }
import ./props
import ./surface { Surface }

// Something that can be pointed at, and the cell that its middle is on.
pub type Thing = cottage(Cell) | prop(Cell, Prop) | snowman(Cell)

pub data Silhouette { thing: Thing, patches: List<Patch> }

pub fn Silhouette.covers(self, point: Point) -> Bool {
  @patches.any(patch => patch.distance_to(point) == 0.0)
}

// Nothing is drawn farther than this to either side of its spot. A cottage's eaves come nearest.
const widest_half = 2.3 * camera.cell_size

// Those that may come within `reach` of this point, in the order that they're drawn. The residents
// are left out, so that one who walks by doesn't take a cottage's click.
pub fn near(
  point: Point,
  reach: F64,
  view_from: Camera,
  globe: Globe,
  ground: Surface,
) -> List<Silhouette> {
  // A door covers as much open as shut, so the paths don't matter.
  all = lineup.built(globe.village, globe.snow, Set()) + lineup.snowmen(globe.snow)
  close =
    all.filter(((spot, _)) => (view_from.project(spot).x - point.x).abs() <= widest_half + reach)
  lineup.back_to_front(close, view_from).map(((spot, figure)) => match figure {
    :cottage(home, roof_snow, _) => Silhouette {
      thing: :cottage(home.plot.middle),
      patches: cottages.patches(view_from, ground, home, roof_snow),
    }
    :prop(cell, prop, _) => Silhouette {
      thing: :prop(cell, prop),
      patches: props.patches(view_from, ground, globe.village, cell, prop),
    }
    :snowman(cell, units) => Silhouette {
      thing: :snowman(cell),
      patches: folk.snowman_patches(view_from.project(ground.under(spot)), units),
    }
    :person(_) | :shovel(_, _) => panic("the residents were left out")
  })
}
