// Works out what the pointer is over.
import /site/src/rules/globe { Globe }
import /site/src/rules/grid { Cell }
import ./camera { Camera, Point, Spot }
import ./patch { Patch }
import ./silhouettes { Silhouette, Thing }
import ./surface { Surface }

// The usual height of the snow, which is what someone means to point at.
pub const snow_level = 0.3

pub fn ground_at(view_from: Camera, point: Point) -> Cell? {
  view_from.spot_at(point, snow_level).cell()
}

// Where a stroke from this cell toward this point ends. One that would leave the grid is cut short
// at its edge, which is outside the glass.
pub fn ground_toward(view_from: Camera, from: Cell, point: Point) -> Cell {
  (start, end) = (Spot.of(from), view_from.spot_at(point, snow_level))
  if end.cell() is some(cell) { return cell }
  share = min(share_on_grid(start.x, end.x), share_on_grid(start.y, end.y))
  start.toward(end, share).cell() else panic("that much of the stroke is on the grid")
}

fn share_on_grid(from: F64, to: F64) -> F64 {
  edge = F64(grid.radius)
  if to.abs() <= edge { 1.0 } else { (to.clamp(-edge, edge) - from) / (to - from) }
}

// How far a click may miss by, in the picture's units.
const edge_reach = 2.0
const thin_reach = 8.0

// The piece or the snowman that's drawn in front at this point. A near miss only counts where none
// is drawn, and only of a part that can be seen.
pub fn thing_at(view_from: Camera, globe: Globe, ground: Surface, point: Point) -> Thing? {
  if point.minus(camera.glass_center).length() > camera.glass_radius { return none }
  shapes = silhouettes.near(point, thin_reach, view_from, globe, ground)
  if shapes.last_where(shape => shape.covers(point)) is some(front) { return front.thing }

  var misses = List<(Thing, F64)>()
  for i, shape in shapes {
    for (patch, reach) in near_misses(view_from, shape) {
      gap = patch.distance_to(point)
      if gap <= reach
          and not shapes[i + 1..].any(nearer => nearer.covers(patch.nearest_to(point))) {
        misses.push((shape.thing, gap))
      }
    }
  }

  misses.min_by(((_, gap)) => gap)?.0
}

// Each part of it that may be missed, and by how much.
fn near_misses(view_from: Camera, shape: Silhouette) -> List<(Patch, F64)> {
  reach = if shape.thing is :prop(_, :fence | :lamp) { thin_reach } else { edge_reach }
  parts = shape.patches.map(patch => (patch, reach))
  :prop(cell, _) = shape.thing else return parts

  // The click that put a prop there still finds it, even if a drift has since buried its foot.
  foot = view_from.project(Spot.of(cell).raised(snow_level))
  parts + [(Patch { points: [foot] }, thin_reach)]
}
