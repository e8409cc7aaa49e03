// Works out what the pointer is over.
import /site/src/rules/grid { Cell }
import /site/src/rules/village { Prop, Village }
import ./camera { Camera, Point, Spot, cell_size }
import ./cottages

// The usual height of the snow, which is what someone means to point at.
pub const snow_level = 0.3

pub fn ground_at(view_from: Camera, point: Point) -> Cell? {
  view_from.spot_at(point, snow_level).cell()
}

// Where a stroke from this cell toward this point ends. One that would leave the grid is cut short
// at its edge, which is outside the glass.
pub fn ground_toward(view_from: Camera, from: Cell, point: Point) -> Cell {
  (start, end) = (Spot.of(from), view_from.spot_at(point, snow_level))
  if end.cell() is some(cell) { return cell }
  share = min(share_on_grid(start.x, end.x), share_on_grid(start.y, end.y))
  start.toward(end, share).cell() else panic("that much of the stroke is on the grid")
}

fn share_on_grid(from: F64, to: F64) -> F64 {
  edge = F64(grid.radius)
  if to.abs() <= edge { 1.0 } else { (to.clamp(-edge, edge) - from) / (to - from) }
}

// The middle cell of the nearest thing that's drawn at this point, so a roof counts as its cottage.
pub fn piece_at(view_from: Camera, village: Village, point: Point) -> Cell? {
  var hits = List<Cell>()
  for _, home in village.cottages {
    if is_within(view_from, home.plot.middle, cottage_outline, point) {
      hits.push(home.plot.middle)
    }
  }

  for cell, prop in village.props {
    if is_within(view_from, cell, outline_of(prop), point) { hits.push(cell) }
  }

  nearest = try hits.max_by(cell => view_from.nearness(Spot.of(cell)))
  if village.props.get(nearest) != :fence { return nearest }

  // A fence is mostly gaps, so one post doesn't hide another.
  posts = hits.filter(cell => village.props.get(cell) == :fence)
  posts.min_by(cell => (view_from.project(Spot.of(cell)).x - point.x).abs())
}

// A rough shape in cells, which narrows from its foot to its top.
data Outline { half_foot: F64, half_top: F64, height: F64 }

const cottage_outline = Outline { half_foot: 1.6, half_top: 1.2, height: cottages.ridge + 0.6 }

table outline_of(prop: Prop) -> Outline {
  :fence => Outline { half_foot: 0.5, half_top: 0.5, height: 1.3 }
  :fir   => Outline { half_foot: 1.1, half_top: 0.2, height: 3.6 }
  :lamp  => Outline { half_foot: 0.35, half_top: 0.35, height: 2.8 }
}

fn is_within(view_from: Camera, cell: Cell, outline: Outline, point: Point) -> Bool {
  offset = point.minus(view_from.project(Spot.of(cell)))
  up = -offset.y / cell_size
  half = camera.mix(outline.half_foot, outline.half_top, up / outline.height)
  -outline.half_foot / 3.0 <= up <= outline.height and offset.x.abs() / cell_size <= half
}
