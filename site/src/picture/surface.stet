// The shape of the snow as it's drawn: smooth drifts, with the paths cut into them.
import /site/src/rules/grid { Cell, cell_count }
import /site/src/rules/paths
import /site/src/rules/snow { Layer }
import /site/src/rules/village { Village }
import ./camera { Spot }
import ./field { Field, side }

// How high one unit of snow is, in cells.
const unit_height = 0.034

// The sun is low in the southeast.
pub const toward_sun = Spot { x: 0.86, y: 0.5 }

// `sun` and `bare` go from 0 to 1, and say how well lit the snow is and how much ground shows.
pub data Surface { height: Field, sun: Field, bare: Field }

pub fn Surface.new(village: Village, lying: Layer, cleared: Set<Cell>) -> Surface {
  var height = Field.smoothed(undisturbed_depths(village, lying, cleared))
  var bare = trenches(village, cleared)
  for i in 0..side * side {
    depth = height.samples[i]
    height.samples[i] = depth * (1.0 - bare.samples[i]) * unit_height
    bare.samples[i] = max(bare.samples[i].powi(2), (1.0 - depth / 2.5) * 0.8)
  }

  Surface { sun: sunlight(height, shadows(village)), height, bare }
}

// The same spot, resting on the snow.
pub fn Surface.under(self, spot: Spot) -> Spot { Spot { ..spot, z: @height.at(spot.x, spot.y) } }

// Where a path is drawn through this cell. Its corners are eased, so a staircase becomes a
// diagonal.
pub fn path_spot(cleared: Set<Cell>, cell: Cell) -> Spot {
  [before, after] =
    grid.neighbors(cell).filter(other => cleared.has(other)) else return Spot.of(cell)
  Spot.of(cell).toward(Spot.of(before).toward(Spot.of(after), 0.5), 0.4)
}

// Paths, cottages and the cells beyond the glass take the depth of the snow beside them, or the
// smoothing would make that sag toward every edge.
fn undisturbed_depths(village: Village, lying: Layer, cleared: Set<Cell>) -> List<F64> {
  var is_snowfield = List.filled(cell_count, false)
  for cell in grid.floor {
    is_snowfield[cell] = not cleared.has(cell) and village.cottage_at(cell) is none
  }

  List.filled_by(cell_count, cell => {
    if is_snowfield[cell] { return F64(lying[cell]) }
    beside = grid.neighbors(cell).filter(other => is_snowfield[other]).map(other => lying[other])
    F64(beside.min() else 5)
  })
}

fn trenches(village: Village, cleared: Set<Cell>) -> Field {
  var cut = Field()
  for home in paths.connected(village, cleared) {
    dig(edit cut, Spot.of(home.plot.hallway()), path_spot(cleared, home.plot.doorstep))
  }

  for cell in cleared {
    here = path_spot(cleared, cell)
    dig(edit cut, here, here)
    for other in grid.neighbors(cell) {
      if other > cell and cleared.has(other) { dig(edit cut, here, path_spot(cleared, other)) }
    }
  }

  cut
}

fn dig(edit cut: Field, from: Spot, to: Spot) { cut.stroke(from, to, 0.36, 0.82) }

fn shadows(village: Village) -> Field {
  var cast = Field()
  for _, home in village.cottages {
    middle = Spot.of(home.plot.middle)
    cast.stroke(middle.moved(toward_sun, -0.4), middle.moved(toward_sun, -1.9), 1.2, 2.0)
  }

  for cell, prop in village.props {
    (length, core, reach) = match prop {
      :fir => (1.6, 0.2, 1.0)
      :fence => (0.5, -0.4, 0.9)
      :lamp => (1.3, -0.1, 0.25)
    }

    cast.stroke(Spot.of(cell), Spot.of(cell).moved(toward_sun, -length), core, reach)
  }

  cast
}

fn sunlight(height: Field, shadow: Field) -> Field {
  var sun = Field()
  for i in 0..side * side {
    // The snow is drawn out to the field's edge, where a sample stands in for its missing neighbor.
    (row, column) = (i / side, i % side)
    east = height.samples[i + Int(column < side - 1)] - height.samples[i - Int(column > 0)]
    south = height.samples[i + side * Int(row < side - 1)] - height.samples[i - side * Int(row > 0)]
    rise_toward_sun = (east * toward_sun.x + south * toward_sun.y) * F64(field.detail) / 2.0
    open_sky = 0.56 + 0.55 * height.samples[i] - 1.2 * rise_toward_sun
    sun.samples[i] = (open_sky - 0.36 * shadow.samples[i]).clamp(0.0, 1.0)
  }

  sun
}

test "the snow is drawn as deep as it lies, and a path goes down to the ground" {
  lying: Layer =
    List.filled_by(cell_count, cell => snow.Units(if grid.x_of(cell) < 0 { 10 } else { 30 }))
  drawn = Surface(Village(), lying, Set.of([grid.at(-5, 5), grid.at(-4, 5)]))
  units = [(-5.0, 0.0), (5.0, 0.0), (-4.5, 5.0)].map(
    ((x, y)) => (drawn.height.at(x, y) / unit_height).round()
  )
  expect units == [10.0, 30.0, 0.0]
}
