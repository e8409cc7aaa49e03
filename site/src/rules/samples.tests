// Streets, snow and mornings that several tests begin from.
import ./alder_lane
import ./globe { Globe }
import ./grid { Cell, Direction, at }
import ./snow { Snow }
import ./village { Village }

// They're built in this order, as Rose Cottage, The Bakery, Wren House and so on.
pub fn cottages_at(places: [(Int, Int)], facing: Direction = :south) -> Village {
  var street = Village()
  for (x, y) in places {
    street.add_cottage(at(x, y), facing) catch _ { panic("there's room") }
  }

  street
}

pub fn one_cottage(facing: Direction = :south) -> Village { cottages_at([(0, 0)], facing: facing) }

// Rose Cottage has three residents, and The Bakery has two.
pub fn two_cottages() -> Village { cottages_at([(0, 0), (4, 0)]) }

pub fn mill_road() -> Village {
  var street = two_cottages()
  street.name = "Mill Road"
  street
}

// The doorsteps are at x = -6, 0 and 4, along y = 2.
pub fn terrace() -> Village { cottages_at([(-6, 0), (0, 0), (4, 0)]) }

pub const ten_places: List<(Int, Int)> = [
  (-5, -7), (0, -7), (5, -7), (-5, -2), (0, -2), (5, -2), (-5, 3), (0, 3), (5, 3), (0, 8),
]

pub fn ten_cottages() -> Village { cottages_at(ten_places) }

// So many units on each of these cells.
pub type Heaps = List<(Cell, Size)>

pub fn evenly(cells: [Cell], depth: Size) -> Heaps { cells.map(cell => (cell, depth)) }

// The snowmen are made first, and then the heaps in turn, until the snow runs out. Any that's left
// over is in the air.
pub fn snow_of(heaps: Heaps, snowmen: Heaps = []) -> Snow {
  var fallen = Snow()
  for (cell, units) in snowmen {
    if not grid.is_on_floor(cell) { panic("a snowman is outside the glass") }
    fallen.land(cell, units)
    fallen.pack_snowman(cell, cell, units)
  }

  for (cell, units) in heaps {
    if not grid.is_on_floor(cell) { panic("a heap is outside the glass") }
    fallen.land(cell, units)
  }

  fallen
}

// Alder Lane, once its first morning is over.
pub fn first_morning(seed: Int) -> Globe {
  var globe = Globe(alder_lane.village(), :west, seed)
  globe.hurry()
  globe
}
