// The globe's floor is a disc, cut from a square grid. A cell's x counts east from the middle of
// the disc, and its y counts south.

pub const radius = 13
pub const side = 2 * radius + 1
pub const cell_count = side * side

pub type Cell = Int where 0 <= it < cell_count

pub table Direction | dx: Int | dy: Int {
  south             | 0       | 1
  west              | -1      | 0
  north             | 0       | -1
  east              | 1       | 0
}

pub fn Direction.clockwise(self) -> Direction { Direction.all[(Int(self) + 1) % 4] }

pub fn x_of(cell: Cell) -> Int { cell % side - radius }
pub fn y_of(cell: Cell) -> Int { cell / side - radius }

pub fn at(x: Int, y: Int) -> Cell {
  require -radius <= x <= radius and -radius <= y <= radius
  claim x_of(result) == x and y_of(result) == y

  (y + radius) * side + x + radius
}

// Returns none for a point that's off the grid.
pub fn find(x: Int, y: Int) -> Cell? {
  if -radius <= x <= radius and -radius <= y <= radius { at(x, y) } else { none }
}

// The grid's corners lie outside the glass.
pub fn is_under_glass(x: Int, y: Int) -> Bool { x * x + y * y < radius * radius }

pub fn is_on_floor(cell: Cell) -> Bool { is_under_glass(x_of(cell), y_of(cell)) }

pub const floor: List<Cell> = list_floor()

fn list_floor() -> List<Cell> {
  claim every cell: Cell { result.has(cell) == is_on_floor(cell) }

  var cells = List<Cell>()
  for cell in 0..cell_count {
    if is_on_floor(cell) { cells.push(cell) }
  }

  cells
}

// How many steps it takes to walk from one cell to the other, with nothing in the way.
pub fn distance(a: Cell, b: Cell) -> Int { (x_of(a) - x_of(b)).abs() + (y_of(a) - y_of(b)).abs() }

// The square of the length of a straight line from one cell to the other.
pub fn square_distance(a: Cell, b: Cell) -> Int {
  (x_of(a) - x_of(b)).pow(2) + (y_of(a) - y_of(b)).pow(2)
}

// The claims about routes measure with `distance`, so this ties it to the grid's coordinates.
pub proof fn a_step_is_to_a_side(x: Int, y: Int, other_x: Int, other_y: Int) {
  require x.abs() <= radius, y.abs() <= radius, other_x.abs() <= radius, other_y.abs() <= radius
  claim (distance(at(x, y), at(other_x, other_y)) == 1)
    == ((x == other_x and (y - other_y).abs() == 1) or (y == other_y and (x - other_x).abs() == 1))
}

// The cells that share a side with this one. Nobody squeezes between two corners.
pub fn neighbors(cell: Cell) -> List<Cell> {
  claim every other: Cell { result.has(other) == (distance(cell, other) == 1) }

  var found = List<Cell>()
  if y_of(cell) < radius { found.push(cell + side) }
  if x_of(cell) > -radius { found.push(cell - 1) }
  if y_of(cell) > -radius { found.push(cell - side) }
  if x_of(cell) < radius { found.push(cell + 1) }
  found
}
