// A number that varies smoothly across the floor, kept at several samples to a cell.
import /site/src/rules/grid
import ./camera { Spot, mix }

pub const detail = 6
pub const side = grid.side * detail

pub data Field { samples: List<F64> }

pub fn Field.new() -> Field { Field { samples: List.filled(side * side, 0.0) } }

// Spreads one value for each cell into a smooth surface, across and then down.
pub fn Field.smoothed(cells: [F64]) -> Field {
  var rows = List<F64>()
  for row in 0..grid.side {
    for blend in blends { rows.push(blend.of(cells, row * grid.side, 1)) }
  }

  var samples = List<F64>()
  for blend in blends {
    for column in 0..side { samples.push(blend.of(rows, column, side)) }
  }

  Field { samples }
}

pub fn Field.at(self, x: F64, y: F64) -> F64 {
  across = position_of(x)
  down = position_of(y)
  column = across.to_int_clamped(0, side - 2)
  row = down.to_int_clamped(0, side - 2)
  i = row * side + column
  upper = mix(@samples[i], @samples[i + 1], across - F64(column))
  lower = mix(@samples[i + side], @samples[i + side + 1], across - F64(column))
  mix(upper, lower, down - F64(row))
}

// Raises the field to 1 within `core` of a line, and fades that out by `reach`.
pub fn Field.stroke(edit self, from: Spot, to: Spot, core: F64, reach: F64) {
  for row in sample_of(min(from.y, to.y) - reach)..=sample_of(max(from.y, to.y) + reach) {
    for column in sample_of(min(from.x, to.x) - reach)..=sample_of(max(from.x, to.x) + reach) {
      gap = distance_to_line(coordinate_of(column), coordinate_of(row), from, to)
      share = ((reach - gap) / (reach - core)).clamp(0.0, 1.0)
      i = row * side + column
      @samples[i] = max(@samples[i], share * share * (3.0 - 2.0 * share))
    }
  }
}

fn distance_to_line(x: F64, y: F64, from: Spot, to: Spot) -> F64 {
  (dx, dy) = (to.x - from.x, to.y - from.y)
  along = (((x - from.x) * dx + (y - from.y) * dy) / max(dx * dx + dy * dy, 0.0001)).clamp(0.0, 1.0)
  ((x - from.x - dx * along).powi(2) + (y - from.y - dy * along).powi(2)).sqrt()
}

fn position_of(coordinate: F64) -> F64 { (coordinate + F64(grid.radius) + 0.5) * F64(detail) }
fn sample_of(coordinate: F64) -> Int { position_of(coordinate).to_int_clamped(0, side - 1) }
fn coordinate_of(sample: Int) -> F64 { F64(sample) / F64(detail) - F64(grid.radius) - 0.5 }

// How a sample is mixed from the cell that it's in and those on either side, as a quadratic spline.
type Blend { cell: Int, before: F64, after: F64 }

const blends: List<Blend> = List.filled_by(side, sample => {
  past = F64(sample % detail) / F64(detail)
  Blend { cell: sample / detail, before: (1.0 - past).powi(2) / 2.0, after: past.powi(2) / 2.0 }
})

fn Blend.of(self, values: [F64], first: Int, step: Int) -> F64 {
  values[first + max(@cell - 1, 0) * step] * @before
    + values[first + @cell * step] * (1.0 - @before - @after)
    + values[first + min(@cell + 1, grid.side - 1) * step] * @after
}

test "a heap is highest over its own cell" {
  var cells = List.filled(grid.cell_count, 0.0)
  cells[grid.at(3, -2)] = 8.0
  heap = Field.smoothed(cells)
  expect (heap.at(3.0, -2.0), heap.at(4.0, -2.0), heap.at(3.0, -3.0), heap.at(5.0, -2.0))
    == (4.5, 0.75, 0.75, 0.0)
}
