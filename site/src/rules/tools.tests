import ./grid { at }

fn dragged(tool: Tool, from: Cell, to: Cell, street: Village) -> Village {
  Stroke { tool, from, to, facing: :south }.applied_to(street)
}

test "a line runs from end to end with no gaps" (from: Cell, to: Cell) {
  cells = line(from, to)
  expect cells.first() == from and cells.last() == to
  for i in 1..cells.size {
    (a, b) = (cells[i - 1], cells[i])
    expect max((x_of(a) - x_of(b)).abs(), (y_of(a) - y_of(b)).abs()) == 1
  }
}

test "a fence leaves a gap at a doorstep, and a sweep of the eraser takes part of it away" {
  home = dragged(:cottage, at(0, 0), at(0, 0), Village())
  fenced = dragged(:fence, at(-2, 2), at(2, 2), home)
  expect fenced.props.keys() == [at(-2, 2), at(-1, 2), at(1, 2), at(2, 2)]
  expect dragged(:fence, at(-1, 2), at(1, 2), fenced) fails Refusal.occupied

  swept = dragged(:remove, at(-2, 2), at(1, 2), fenced)
  expect swept.props.keys() == [at(2, 2)] and swept.cottages.size == 1
}
