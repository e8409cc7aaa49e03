import ./grid { at }
import ./village { Prop }

fn dragged(tool: Tool, from: Cell, to: Cell, street: Village) -> Village {
  change = Stroke { tool, from, to, facing: :south }.change_in(street)
  :street(changed) = change else panic("this tool builds in the street")
  changed
}

test "a line runs from end to end with no gaps" (from: Cell, to: Cell) {
  cells = line(from, to)
  expect cells.first() == from and cells.last() == to
  for i in 1..cells.size {
    (a, b) = (cells[i - 1], cells[i])
    expect max((x_of(a) - x_of(b)).abs(), (y_of(a) - y_of(b)).abs()) == 1
  }
}

test "a fence leaves a gap at a doorstep, and a sweep of the eraser takes part of it away" {
  home = dragged(:cottage, at(0, 0), at(0, 0), Village())
  fenced = dragged(:fence, at(-2, 2), at(2, 2), home)
  expect fenced.props.keys() == [at(-2, 2), at(-1, 2), at(1, 2), at(2, 2)]
  expect dragged(:fence, at(-1, 2), at(1, 2), fenced) fails Refusal.occupied

  swept = dragged(:remove, at(-2, 2), at(1, 2), fenced)
  expect swept.props.keys() == [at(2, 2)] and swept.cottages.size == 1
}

test "each tool builds its own prop, which is still that prop once it's moved" {
  (tool, prop) = each((Tool.fence, Prop.fence), (Tool.fir, Prop.fir), (Tool.lamp, Prop.lamp))
  built = dragged(tool, at(1, 1), at(1, 1), Village())
  moved = dragged(:move, at(1, 1), at(3, 4), built)
  expect built.props.values() == [prop]
  expect moved.props.values() == [prop] and moved.props.keys() == [at(3, 4)]
}

test "a fence that's run to the glass a second time is refused for want of room" {
  fenced = dragged(:fence, at(0, 10), at(0, 13), Village())
  expect fenced.props.keys() == [at(0, 10), at(0, 11), at(0, 12)]
  expect dragged(:fence, at(0, 10), at(0, 13), fenced) fails Refusal.occupied
  expect dragged(:fence, at(0, 13), at(3, 13), fenced) fails Refusal.against_glass
}
