// What each tool does. A stroke is worked out in the same way for its preview and for the real
// thing.
import ./grid { Cell, Direction, x_of, y_of }
import ./village { Refusal, Village }

// A tool that `is_dragged` is used by dragging, so it only shakes the globe when it has nothing to
// take hold of.
pub table Tool | label: Str | is_dragged: Bool {
  hand         | "Hold"     | false
  cottage      | "Cottage"  | false
  fence        | "Fence"    | true
  fir          | "Fir"      | false
  lamp         | "Lamp"     | false
  move         | "Move"     | true
  remove       | "Remove"   | true
  snowman      | "Snowman"  | false
}

// For a click, `from` and `to` are the same. `facing` is the way that a new door should face.
pub data Stroke { tool: Tool, from: Cell, to: Cell, facing: Direction }

// What a stroke asks of the globe: to have this street, or to build or knock down a snowman here.
pub type Change = street(Village) | snowman(Cell)

// Fails if the street has no room for what's being built or moved.
pub fn Stroke.change_in(self, take village: Village) -> Change {
  match @tool {
    :hand => {}
    :cottage => village.add_cottage(@to, @facing)
    :fence => run_fence(edit village, @from, @to)
    :fir => village.add_prop(@to, :fir)
    :lamp => village.add_prop(@to, :lamp)
    :move => village.move(@from, @to)
    :remove => for cell in line(@from, @to) { village.remove(cell) }
    :snowman => return :snowman(@to)
  }

  :street(village)
}

// A fence stops at the glass, skips whatever is in its way, and is only refused if none of it fits.
fn run_fence(edit village: Village, from: Cell, to: Cell) {
  cells = line(from, to).filter(grid.is_on_floor)
  if cells.is_empty() { fail Refusal.against_glass }
  posts = cells.filter(cell => village.is_vacant(cell))
  if posts.is_empty() { fail Refusal.occupied }
  for cell in posts { village.add_prop(cell, :fence) }
}

fn line(from: Cell, to: Cell) -> List<Cell> {
  (dx, dy) = (x_of(to) - x_of(from), y_of(to) - y_of(from))
  steps = max(dx.abs(), dy.abs())
  if steps == 0 { return [from] }
  List.filled_by(
    steps + 1,
    step => grid.at(x_of(from) + nearest(dx * step, steps), y_of(from) + nearest(dy * step, steps)),
  )
}

fn nearest(numerator: Int, denominator: Int) -> Int {
  (2 * numerator + denominator).floor_div(2 * denominator)
}
