// The tool that's in use, and where it's aimed.
import math { tau }
import ./edits
import ./messages
import ./notebook
import ./picture/camera { Camera, Spot }
import ./picture/hints { Hints }
import ./rules/cottage { CottageId, max_cottages }
import ./rules/grid { Cell, Direction }
import ./rules/snowmen
import ./rules/tools { Stroke, Tool }
import ./rules/village { Village }
import ./winter

pub var tool = Tool.hand
pub var aim: Cell? = none

// Where the stroke that's being dragged began.
pub var anchor: Cell? = none

// The cottage whose household is being edited.
var pointed_out: CottageId? = none
tested claim if @pointed_out is some(id) { @street.cottages.has(id) }

// A row that's removed while it has the focus doesn't hear the focus go.
task forget_removed_cottage {
  run while @pointed_out is some(id) and not @street.cottages.has(id)

  @pointed_out = none
}

// How far the village has been turned on its base.
pub var angle = camera.first_angle
pub live view_from = Camera(@angle)

live street = winter.world.village

live stroke = if @aim is some(to) {
  some(Stroke { tool: @tool, from: @anchor else to, to, facing: on_screen(0.0, 1.0) })
} else {
  none
}

live held_over = if @tool == :hand and @aim is some(cell) { @street.cottage_at(cell) } else { none }

// The street as the stroke would leave it, or none if the stroke would be refused.
live preview = if @stroke is some(aimed) { preview_of(aimed) } else { none }

pub live shown_hints =
  Hints(@street, @stroke, @preview, if @held_over is none { @pointed_out } else { @held_over })

fn preview_of(aimed: Stroke) -> Village? {
  change = aimed.change_in(@street) catch _ { return none }
  match take change {
    :street(changed) => changed
    :snowman(cell) => if winter.world.allows_snowman(cell) { @street } else { none }
  }
}

// The direction that looks most like this one on the screen.
fn on_screen(right: F64, down: F64) -> Direction {
  wanted = @view_from.on_floor(right, down)
  Direction.all.max_by(way => F64(way.dx) * wanted.x + F64(way.dy) * wanted.y)
    else panic("there are four")
}

pub fn choose(chosen: Tool) {
  @tool = chosen
  cancel()
}

pub fn turn(eighths: Int) { @angle += F64(eighths) * tau / 8.0 }

// Moves the aim by one cell. It starts from the middle of the globe.
pub fn nudge(right: F64, down: F64) {
  (from, way) = (@aim else grid.at(0, 0), on_screen(right, down))
  next = grid.find(grid.x_of(from) + way.dx, grid.y_of(from) + way.dy) else return
  if grid.is_on_floor(next) { @aim = next }
}

pub fn point_out(id: CottageId?) { @pointed_out = id }
pub fn aim_at(cell: Cell?) { @aim = cell }
pub fn begin_stroke() { @anchor = @aim }
pub fn cancel() { @anchor = none }

pub fn finish_stroke() {
  // The Snowman tool leaves the street, and its Undo and Redo, as they were.
  claim if old @tool == :snowman { edits.rebuild never called }

  if @held_over is some(id) { return notebook.open_at_cottage(id) }
  finished = @stroke
  @anchor = none
  carry_out(finished else return) catch refusal {
    messages.say(match refusal {
      village.Refusal(reason) => why_not_built(reason)
      snowmen.Refusal(reason) => why_no_snowman(reason)
    })
  }
}

fn carry_out(finished: Stroke) {
  match finished.change_in(@street) {
    :street(changed) => edits.rebuild(changed)
    :snowman(cell) => winter.build_or_topple(cell)
  }
}

table why_not_built(refusal: village.Refusal) -> Text {
  :against_glass     => "That's too close to the glass."
  :occupied          => "There's no room there. Doorsteps are kept clear, too."
  :too_many_cottages => "The globe holds {max_cottages} cottages at most."
}

table why_no_snowman(refusal: snowmen.Refusal) -> Text {
  :in_storm        => "Wait for the snow to settle."
  :too_little_snow => "There isn't enough snow on the ground."
}
