// What the pointer is doing: shaking the globe, or using a tool in it.
import ./picture/camera { Point, Spot }
import ./picture/picking
import ./picture/silhouettes { Thing }
import ./rules/drifts { Wind }
import ./rules/grid { Cell }
import ./winter
import ./workshop

// The hand has to travel this many pixels to raise a gust, so that an unsteady click is no shake.
const gust_distance = 24.0

// Where the pointer is in the picture of a globe at rest, and what's drawn under it just now.
pub data Pointer { point: Point, thing: Thing? }

// `began` and `last_gust` are in the window's pixels, and `to_foot` is in the picture's units.
data Grip { pointer_id: Int, began: Point, gesture: Gesture }

type Gesture =
  | click
  | shake(last_gust: Point)
  // A cottage that's held by its roof is aimed by its foot, so that it doesn't jump.
  | drag_tool(from: Cell, to_foot: Point)

var grip: Grip? = none

// How far the globe is being pulled from its place.
pub var pull = Point {}

// Whether it's still moving from a press of the button.
var is_rattling = false

pub fn press(event: PointerEvent, pointer: Pointer) {
  claim identical(winter.world.village, old winter.world.village)

  if event.button != 0 or (@grip is some(held) and held.pointer_id != event.id) { return }
  workshop.cancel()
  workshop.aim_at(target_of(pointer))
  var gesture = Gesture.click
  if workshop.tool.is_dragged and workshop.aim is some(cell) {
    workshop.begin_stroke()
    foot = workshop.view_from.project(Spot.of(cell).raised(picking.snow_level))
    gesture = :drag_tool(cell, foot.minus(pointer.point))
  }

  @grip = Grip { pointer_id: event.id, began: in_window(event), gesture }
}

pub fn move(event: PointerEvent, pointer: Pointer) {
  claim identical(winter.world.village, old winter.world.village)

  // Once a drag has shaken the globe it's a shake, until it's let go.
  claim if winter.shake called or (old @grip is some(before) and before.gesture is :shake(_)) {
    @grip is some(held) and held.gesture is :shake(_)
  }

  // A tool that's being dragged is aimed somewhere, however far the pointer has gone.
  claim if old @grip is some(held)
      and held.pointer_id == event.id
      and held.gesture is :drag_tool(_, _) {
    workshop.aim is not none
  }

  held = @grip else return workshop.aim_at(target_of(pointer))
  if held.pointer_id != event.id { return }
  match held.gesture {
    :click => swing(held, held.began, event)
    :shake(last_gust) => swing(held, last_gust, event)
    :drag_tool(from, to_foot) => workshop.aim_at(
      picking.ground_toward(workshop.view_from, from, pointer.point.plus(to_foot.x, to_foot.y))
    )
  }
}

pub fn release(event: PointerEvent) {
  // Letting go of a shake doesn't use the tool.
  claim if old @grip is some(held) and held.gesture is :shake(_) {
    identical(winter.world.village, old winter.world.village)
  }

  held = @grip else return
  if held.pointer_id != event.id { return }
  match held.gesture {
    :click => workshop.finish_stroke()
    :drag_tool(_, _) => if workshop.anchor is not none { workshop.finish_stroke() }
    :shake(_) => {}
  }

  let_go(event)
}

// Ends the gesture without using the tool.
pub fn let_go(event: PointerEvent) {
  if @grip?.pointer_id != event.id { return }
  @grip = none
  @pull = Point {}
  leave()
}

pub fn leave() {
  if @grip is not none { return }
  workshop.cancel()
  workshop.aim_at(none)
}

// A drag or a stroke that began on one globe mustn't end on another.
task drop_everything {
  restart on winter.held

  @grip = none
  @pull = Point {}
  @is_rattling = false
  leave()
  workshop.point_out(none)
}

fn swing(held: Grip, last_gust: Point, event: PointerEvent) {
  here = in_window(event)
  @pull = here.minus(held.began)
  stroke = here.minus(last_gust)
  if stroke.length() < gust_distance { return }

  winter.shake(wind_along(stroke), stroke.length() / event.width)
  workshop.aim_at(none)
  @grip = Grip { ..held, gesture: :shake(here) }
}

// The wind that blows this way across the screen.
fn wind_along(stroke: Point) -> Wind {
  blowing = workshop.view_from.on_floor(stroke.x, stroke.y)
  Wind.toward(blowing.x, blowing.y)
}

// The cell that the tool would be used on.
fn target_of(pointer: Pointer) -> Cell? {
  match (workshop.tool, pointer.thing) {
    (:hand, some(:cottage(cell))) => cell
    (:move | :remove, some(:cottage(cell) | :prop(cell, _))) => cell
    (:hand | :move | :remove, _) => none
    (:snowman, some(:snowman(cell))) => cell
    else => ground_under(pointer)
  }
}

fn ground_under(pointer: Pointer) -> Cell? {
  cell = try picking.ground_at(workshop.view_from, pointer.point)

  // The snow is drawn a little past the floor, and a click there deserves an answer.
  if grid.neighbors(cell).any(grid.is_on_floor) { cell } else { none }
}

// One short stroke, for someone who has only a keyboard.
pub fn flick(right: F64, down: F64) {
  claim identical(winter.world.village, old winter.world.village)
  claim winter.shake.calls.size == 1

  winter.shake(wind_along(Point { x: right, y: down }), 0.25)
}

// Shakes the globe for someone who can't drag it, or would rather not.
pub fn shake_well() {
  claim identical(winter.world.village, old winter.world.village)
  claim never uses winter.set_village

  // One press is one shake. A second could come after Hurry, and make another morning.
  claim winter.shake.calls.size <= 1 and winter.world.phase is :storm(_)

  // A key that's held down would change the wind at each repeat.
  if @is_rattling and winter.world.phase is :storm(_) { return }
  winter.shake(Wind.all[Random.below(Wind.all.size)], 1.0)
  @is_rattling = true
}

// This is only for show.
task rattle {
  run while @is_rattling

  for stroke in 0..6 {
    @pull = if stroke % 2 == 0 { Point { x: 70.0, y: -40.0 } } else { Point { x: -70.0 } }
    await sleep(150ms)
  }

  @pull = Point {}
  @is_rattling = false
}

fn in_window(event: PointerEvent) -> Point { Point { x: event.client_x, y: event.client_y } }
