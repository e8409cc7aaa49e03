// What the pointer is doing to the globe.
import ./picture/camera { Camera, Point }
import ./rules/drifts { Wind }
import ./winter

// The hand has to travel this many pixels to raise a gust, so that an unsteady click is no shake.
const gust_distance = 24.0

// These points are in the window's pixels.
data Grip { pointer: Int, began: Point, last_gust: Point }

var grip: Grip? = none

// How far the globe is being pulled from its place.
pub var pull = Point {}

pub fn press(event: PointerEvent) {
  if event.button != 0 or @grip is not none { return }
  @grip = Grip { pointer: event.id, began: in_window(event), last_gust: in_window(event) }
}

pub fn move(event: PointerEvent) {
  held = @grip else return
  if held.pointer != event.id { return }
  here = in_window(event)
  @pull = here.minus(held.began)
  stroke = here.minus(held.last_gust)
  if stroke.length() < gust_distance { return }

  blowing = Camera(camera.first_angle).on_floor(stroke.x, stroke.y)
  winter.shake(Wind.toward(blowing.x, blowing.y), stroke.length() / event.width)
  @grip = Grip { ..held, last_gust: here }
}

pub fn let_go(event: PointerEvent) {
  if @grip?.pointer != event.id { return }
  @grip = none
  @pull = Point {}
}

// Shakes the globe for someone who can't drag it, or would rather not.
pub action shake_well() {
  skip if running

  wind = Wind.all[Random.below(Wind.all.size)]
  for stroke in 0..6 {
    winter.shake(wind, 0.25)
    @pull = if stroke % 2 == 0 { Point { x: 70.0, y: -40.0 } } else { Point { x: -70.0 } }
    await sleep(150ms)
  }

  @pull = Point {}
}

fn in_window(event: PointerEvent) -> Point { Point { x: event.client_x, y: event.client_y } }
