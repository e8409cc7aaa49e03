// How the ornament moves on the screen. It follows the hand on a spring, and wobbles back to rest.
import ./picture/camera { Point }

// However far it's dragged, it moves less than this many pixels.
const reach = 90.0
const stiffness = 260.0
const damping = 15.0

pub type Sway { pub readonly offset: Point = Point {}, velocity: Point = Point {} }

pub fn Sway.new() -> Sway { Sway {} }

pub fn Sway.advance(edit self, pull: Point, seconds: F64) {
  rest = Point {
    x: reach * (pull.x / reach / 1.5).tanh(),
    y: reach * (pull.y / reach / 1.5).tanh() / 2.0,
  }

  // Short steps keep the spring from flying apart after a slow frame.
  steps = (seconds * 120.0).ceil().to_int_clamped(1, 120)
  step = seconds / F64(steps)
  for _ in 0..steps {
    @velocity.x += ((rest.x - @offset.x) * stiffness - @velocity.x * damping) * step
    @velocity.y += ((rest.y - @offset.y) * stiffness - @velocity.y * damping) * step
    @offset = @offset.plus(@velocity.x * step, @velocity.y * step)
  }

  if @offset.length() + @velocity.length() < 0.1 { self = Sway {} }
}

test "it stays within reach of a wild pull, and comes to rest when it's let go" {
  var sway = Sway()
  for _ in 0..8 { sway.advance(Point { x: 5000.0 }, 0.25) }
  expect sway.offset.x.round() == 90.0
  for _ in 0..8 { sway.advance(Point {}, 0.25) }
  expect sway == Sway()
}
