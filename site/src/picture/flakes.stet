// Draws the snow that's in the air. Each flake stands for a few particular units of it, and is the
// higher the more have to fall before those do. So the last flake lands with the last unit.
import browser
import math { tau }
import random
import /site/src/rules/globe { Globe }
import /site/src/rules/snow
import ./camera { Spot, floor_radius, mix }
import ./painter { Painter }

const units_per_flake = 3

// How the water in the globe has moved so far, and how fast it's moving now.
pub type Current {
  drift: Spot = Spot { x: 0.0, y: 0.0 },
  velocity: Spot = Spot { x: 0.0, y: 0.0 },
  churn: F64 = 0.0,
}

pub fn Current.new() -> Current { Current {} }

pub fn Current.advance(edit self, globe: Globe, seconds: F64) {
  :storm(blowing) = globe.phase else return
  speed = 0.7 + 15.0 * blowing.energy
  wanted = Spot { x: F64(blowing.wind.dx) * speed, y: F64(blowing.wind.dy) * speed }
  @velocity = @velocity.toward(wanted, min(seconds * 5.0, 1.0))
  @drift = @drift.moved(@velocity, seconds)
  @churn += seconds * (0.6 + 5.0 * blowing.energy)
}

type Flake { x: F64, y: F64, loft: F64, phase: F64, spin: F64 }

const flakes = scatter()

fn scatter() -> List<Flake> {
  var rng = random.new(12)
  List.filled_by(snow.total / units_per_flake, _ => Flake {
    x: rng.float() * 2.0 * floor_radius,
    y: rng.float() * 2.0 * floor_radius,
    loft: mix(0.35, 1.0, rng.float().sqrt()),
    phase: rng.float() * tau,
    spin: mix(0.5, 1.5, rng.float()),
  })
}

pub fn draw(painter: Painter, current: Current, airborne: Int) {
  count = min(airborne.ceil_div(units_per_flake), flakes.size)

  // Most flakes are small, and one in forty is large and blurred.
  painter.pen.fill_style = "white"
  for i, flake in flakes[..count] {
    spot = flake.spot(current, F64(airborne - i * units_per_flake) / F64(snow.total)) else continue
    at = painter.camera.project(spot)
    painter.pen.global_alpha = if i % 40 == 0 { 0.4 } else { 0.9 }
    painter.pen.begin_path()
    painter.pen.arc(at.x, at.y, if i % 40 == 0 { 5.0 } else { 1.0 + F64(i % 5) * 0.4 }, 0, tau)
    painter.pen.fill()
  }

  painter.pen.global_alpha = 1
}

// A flake that blows out of one side comes back in at the other, and is none while it's between.
fn Flake.spot(self, current: Current, share_to_fall: F64) -> Spot? {
  risen = 1.0 - (-3.5 * share_to_fall).exp()
  eddy = current.churn * @spin + @phase
  x = wrapped(@x + current.drift.x * @spin + 2.2 * risen * eddy.cos())
  y = wrapped(@y + current.drift.y * @spin)
  headroom = floor_radius * floor_radius - x * x - y * y
  if headroom < 0.0 { return none }
  Spot { x, y, z: 0.3 + risen * ((headroom.sqrt() + 4.0) * @loft + 1.4 * eddy.sin()) }
}

fn wrapped(coordinate: F64) -> F64 {
  laps = coordinate / (2.0 * floor_radius)
  (2.0 * (laps - laps.floor()) - 1.0) * floor_radius
}
