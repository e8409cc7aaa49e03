// The shapes that things cover in the picture, for both drawing them and telling what's pointed at.
import ./camera { Point }

// A polygon that's swollen by half of `rounding`. With one point it's a dot, and with two a line.
pub data Patch { points: List<Point>, rounding: F64 = 0.0 }

// The thick line that just holds an oval which is wider than it's high.
pub fn Patch.around_oval(center: Point, radius_x: F64, radius_y: F64) -> Patch {
  half = radius_x - radius_y
  Patch { points: [center.plus(-half, 0.0), center.plus(half, 0.0)], rounding: 2.0 * radius_y }
}

// This is 0 for a point that's on it.
pub fn Patch.distance_to(self, point: Point) -> F64 {
  max(@nearest_to(point).minus(point).length() - @rounding / 2.0, 0.0)
}

// The nearest point of the polygon, before that's swollen.
pub fn Patch.nearest_to(self, point: Point) -> Point {
  var is_inside = false, nearest = @points[0].minus(point)
  for i, corner in @points {
    (from, to) = (corner.minus(point), @points[(i + 1) % @points.size].minus(point))
    on_edge = nearest_to_origin(from, to)
    if on_edge.length() < nearest.length() { nearest = on_edge }

    // From inside, a line to the right crosses an odd number of edges.
    if (from.y > 0.0) != (to.y > 0.0) and camera.mix(from.x, to.x, from.y / (from.y - to.y)) > 0.0 {
      is_inside = not is_inside
    }
  }

  if is_inside { point } else { point.plus(nearest.x, nearest.y) }
}

fn nearest_to_origin(from: Point, to: Point) -> Point {
  if from == to { return from }
  along = to.minus(from)
  share = (-(from.x * along.x + from.y * along.y) / along.length().powi(2)).clamp(0.0, 1.0)
  from.plus(along.x * share, along.y * share)
}

test "a distance is measured from the swollen edge of a dot, a line or a polygon" {
  corners = [Point {}, Point { x: 10.0 }, Point { x: 10.0, y: 10.0 }, Point { y: 10.0 }]
  for (count, point, distance) in [
    (1, Point { x: 3.0, y: 4.0 }, 4.0),
    (2, Point { x: 3.0, y: 4.0 }, 3.0),
    (2, Point { x: 13.0, y: -4.0 }, 4.0),
    (4, Point { x: 3.0, y: 4.0 }, 0.0),
    (4, Point { x: -3.0, y: 4.0 }, 2.0),
  ] {
    expect Patch { points: copy corners[..count], rounding: 2.0 }.distance_to(point) == distance
  }
}
