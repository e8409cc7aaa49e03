import math { tau }

test "a roof picks its cottage, unless a lamp is in front of it" {
  var street = Village()
  street.add_cottage(grid.at(0, 0), :north)
  street.add_prop(grid.at(1, 2), :lamp)
  front = Camera(0.0)
  expect piece_at(front, street, front.project(Spot { x: 0.0, y: 0.0, z: 3.0 })) == grid.at(0, 0)
  expect piece_at(front, street, front.project(Spot { x: 1.0, y: 2.0, z: 2.3 })) == grid.at(1, 2)
  expect piece_at(front, street, front.project(Spot { x: 4.0, y: 0.0 })) is none
}

test "a stroke ends under the pointer, or else outside the glass on the way to it" (
  from: Cell,
  x: i16,
  y: i16,
  tenths: i8,
) {
  (view_from, point) = (Camera(F64(tenths) / 10.0), Point { x: F64(x), y: F64(y) })
  to = ground_toward(view_from, from, point)
  if ground_at(view_from, point) is some(cell) {
    expect to == cell
  } else {
    (start, end, wanted) = (Spot.of(from), Spot.of(to), view_from.spot_at(point, snow_level))
    (east, south) = (wanted.x - start.x, wanted.y - start.y)
    aside = ((end.x - start.x) * south - (end.y - start.y) * east) / east.hypot(south)
    expect not grid.is_on_floor(to) and aside.abs() <= 0.5
    expect (end.x - start.x) * east + (end.y - start.y) * south >= 0.0
  }
}

type Near = Int where -2 <= it <= 2

test "each post of a fence can be picked at any height, from any side" (posts: List<(Near, Near)>) {
  var street = Village()
  for (x, y) in posts {
    street.add_prop(grid.at(x, y), :fence) catch _ { continue }
  }

  for eighths in 0..8 {
    view_from = Camera(camera.first_angle + F64(eighths) * tau / 8.0)
    for cell, _ in street.props {
      for z in [0.0, snow_level, 1.2] {
        expect piece_at(view_from, street, view_from.project(Spot.of(cell).raised(z))) == cell
      }
    }
  }
}
