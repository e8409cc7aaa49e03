import math { tau }
import /site/src/rules/grid
import /site/src/rules/snow { Layer }
import /site/src/rules/village { Village }
import ./camera

// The largest step in red from a pixel of snow to the next, across or down.
fn hardest_edge(bytes: [u8], columns: Int) -> Int {
  var hardest = 0
  for at in 0..bytes.size - columns * 4 by 4 {
    for next in [at + 4, at + columns * 4] {
      if bytes[at + 3] == 255 and bytes[next + 3] == 255 {
        hardest = max(hardest, (Int(bytes[at]) - bytes[next]).abs())
      }
    }
  }

  hardest
}

test "smooth snow has no hard edge of color, out to its rim and from any side" {
  (east, south) = each((0, 0), (1, 0), (-1, 0), (0, 1), (0, -1))
  lying: Layer = List.filled_by(
    grid.cell_count,
    cell => snow.Units(9 + (grid.x_of(cell) * east + grid.y_of(cell) * south) / 3),
  )
  drawn = Surface(Village(), lying, Set())
  for eighths in 0..8 {
    view_from = Camera(camera.first_angle + F64(eighths) * tau / 8.0)

    // Where deep snow falls away past the last cells, its own shading makes steps of up to 11.
    expect hardest_edge(pixels(drawn, view_from, 1.0, 1), width) <= 12
  }
}
