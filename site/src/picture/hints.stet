// What the picture shows of a tool before it's used.
import browser
import /site/src/rules/cottage { Cottage, CottageId }
import /site/src/rules/grid { Cell }
import /site/src/rules/tools { Stroke }
import /site/src/rules/village { Village }
import /site/src/rules/wording
import ./camera { Spot }
import ./cottages
import ./painter { Painter, serif }
import ./picking { snow_level }

// `preview` is the village as it would be, and is none if the stroke would be refused.
pub data Hints { preview: Village? = none, square: Square? = none, named: Cottage? = none }
pub data Square { middle: Cell, half: F64 }

pub fn Hints.new(
  village: Village,
  aimed: Stroke?,
  take preview: Village?,
  named: CottageId?,
) -> Hints {
  var hints = Hints { preview }
  if named is some(id) { hints.named = village.cottages.get(id) }
  if aimed is some(stroke) and grid.is_on_floor(stroke.to) {
    hints.square = Square {
      middle: stroke.to,
      half: if stroke.tool == :cottage { 1.5 } else { 0.5 },
    }
  }

  hints
}

pub fn Hints.draw_square(self, painter: Painter) {
  square = @square else return
  middle = Spot.of(square.middle).raised(snow_level)
  corners = [(-1.0, -1.0), (1.0, -1.0), (1.0, 1.0), (-1.0, 1.0), (-1.0, -1.0)]
  outline = painter.points(corners.map(((x, y)) => middle.moved(Spot { x, y }, square.half)))
  ink = if @preview is none { "208 52 44" } else { "32 104 200" }
  painter.polygon(outline, "rgb({ink} / 0.14)")
  painter.line(outline, 1.8, "rgb({ink} / 0.8)")
}

pub fn Hints.draw_name(self, painter: Painter) {
  home = @named else return
  pen = painter.pen
  residents = wording.listed(home.residents())
  pen.font = "16px {serif}"
  width = min(max(pen.measure_text(home.name()).width, pen.measure_text(residents).width), 300.0)
  above = painter.camera.project(Spot.of(home.plot.middle).raised(cottages.ridge + 1.3))
  x = above.x.clamp(width / 2.0 + 14.0, camera.width - width / 2.0 - 14.0)

  pen.begin_path()
  pen.round_rect(x - width / 2.0 - 12.0, above.y - 50.0, width + 24.0, 48, 8)
  pen.fill_style = "#f9f2e2"
  pen.fill()
  painter.polygon([above.plus(-7.0, -3.0), above.plus(7.0, -3.0), above.plus(0.0, 5.0)], "#f9f2e2")
  pen.text_align = :center
  pen.fill_style = "#9c3524"
  pen.fill_text(home.name(), x, above.y - 30.0, max_width: width)
  pen.font = "italic 15px {serif}"
  pen.fill_style = "#32281f"
  pen.fill_text(residents, x, above.y - 12.0, max_width: width)
}
