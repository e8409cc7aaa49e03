// Which thing a click lands on.
import math { pi }
import test_tabs { BrowserTab, css, wait }
import ./helpers {
  canvas, click_on, ledger, on_canvas, open_dug_out, open_new_globe, open_saved, pages,
  saved_street_of, saved_winter_of, shake_and_hurry,
}
import ./picture/camera { Camera, Spot }
import ./picture/surface { Surface }
import ./rules/alder_lane
import ./rules/globe { Keepsake }
import ./rules/grid { Cell, at }
import ./rules/samples { evenly, one_cottage, snow_of }
import ./rules/village { Village }

with test_tabs

fn point_to_pixel(tab: BrowserTab, x: F64, y: F64) {
  stage = tab.bounding_box(css(".stage"))
  tab.point_at(css(".stage"), x - stage.x, y - stage.y)
}

test "Remove takes the lamp, the post, the roof or the chimney that's clicked, and nothing else" {
  set_time_limit(2m)
  tab = open_dug_out()
  tab.resize(1280, 800)
  tab.click("Remove")
  for (x, y, cell) in [
    (453.0, 435.0, at(-5, 4)),
    (743.0, 351.0, at(4, -7)),
    (806.0, 377.0, at(7, -3)),
    (533.0, 265.0, at(-5, -4)),
  ] {
    point_to_pixel(tab, x, y)
    tab.pointer_down()
    tab.pointer_up()
    var left = alder_lane.village()
    left.remove(cell)
    expect saved_street_of(tab) == left
    tab.click("Undo")
  }
}

test "a cottage that's taken by its roof's corner is carried, and raises no storm" {
  set_time_limit(2m)
  tab = open_dug_out()
  tab.resize(1280, 800)
  tab.click("Move")
  point_to_pixel(tab, 516.0, 461.0)
  tab.pointer_down()
  point_to_pixel(tab, 683.0, 374.0)
  tab.pointer_up()
  wait(500ms)
  expect ledger(tab)[1] == 0 and pages(tab).size == 1
  expect saved_street_of(tab).cottages[5].plot.middle == at(2, -1)
}

// How high the middle of each part is above the snow, in cells.
const bottom_ball = 0.25
const body = 0.69
const head = 1.04
const hat = 1.35

fn snow_height_at(tab: BrowserTab, street: Village, cell: Cell) -> F64 {
  kept = saved_winter_of(tab)
  Surface(street, kept.snow.lying, Set.of(kept.cleared)).under(Spot.of(cell)).z
}

test "a click on any part of a snowman knocks it down, however the village is turned" {
  set_time_limit(3m)
  tab = open_new_globe()
  tab.click("Snowman")
  for _ in 0..2 {
    for part in [head, body, bottom_ball, hat] {
      click_on(tab, 0.0, 0.0)
      wait(500ms)
      expect ledger(tab) == [4982, 0, 18, 5000]
      click_on(tab, 0.0, 0.0, z: snow_height_at(tab, Village(), at(0, 0)) + part)
      expect ledger(tab) == [5000, 0, 0, 5000]
    }

    for _ in 0..3 { tab.click("Turn left") }
    wait(1s)
  }
}

// This errs toward yes.
fn may_be_hidden(street: Village, cell: Cell) -> Bool {
  view_from = Camera(camera.first_angle)
  pieces = street.cottages.values().map(home => (home.plot.middle, 52.0, 110.0))
    + street.props.map((place, prop) => (place, 26.0, if prop == :fence { 30.0 } else { 100.0 }))
  pieces.any(((place, half_width, height)) => {
    apart = view_from.project(Spot.of(place)).minus(view_from.project(Spot.of(cell)))
    apart.x.abs() < half_width and 0.0 < apart.y < height
  })
}

test "over twelve mornings, a click on a resident's snowman knocks it down, and builds none" {
  set_time_limit(5m)
  (tab, street) = (open_dug_out(), alder_lane.village())
  tab.click("Snowman")
  var tried = 0
  for _ in 0..12 {
    var standing = copy saved_winter_of(tab).snow.snowmen
    for cell in grid.floor.filter(cell => standing[cell] > 0 and not may_be_hidden(street, cell)) {
      spot = Spot.of(cell)
      click_on(tab, spot.x, spot.y, z: snow_height_at(tab, street, cell) + bottom_ball)
      standing[cell] = 0
      expect saved_winter_of(tab).snow.snowmen == standing
      tried += 1
    }

    shake_and_hurry(tab)
    wait(2500ms)
  }

  expect tried >= 10
}

// The snow is this deep around the middle, where the snowman has this much. The rest is far off.
fn open_with_snowman(street: Village, cell: Cell, units: Size, depth: Size) -> BrowserTab {
  cleared = street.cottages.values().map(home => home.plot.doorstep)
  middle =
    grid.floor.filter(near => grid.square_distance(near, at(0, 0)) <= 16 and not cleared.has(near))
  fallen = snow_of(evenly(middle, depth) + [(at(12, 0), 5000)], snowmen: [(cell, units)])
  tab = open_saved(street, Keepsake { snow: fallen, wind: none, cleared })
  tab.set_frame_rate(4)
  tab
}

test "a snowman is knocked down at its top, however little is made and however deep the snow" {
  set_time_limit(3m)
  (units, top) = each((2, 0.2), (9, 0.8), (18, 1.44))
  depth = each(0, 90)
  tab = open_with_snowman(Village(), at(0, 0), Size(units), Size(depth))
  tab.click("Snowman")
  expect tab.has_text(css(".advice"), "Click anywhere on one to knock it down.")
  click_on(tab, 0.0, 0.0, z: snow_height_at(tab, Village(), at(0, 0)) + top)
  expect ledger(tab) == [5000, 0, 0, 5000]
}

test "a click on a snowman doesn't reach the cottage behind it" {
  set_time_limit(2m)
  tab = open_with_snowman(one_cottage(facing: :west), at(1, 2), 18, 0)
  for tool in ["Hold", "Move", "Remove"] {
    tab.click(tool)
    click_on(tab, 1.0, 2.0, z: head)
    expect tab.is_focused(css(".stage")) and tab.is_disabled("Undo") and ledger(tab)[2] == 18
  }

  click_on(tab, 1.0, 2.0, z: 2.0)
  expect saved_street_of(tab) == Village()
}

test "a click on a cottage doesn't reach the snowman behind it" {
  set_time_limit(2m)
  tab = open_with_snowman(one_cottage(facing: :west), at(-1, -2), 18, 0)
  tab.click("Snowman")
  click_on(tab, -1.0, -2.0, z: head)
  expect saved_winter_of(tab).snow.snowmen[at(-1, -2)] == 18
}

// The canvas is moved by this many pixels and turned by this many degrees.
fn sway_of(tab: BrowserTab) -> List<F64> {
  style = tab.attribute(canvas(), "style") else panic("it has one")
  style.replace("px", " ").replace("deg", " ").words().list().filter_map(word => word.to_float())
}

type Motion = turning | swaying | swaying_with_reduced_motion

test "a piece is taken where it's drawn, even while the globe is on the move" {
  set_time_limit(2m)
  motion = each(Motion.all)
  var street = Village()
  street.add_prop(at(-8, -6), :lamp)
  tab = open_with_snowman(street, at(0, 0), 0, 0)
  tab.set_reduced_motion(motion == :swaying_with_reduced_motion)
  tab.click("Remove")
  tab.set_frame_rate(20)
  tab.click(if motion == :turning { "Turn left" } else { "Shake the globe" })
  var point = on_canvas(tab, Spot { x: -8.0, y: -6.0, z: 2.3 })
  if motion != :turning {
    wait(150ms)
    [right, down, degrees] = sway_of(tab) else panic("it has swayed")
    expect right > 20.0
    if motion == :swaying {
      stage = tab.bounding_box(css(".stage"))
      (x, y) = (point.x - stage.width * 0.5, point.y - stage.height * 0.85)
      (cos, sin) = ((degrees * pi / 180.0).cos(), (degrees * pi / 180.0).sin())
      point = point.plus(right + x * cos - y * sin - x, down + x * sin + y * cos - y)
    }
  }

  tab.point_at(css(".stage"), point.x, point.y)
  tab.pointer_down()
  tab.pointer_up()
  expect saved_street_of(tab) == Village()
}
