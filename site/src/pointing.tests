// Which thing a click lands on.
import test_tabs { BrowserTab, css, wait }
import ./helpers {
  click_on, ledger, open_dug_out, open_new_globe, pages, saved_street_of, saved_winter_of,
  shake_and_hurry,
}
import ./picture/camera { Camera, Spot }
import ./picture/surface { Surface }
import ./rules/alder_lane
import ./rules/grid { Cell, at }
import ./rules/village { Village }

with test_tabs

fn point_to_pixel(tab: BrowserTab, x: F64, y: F64) {
  stage = tab.bounding_box(css(".stage"))
  tab.point_at(css(".stage"), x - stage.x, y - stage.y)
}

test "Remove takes the lamp, the post, the roof or the chimney that's clicked, and nothing else" {
  set_time_limit(2m)
  tab = open_dug_out()
  tab.resize(1280, 800)
  tab.click("Remove")
  for (x, y, cell) in [
    (453.0, 435.0, at(-5, 4)),
    (743.0, 351.0, at(4, -7)),
    (806.0, 377.0, at(7, -3)),
    (533.0, 265.0, at(-5, -4)),
  ] {
    point_to_pixel(tab, x, y)
    tab.pointer_down()
    tab.pointer_up()
    var left = alder_lane.village()
    left.remove(cell)
    expect saved_street_of(tab) == left
    tab.click("Undo")
  }
}

test "a cottage that's taken by its roof's corner is carried, and raises no storm" {
  set_time_limit(2m)
  tab = open_dug_out()
  tab.resize(1280, 800)
  tab.click("Move")
  point_to_pixel(tab, 516.0, 461.0)
  tab.pointer_down()
  point_to_pixel(tab, 683.0, 374.0)
  tab.pointer_up()
  wait(500ms)
  expect ledger(tab)[1] == 0 and pages(tab).size == 1
  expect saved_street_of(tab).cottages[5].plot.middle == at(2, -1)
}

// How high the middle of each part is above the snow, in cells.
const bottom_ball = 0.25
const body = 0.69
const head = 1.04
const hat = 1.35

fn snow_height_at(tab: BrowserTab, street: Village, cell: Cell) -> F64 {
  kept = saved_winter_of(tab)
  Surface(street, kept.snow.lying, Set.of(kept.cleared)).under(Spot.of(cell)).z
}

test "a click on any part of a snowman knocks it down, however the village is turned" {
  set_time_limit(3m)
  tab = open_new_globe()
  tab.click("Snowman")
  for _ in 0..2 {
    for part in [head, body, bottom_ball, hat] {
      click_on(tab, 0.0, 0.0)
      wait(500ms)
      expect ledger(tab) == [4982, 0, 18, 5000]
      click_on(tab, 0.0, 0.0, z: snow_height_at(tab, Village(), at(0, 0)) + part)
      expect ledger(tab) == [5000, 0, 0, 5000]
    }

    for _ in 0..3 { tab.click("Turn left") }
    wait(1s)
  }
}

// This errs toward yes.
fn may_be_hidden(street: Village, cell: Cell) -> Bool {
  view_from = Camera(camera.first_angle)
  pieces = street.cottages.values().map(home => (home.plot.middle, 52.0, 110.0))
    + street.props.map((place, prop) => (place, 26.0, if prop == :fence { 30.0 } else { 100.0 }))
  pieces.any(((place, half_width, height)) => {
    apart = view_from.project(Spot.of(place)).minus(view_from.project(Spot.of(cell)))
    apart.x.abs() < half_width and 0.0 < apart.y < height
  })
}

test "over twelve mornings, a click on a resident's snowman knocks it down, and builds none" {
  set_time_limit(5m)
  (tab, street) = (open_dug_out(), alder_lane.village())
  tab.click("Snowman")
  var tried = 0
  for _ in 0..12 {
    var standing = copy saved_winter_of(tab).snow.snowmen
    for cell in grid.floor.filter(cell => standing[cell] > 0 and not may_be_hidden(street, cell)) {
      spot = Spot.of(cell)
      click_on(tab, spot.x, spot.y, z: snow_height_at(tab, street, cell) + bottom_ball)
      standing[cell] = 0
      expect saved_winter_of(tab).snow.snowmen == standing
      tried += 1
    }

    shake_and_hurry(tab)
    wait(2500ms)
  }

  expect tried >= 10
}
