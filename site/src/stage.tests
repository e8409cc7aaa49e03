import test_tabs { BrowserTab, TestColor, wait }
import ./helpers {
  canvas, click_on, color_of, is_snowy, ledger, open_dug_out, open_globe, open_saved, point_to,
}
import ./rules/cottage { Household }
import ./rules/globe { Keepsake }
import ./rules/grid { at }
import ./rules/samples { cottages_at, evenly, snow_of }

with test_tabs

// Nine units lie everywhere, but for a path that runs south from one cottage as far as y = 4. Its
// spoil is in a snowman.
fn open_prepared() -> BrowserTab {
  path = List.filled_by(9, i => at(0, i - 4))
  beside = grid.floor.filter(cell => not path.has(cell))
  fallen = snow_of(evenly(beside, 9) + evenly(beside, 5), snowmen: [(at(6, 0), 81)])
  open_saved(cottages_at([(0, -6)]), Keepsake { snow: fallen, wind: none, cleared: path })
}

test "a path and a snowman are drawn just where they are" {
  tab = open_prepared()
  for y in -4..=4 {
    expect not is_snowy(color_of(tab, 0.0, F64(y) - 0.3, 0.0))
    expect is_snowy(color_of(tab, -2.0, F64(y), 0.3)) and is_snowy(color_of(tab, 2.0, F64(y), 0.3))
  }

  expect is_snowy(color_of(tab, 0.0, 6.0, 0.0))
  top_hat = color_of(tab, 6.0, 0.0, 1.65)
  expect top_hat.b < 80 and ledger(tab) == [4919, 0, 81, 5000]
}

// With only a doorstep to stand on, the fourth resident is just in front of the first.
test "a child is drawn shorter than a grown-up" {
  var street = cottages_at([(0, -6)])
  street.set_household(0, Household { name: "Home", residents: "Mum, Dad, Jo, Kit", paint: :blue })
  fallen = snow_of(evenly(grid.floor.filter(cell => cell != at(0, -4)), 10))
  tab = open_saved(street, Keepsake { snow: fallen, wind: none, cleared: [at(0, -4)] })
  yellow_hat = TestColor { r: 234, g: 168, b: 32, a: 255 }
  orange_hat = TestColor { r: 232, g: 111, b: 45, a: 255 }
  expect color_of(tab, 0.22, -4.0, 1.0) == yellow_hat
  expect color_of(tab, 0.22, -4.0, 0.76) == orange_hat
}

fn flakes_in_sky(tab: BrowserTab) -> Int {
  row = List.filled_by(80, i => tab.color_at(canvas(), 200.0 + 3.0 * F64(i), 150.0))
  row.count(color => color.g > 225 and color.b > 225)
}

test "the sky fills with flakes only while there's snow in the air" {
  tab = open_dug_out()
  expect flakes_in_sky(tab) == 0
  tab.click("Shake the globe")
  wait(2s)
  expect flakes_in_sky(tab) > 0
}

test "random clicking and typing breaks nothing, and loses no snow" {
  set_time_limit(5m)
  tab = open_globe()
  tab.run_random_steps(40)
  expect ledger(tab)[3] == 5000
}

test "a door stands open only once it has been reached" {
  tab = open_globe()
  wait(8s)
  expect color_of(tab, 7.1, -1.78, 1.2).r < 100
  tab.click("Hurry")
  wait(1s)
  expect color_of(tab, 7.1, -1.78, 1.2).r == 255
}

fn has_engraving(tab: BrowserTab) -> Bool {
  wait(500ms)
  List.filled_by(20, i => tab.color_at(canvas(), 285.0 + F64(i), 676.0)).any(color => color.r < 130)
}

const paper = TestColor { r: 249, g: 242, b: 226, a: 255 }

test "the base shows the engraving, and a cottage under the pointer gets a name tag" {
  tab = open_dug_out()
  expect has_engraving(tab)
  tab.click("Who lives here")
  tab.type("Engraved on the base", "")
  expect not has_engraving(tab)

  expect color_of(tab, 7.0, 5.0, 4.7) != paper
  point_to(tab, 7.0, 5.0, z: 2.0)
  wait(500ms)
  expect color_of(tab, 7.0, 5.0, 4.7) == paper
}

test "a name tag isn't left hanging when Undo takes away the row that has the focus" {
  set_time_limit(2m)
  tab = open_dug_out()
  tab.click("Cottage")
  click_on(tab, 1.0, -2.0)
  tab.click("Who lives here")
  tab.focus("Turn cottage 7")
  wait(500ms)
  expect color_of(tab, 1.0, -2.0, 4.7) == paper
  tab.press("ctrl+z")
  tab.click("Diary")
  tab.click("Redo")
  wait(500ms)
  expect color_of(tab, 1.0, -2.0, 4.7) != paper
}

test "the snow's front rim is no bluer beside the S than just behind it" {
  tab = open_prepared()
  (rim, behind) = (color_of(tab, 0.0, 13.3, 0.15), color_of(tab, 0.0, 12.5, 0.3))
  expect (rim.r - behind.r).abs() < 12
}
