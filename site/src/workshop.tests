import math { tau }
import test_tabs { BrowserTab, css, wait }
import ./helpers {
  all_stored, click_on, color_of, drag_between, entries, has_fir, headline, is_red, is_snowy,
  ledger, on_canvas, open_dug_out, open_emptied, open_new_globe, point_to, rose_cottage_wall,
  saved_street_of,
}
import ./rules/samples { cottages_at, ten_cottages, ten_places }

with test_tabs

test "a new cottage is dug out the same morning, and no snow is made or lost" {
  tab = open_dug_out()
  tab.click("Cottage")
  click_on(tab, 1.0, -2.0)
  tab.click("Hurry")
  expect headline(tab) == "7 of 7 cottages dug out." and tab.is_visible("Morning 1")
  expect entries(tab).any(entry => entry.ends_with("Mrs. Bell and Otto at The Post Office."))
  expect ledger(tab)[3] == 5000

  // Its door faces us, as the advice says, so the cell in front of it is a doorstep.
  tab.click("Lamp")
  click_on(tab, 1.0, 0.0)
  expect tab.is_visible("There's no room there. Doorsteps are kept clear, too.")
}

test "a fir appears where it's planted, and Undo and Redo take it away and bring it back" {
  tab = open_dug_out()
  expect not has_fir(tab, 9.0, 8.0) and tab.is_disabled("Undo")
  tab.click("Fir")
  click_on(tab, 9.0, 8.0)
  expect has_fir(tab, 9.0, 8.0)

  click_on(tab, 9.0, 8.0)
  expect tab.is_visible("There's no room there. Doorsteps are kept clear, too.")
  tab.click("Undo")
  expect not has_fir(tab, 9.0, 8.0) and tab.is_disabled("Undo")
  tab.click("Redo")
  expect has_fir(tab, 9.0, 8.0)
}

test "a cottage at the very edge is refused, and a click on the sky does nothing" {
  tab = open_dug_out()
  tab.click("Cottage")
  click_on(tab, 0.0, 0.0, z: 14.0)
  expect tab.count(css(".toast")) == 0
  click_on(tab, 0.0, 12.0)
  expect tab.is_visible("That's too close to the glass.") and tab.is_disabled("Undo")
}

test "an eleventh cottage is refused, until one is removed" {
  set_time_limit(2m)
  tab = open_new_globe()
  tab.click("Cottage")
  for (x, y) in ten_places { click_on(tab, F64(x), F64(y)) }
  tab.click("Hurry")
  before = all_stored(tab)
  click_on(tab, 5.0, 8.0)
  expect tab.is_visible("The globe holds 10 cottages at most.")
  expect all_stored(tab) == before and saved_street_of(tab) == ten_cottages()

  tab.click("Remove")
  click_on(tab, 0.0, 8.0, z: 2.0)
  tab.click("Cottage")
  click_on(tab, 5.0, 8.0)
  saved = saved_street_of(tab)
  expect saved == cottages_at(ten_places[..9] + [(5, 8)])
  expect saved.cottages[9].name() == "Lantern Yard"
}

test "a click on the very rim of the snow says why nothing was built" {
  tab = open_dug_out()
  tab.click("Fence")
  click_on(tab, 5.0, 12.0)
  expect tab.is_visible("That's too close to the glass.") and tab.is_disabled("Undo")
}

test "a fenced-in household waves from the window until a post is taken out" {
  tab = open_dug_out()
  tab.click("Fence")
  click_on(tab, 6.0, -1.0)
  click_on(tab, 8.0, -1.0)
  point_to(tab, 6.0, 0.0)
  tab.pointer_down()
  point_to(tab, 8.0, 0.0)
  tab.pointer_up()
  tab.click("Hurry")
  expect headline(tab) == "5 of 6 cottages dug out."
  expect tab.is_visible("There was no way through to Wren House, so they waved from the window.")

  tab.click("Remove")
  click_on(tab, 6.0, -1.0, z: 1.1)
  tab.click("Hurry")
  expect headline(tab) == "6 of 6 cottages dug out."
}

test "a cottage can be carried by its roof, and stays put if there's no room to set it down" {
  tab = open_dug_out()
  tab.click("Move")
  for (x, y, has_moved) in [(1.0, -7.0, false), (1.0, -2.0, true)] {
    point_to(tab, -5.0, -4.0, z: 3.0)
    tab.pointer_down()
    point_to(tab, x, y, z: 3.0)
    tab.pointer_up()
    wait(500ms)
    expect is_red(rose_cottage_wall(tab)) != has_moved
    expect is_red(color_of(tab, 1.5, -0.78, 1.8)) == has_moved
  }
}

test "dragging with the fir tool shakes the globe, and plants nothing" {
  tab = open_dug_out()
  tab.click("Fir")
  point_to(tab, 9.0, 8.0)
  tab.pointer_down()
  point_to(tab, 3.0, 9.0)
  tab.pointer_up()
  expect headline(tab).starts_with("The wind is in the") and tab.is_disabled("Undo")
}

test "a fence whose touch is interrupted isn't built" {
  tab = open_dug_out()
  tab.click("Fence")
  (from, to) = (on_canvas(tab, Spot { x: 9.0, y: 8.0 }), on_canvas(tab, Spot { x: 3.0, y: 9.0 }))
  tab.finger_down(css(".stage"), from.x, from.y)
  tab.finger_move(css(".stage"), to.x, to.y)
  tab.cancel_touch()
  expect tab.is_disabled("Undo") and headline(tab) == "6 of 6 cottages dug out."

  tab.finger_down(css(".stage"), from.x, from.y)
  tab.finger_up()
  expect tab.is_enabled("Undo")
}

fn props_in(tab: BrowserTab) -> List<(Int, Int)> {
  saved_street_of(tab).props.keys().map(cell => (grid.x_of(cell), grid.y_of(cell)))
}

test "a fence that's let go on the rim or the base stops at the glass, and so does Remove" {
  set_time_limit(2m)
  tab = open_emptied()
  tab.click("Fence")
  for y in [14.0, 18.0] {
    drag_between(tab, (0.0, 0.0), (0.0, y))
    expect props_in(tab) == List.filled_by(13, south => (0, Int(south)))
    tab.click("Undo")
    expect props_in(tab).is_empty()
  }

  tab.click("Redo")
  tab.click("Remove")
  drag_between(tab, (0.0, 0.0), (0.0, 18.0))
  expect props_in(tab) == []
}

test "a fir that's let go beyond the snow stays where it was, and the page says why" {
  set_time_limit(2m)
  tab = open_emptied()
  tab.click("Fir")
  click_on(tab, 0.0, 0.0)
  tab.click("Move")
  drag_between(tab, (0.0, 0.0), (0.0, 16.0))
  expect props_in(tab) == [(0, 0)] and tab.is_visible("That's too close to the glass.")
}

test "a fence's preview runs to the glass while the pointer is beyond it" {
  set_time_limit(2m)
  tab = open_emptied()
  tab.click("Fence")
  wait(2500ms)
  expect is_snowy(color_of(tab, 0.0, 12.0, 0.9))
  point_to(tab, 0.0, 0.0)
  tab.pointer_down()
  point_to(tab, 0.0, 18.0)
  wait(500ms)
  expect not is_snowy(color_of(tab, 0.0, 12.0, 0.9)) and props_in(tab).is_empty()
}

test "whichever way it's dragged and however far, a fence runs toward the pointer as far as the glass" {
  set_time_limit(5m)
  tab = open_emptied()

  // In this window the globe is small, so the pointer can go a long way past it.
  tab.resize(1000, 1000)
  for turn in 0..12 {
    (x, y) = [(0.0, 0.0), (7.0, -4.0), (-3.0, 9.0), (-11.0, 0.0)][turn % 4]
    (bearing, reach) = (F64(turn) * tau / 12.0, [14.0, 19.0, 32.0][turn % 3])
    end = (bearing.cos() * reach, bearing.sin() * reach)
    (east, south) = (end.0 - x, end.1 - y)
    tab.press("3")
    drag_between(tab, (x, y), end)
    posts = props_in(tab).map(((post_x, post_y)) => (F64(post_x), F64(post_y)))
    expect posts.first() == (x, y)
    for i, (post_x, post_y) in posts {
      expect max((post_x - x).abs(), (post_y - y).abs()) == F64(i)
      expect ((post_x - x) * south - (post_y - y) * east).abs() <= east.hypot(south)
      expect (post_x - x) * east + (post_y - y) * south >= 0.0
    }

    // Nobody could walk round its end.
    (last_x, last_y) = props_in(tab)[posts.size - 1]
    expect not grid.is_under_glass(last_x.abs() + 1, last_y.abs() + 1)

    tab.press("7")
    drag_between(tab, (x, y), end)
    expect props_in(tab) == []
  }
}

test "a fenced garden keeps the paths only until there's a larger group outside it" {
  set_time_limit(5m)
  tab = open_emptied()
  tab.click("Cottage")
  click_on(tab, -5.0, -4.0)
  tab.click("Hurry")
  tab.click("Fence")
  corners = [(-8.0, -7.0), (-2.0, -7.0), (-2.0, 0.0), (-8.0, 0.0)]
  for i, corner in corners { drag_between(tab, corner, corners[(i + 1) % 4]) }

  tab.click("Cottage")
  click_on(tab, 3.0, -6.0)
  tab.click("Hurry")
  expect headline(tab) == "1 of 2 cottages dug out."
  expect tab.is_visible("There was no way through to The Bakery, so they waved from the window.")

  click_on(tab, 7.0, 1.0)
  click_on(tab, 0.0, 6.0)
  tab.click("Hurry")
  expect headline(tab) == "3 of 4 cottages dug out." and tab.is_visible("Morning 1")
  expect tab.is_visible("There was no way through to Rose Cottage, so they waved from the window.")

  tab.click("Remove")
  click_on(tab, -5.0, 0.0)
  tab.click("Hurry")
  expect headline(tab) == "4 of 4 cottages dug out."
}
