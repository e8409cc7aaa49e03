import json
import random
import test_tabs { BrowserTab, css, wait }
import ./helpers {
  all_stored, canvas, click_on, drag_through, entries, headline, is_red, ledger, on_canvas,
  open_globe, open_touch_screen, point_to, rose_cottage_wall, saved_street_of, shake_and_hurry,
  tap_on,
}
import ./picture/camera { Spot }
import ./rules/alder_lane
import ./rules/cottage { Household }
import ./rules/tools { Tool }

with test_tabs

test "dragging raises a storm that blows the way of the last stroke, and brings a new morning" {
  set_time_limit(2m)
  tab = open_globe()
  tab.click("Hurry")
  first = entries(tab)
  drag_through(tab, [300.0, 550.0, 150.0, 550.0, 150.0])
  expect headline(tab) == "The wind is in the east."
  wait(1s)
  expect ledger(tab) is [_, airborne, 0, 5000] and airborne > 4000

  tab.click("Hurry")
  expect tab.is_visible("Morning 2") and tab.has_text(css(".weather"), "A blizzard from the east.")
  expect entries(tab) != first
  wait(2s)
  expect is_red(rose_cottage_wall(tab))

  tab.click("Earlier morning")
  expect entries(tab) == first and tab.is_disabled("Earlier morning")
  tab.click("Later morning")
  expect tab.is_visible("Morning 2") and tab.is_disabled("Later morning")
}

test "after half a turn, the same stroke blows from the other side of the village" {
  tab = open_globe()
  for _ in 0..4 { tab.click("Turn left") }
  drag_through(tab, [300.0, 550.0, 150.0])
  expect headline(tab) == "The wind is in the west."
}

test "an unsteady click is no shake, and a short drag is only a flurry" {
  tab = open_globe()
  tab.click("Hurry")
  drag_through(tab, [300.0, 310.0, 295.0])
  expect headline(tab) == "6 of 6 cottages dug out."
  drag_through(tab, [300.0, 340.0])
  tab.click("Hurry")
  expect tab.has_text(css(".weather"), "A flurry from the west.")
}

test "the button shakes it too, and the diary notes a morning that was cut short" {
  tab = open_globe()
  wait(8s)
  tab.click("Shake the globe")
  tab.click("Shake the globe")
  expect tab.has_text(css(".ending"), "Then the snow came again, with ")
  wait(1s)
  tab.click("Hurry")
  expect tab.is_visible("Morning 2")
}

test "a second finger doesn't shake it, and an interrupted touch lets it go" {
  tab = open_globe()
  tab.click("Hurry")
  at_rest = tab.bounding_box(canvas())
  tab.finger_down(css(".stage"), 300.0, 120.0)
  tab.finger_down(css(".stage"), 500.0, 200.0, finger: 2)
  tab.finger_move(css(".stage"), 400.0, 200.0, finger: 2)
  expect headline(tab) == "6 of 6 cottages dug out."

  tab.finger_move(css(".stage"), 200.0, 120.0)
  wait(500ms)
  expect tab.bounding_box(canvas()) != at_rest
  tab.cancel_touch()
  wait(2s)
  expect tab.bounding_box(canvas()) == at_rest
}

fn households_shown(tab: BrowserTab) -> List<Text> {
  List.filled_by(
    6,
    i => tab.value("Name of cottage {i + 1}") + ": " + tab.value("Residents of cottage {i + 1}"),
  )
}

test "no way of shaking changes the street, whichever tool is in hand" {
  set_time_limit(5m)
  tab = open_globe()
  tab.click("Hurry")
  tab.click("Who lives here")
  tab.type("Residents of cottage 2", "Mum, Dad")
  tab.type("Engraved on the base", "Mill Road")
  tab.click("Undo")
  before = (tab.stored(:local, "street"), households_shown(tab))
  for tool in Tool.all {
    tab.click(tool.label)

    // The drag begins in the sky, and ends over Rose Cottage or over bare snow.
    for (x, y) in [(-5.0, -4.0), (9.0, 8.0)] {
      tab.point_at(css(".stage"), 300.0, 120.0)
      tab.pointer_down()
      point_to(tab, x, y)
      point_to(tab, x + 0.1, y)
      tab.pointer_up()
    }

    expect headline(tab).starts_with("The wind is in the")
    tab.click("Hurry")
  }

  tab.click("Shake the globe")
  wait(1s)
  tab.click("Hurry")
  tab.press("s")
  wait(1s)
  tab.click("Hurry")
  tab.press_in(css(".stage"), "shift+left")
  tab.click("Hurry")
  expect (tab.stored(:local, "street"), households_shown(tab)) == before and tab.is_enabled("Redo")
  tab.click("Diary")
  expect tab.is_visible("Morning 12")
}

test "letting go of a shake doesn't finish a fence that the keyboard began meanwhile" {
  tab = open_globe()
  tab.click("Fence")
  tab.point_at(css(".stage"), 300.0, 120.0)
  tab.pointer_down()
  tab.point_at(css(".stage"), 400.0, 120.0)
  for key in ["up", "enter", "right"] { tab.press_in(css(".stage"), key) }
  tab.pointer_up()
  expect headline(tab).starts_with("The wind is in the") and tab.is_disabled("Undo")
}

test "hurrying while the button is still shaking the globe gives one morning, and it stays" {
  tab = open_globe()
  tab.click("Hurry")
  tab.click("Shake the globe")
  wait(300ms)
  tab.click("Hurry")
  wait(1s)
  expect headline(tab) == "6 of 6 cottages dug out." and tab.is_visible("Morning 2")
}

test "the button rattles the globe for a moment, and shakes it hard even straight after Hurry" {
  tab = open_globe()
  at_rest = tab.bounding_box(canvas())
  for _ in 0..2 {
    tab.click("Hurry")
    tab.click("Shake the globe")
  }

  wait(500ms)
  expect tab.bounding_box(canvas()) != at_rest
  tab.click("Hurry")
  expect tab.is_visible("Morning 3") and tab.has_text(css(".weather"), "A blizzard")
  wait(2s)
  expect tab.bounding_box(canvas()) == at_rest
}

test "a tap on a cottage puts the focus in its name, and typing changes only that" {
  set_time_limit(5m)
  (width, height) = each((390, 740), (1280, 800))
  for id, home in alder_lane.village().cottages {
    tab = open_touch_screen(width, height, browser: "for cottage {id}")
    middle = Spot.of(home.plot.middle)
    tap_on(tab, middle.x, middle.y, z: 2.0)
    expect tab.is_focused("Name of cottage {id + 1}") and tab.is_disabled("Undo")

    for key in ["end", "r", "o", "s", "e"] { tab.press(key) }
    var renamed = alder_lane.village()
    renamed.set_household(id, Household { ..home.household, name: "{home.name()}rose" })
    expect saved_street_of(tab) == renamed and ledger(tab)[1] == 0
    expect headline(tab) == "6 of 6 cottages dug out."
    tab.close()
  }
}

test "a finger that's dragged from a cottage across the globe shakes it, and opens nothing" {
  tab = open_touch_screen(390, 740)
  from = on_canvas(tab, Spot { x: 7.0, y: 5.0, z: 2.0 })
  tab.finger_down(css(".stage"), from.x, from.y)
  tab.finger_move(css(".stage"), from.x - 150.0, from.y)
  tab.finger_up()
  expect headline(tab) == "The wind is in the northeast." and tab.is_visible("Morning 1")
}

// Where the focus is, which tool is in hand, what's being said, and all that's been saved.
fn outcome(tab: BrowserTab) -> (Text, List<Text>, List<(Text, Text?)>) {
  focus = if tab.count(css(":focus")) == 0 { "" } else { tab.name_of(css(":focus")) }
  (focus, tab.texts(css("[aria-pressed=true], .toast, .headline")), all_stored(tab))
}

test "a tap does just what a click does, with any tool, anywhere on the globe" {
  set_time_limit(10m)
  (width, height) = each((390, 740), (1280, 800))
  clicked = open_touch_screen(width, height, browser: "mouse")
  tapped = open_touch_screen(width, height, browser: "finger")
  evening = clicked.stored(:local, "winter")
  var rng = random.new(width)
  for tool in Tool.all {
    // One is a cottage, and the other is anywhere, even in the sky.
    roof = Spot.of(alder_lane.village().cottages[rng.below(6)].plot.middle).raised(2.5)
    anywhere = Spot {
      x: rng.float() * 18.0 - 9.0,
      y: rng.float() * 18.0 - 9.0,
      z: rng.float() * 6.0,
    }

    for spot in [roof, anywhere] {
      for tab in [clicked, tapped] {
        tab.store(:local, "street", json.encode(alder_lane.village()))
        tab.store(:local, "winter", evening)
        tab.click(tool.label)
      }

      click_on(clicked, spot.x, spot.y, z: spot.z)
      tap_on(tapped, spot.x, spot.y, z: spot.z)
      expect outcome(tapped) == outcome(clicked)
    }
  }
}

test "a click near the edge of Cottage chooses it, just after a shake" {
  set_time_limit(2m)
  tab = open_globe()
  tab.resize(1280, 800)
  tab.set_frame_rate(20)
  button = tab.bounding_box("Cottage")
  for delay in [300ms, 600ms, 900ms] {
    tab.click("Hold")
    shake_and_hurry(tab)
    wait(delay)
    tab.point_at("Cottage", button.width - 4.0, button.height / 2.0)
    tab.click("Cottage")
    expect tab.attribute("Cottage", "aria-pressed") == "true"
    wait(1s)
  }
}

test "each click on Save to a file saves one, all through the second after a shake" {
  set_time_limit(2m)
  tab = open_globe()
  tab.resize(1280, 800)
  tab.set_frame_rate(20)
  tab.click("Shelf")
  tab.click("Shake the globe")
  for clicks in 1..=10 {
    wait(100ms)
    tab.point_at("Save to a file", 4.0, 10.0)
    tab.click("Save to a file")
    expect tab.downloads().size == clicks
  }
}

// A step fails if it can't reach its point.
test "however far the globe is pulled, and whichever way, it covers no part of any button" {
  set_time_limit(5m)
  (width, height, right, down) =
    each((1280, 800, -200.0, 0.0), (1280, 800, 200.0, 0.0), (390, 740, 0.0, 200.0))
  tab = open_touch_screen(width, height)
  tab.click("Shelf")
  at_rest = tab.bounding_box(canvas())
  tab.finger_down(css(".stage"), 180.0, 120.0)
  tab.finger_move(css(".stage"), 180.0 + right, 120.0 + down)
  wait(500ms)
  expect tab.bounding_box(canvas()) != at_rest
  for label in Tool.all.map(tool => tool.label)
      + ["Shake the globe", "Help", "Diary", "New globe", "Save to a file", "Hurry"] {
    box = tab.bounding_box(label)
    for (x, y) in [
      (1.0, box.height / 2.0),
      (box.width - 1.0, box.height / 2.0),
      (box.width / 2.0, 1.0),
    ] {
      tab.point_at(label, x, y)
    }
  }
}
