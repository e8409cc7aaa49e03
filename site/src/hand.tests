import test_tabs { BrowserTab, css, wait }
import ./helpers {
  canvas, drag_through, entries, headline, is_red, ledger, open_globe, rose_cottage_wall,
}

with test_tabs

test "dragging raises a storm that blows the way of the last stroke, and brings a new morning" {
  tab = open_globe()
  tab.click("Hurry")
  first = entries(tab)
  drag_through(tab, [300.0, 550.0, 150.0, 550.0, 150.0])
  expect headline(tab) == "The wind is in the east."
  wait(1s)
  expect ledger(tab) is [_, airborne, 0, 5000] and airborne > 4000

  tab.click("Hurry")
  expect tab.is_visible("Morning 2") and tab.has_text(css(".weather"), "A blizzard from the east.")
  expect entries(tab) != first
  wait(2s)
  expect is_red(rose_cottage_wall(tab))

  tab.click("Earlier morning")
  expect entries(tab) == first and tab.is_disabled("Earlier morning")
  tab.click("Later morning")
  expect tab.is_visible("Morning 2") and tab.is_disabled("Later morning")
}

test "an unsteady click is no shake, and a short drag is only a flurry" {
  tab = open_globe()
  tab.click("Hurry")
  drag_through(tab, [300.0, 310.0, 295.0])
  expect headline(tab) == "6 of 6 cottages dug out."
  drag_through(tab, [300.0, 340.0])
  tab.click("Hurry")
  expect tab.has_text(css(".weather"), "A flurry from the west.")
}

test "the button shakes it too, and the diary notes a morning that was cut short" {
  tab = open_globe()
  wait(8s)
  tab.click("Shake the globe")
  tab.click("Shake the globe")
  expect tab.has_text(css(".ending"), "Then the snow came again, with ")
  wait(1s)
  tab.click("Hurry")
  expect tab.is_visible("Morning 2")
}

test "a second finger doesn't shake it, and an interrupted touch lets it go" {
  tab = open_globe()
  tab.click("Hurry")
  at_rest = tab.bounding_box(canvas())
  tab.finger_down(css(".stage"), 300.0, 120.0)
  tab.finger_down(css(".stage"), 500.0, 200.0, finger: 2)
  tab.finger_move(css(".stage"), 400.0, 200.0, finger: 2)
  expect headline(tab) == "6 of 6 cottages dug out."

  tab.finger_move(css(".stage"), 200.0, 120.0)
  wait(500ms)
  expect tab.bounding_box(canvas()) != at_rest
  tab.cancel_touch()
  wait(2s)
  expect tab.bounding_box(canvas()) == at_rest
}
