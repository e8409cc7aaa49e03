import test_tabs { BrowserTab, css, wait }
import ./helpers { click_on, has_fir, headline, ledger, open_dug_out, open_globe }

with test_tabs

fn press_all(tab: BrowserTab, names: [Str]) {
  for name in names { tab.press_in(css(".stage"), name) }
}

test "a fir can be planted and moved by keyboard, and Escape puts it back down" {
  tab = open_dug_out()
  press_all(tab, ["4", "up", "enter"])
  expect has_fir(tab, 0.0, -1.0)
  press_all(tab, ["6", "enter", "right", "right", "escape"])
  expect has_fir(tab, 0.0, -1.0) and not has_fir(tab, 2.0, -1.0)
  press_all(tab, ["left", "left", "enter", "right", "right", "enter"])
  expect has_fir(tab, 2.0, -1.0) and not has_fir(tab, 0.0, -1.0)
  tab.press("ctrl+z")
  expect has_fir(tab, 0.0, -1.0)
}

test "after half a turn, a click lands on the other side of the village" {
  tab = open_dug_out()
  for _ in 0..4 { tab.click("Turn left") }
  tab.click("Fir")
  click_on(tab, -1.0, 1.0)
  expect has_fir(tab, -1.0, 1.0)
  for _ in 0..4 { tab.press("]") }
  expect has_fir(tab, 1.0, -1.0)
}

test "the help opens and closes, and S shakes the globe as it says" {
  tab = open_dug_out()
  tab.click("Help")
  expect tab.has_text(css("dialog"), "The globe holds 5,000 shovelfuls")
  tab.click("Close")
  tab.press("s")
  expect headline(tab).starts_with("The wind is in the")
}

test "the keyboard can raise a flurry from a chosen side, which leaves the snowmen standing" {
  tab = open_globe()
  tab.click("Hurry")
  in_snowmen = ledger(tab)[2]
  press_all(tab, ["shift+right"])
  expect headline(tab) == "The wind is in the southwest."
  wait(2s)
  expect in_snowmen > 0 and ledger(tab)[2] == in_snowmen
  tab.press("h")
  expect tab.has_text(css(".weather"), "A flurry from the southwest.")
}

test "from every side, an arrow raises the wind that a drag would, and the arrows have all eight" {
  set_time_limit(2m)
  tab = open_globe()
  var winds = Set<Text>()
  for _ in 0..2 {
    for (arrow, x, y) in [
      ("left", -1.0, 0.0), ("up", 0.0, -1.0), ("right", 1.0, 0.0), ("down", 0.0, 1.0),
    ] {
      press_all(tab, ["shift+{arrow}"])
      by_key = headline(tab)
      expect tab.count(css(".stage.aimed")) == 0
      tab.point_at(css(".stage"), 300.0, 120.0)
      tab.pointer_down()
      tab.point_at(css(".stage"), 300.0 + 40.0 * x, 120.0 + 40.0 * y)
      tab.pointer_up()
      expect by_key == headline(tab)
      winds.add(by_key)
    }

    tab.press("[")
  }

  expect winds.size == 8
}

test "more presses of an arrow make a harder storm" {
  (presses, storm) = each((1, "A flurry"), (2, "A snowstorm"), (5, "A blizzard"))
  tab = open_globe()
  tab.click("Hurry")
  for _ in 0..presses { tab.press("shift+up") }
  tab.press("h")
  expect tab.is_visible("Morning 2") and tab.has_text(css(".weather"), storm)
}
