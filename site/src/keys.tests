import json
import test_tabs { BrowserTab, css, wait }
import ./helpers { click_on, has_fir, headline, ledger, open_dug_out, open_globe }
import ./rules/alder_lane
import ./rules/tools { Tool }

with test_tabs

fn press_all(tab: BrowserTab, names: [Str]) {
  for name in names { tab.press_in(css(".stage"), name) }
}

test "a fir can be planted and moved by keyboard, and Escape puts it back down" {
  set_time_limit(2m)
  tab = open_dug_out()
  press_all(tab, ["4", "up", "enter"])
  expect has_fir(tab, 0.0, -1.0)
  press_all(tab, ["6", "enter", "right", "right", "escape"])
  expect has_fir(tab, 0.0, -1.0) and not has_fir(tab, 2.0, -1.0)
  press_all(tab, ["left", "left", "enter", "right", "right", "enter"])
  expect has_fir(tab, 2.0, -1.0) and not has_fir(tab, 0.0, -1.0)
  tab.press("ctrl+z")
  expect has_fir(tab, 0.0, -1.0)
}

test "after half a turn, a click lands on the other side of the village" {
  tab = open_dug_out()
  for _ in 0..4 { tab.click("Turn left") }
  tab.click("Fir")
  click_on(tab, -1.0, 1.0)
  expect has_fir(tab, -1.0, 1.0)
  for _ in 0..4 { tab.press("]") }
  expect has_fir(tab, 1.0, -1.0)
}

test "the help opens and closes, and S shakes the globe as it says" {
  tab = open_dug_out()
  tab.click("Help")
  expect tab.has_text(css("dialog"), "The globe holds 5,000 shovelfuls")
  tab.click("Close")
  tab.press("s")
  expect headline(tab).starts_with("The wind is in the")
}

test "the keyboard can raise a flurry from a chosen side, which leaves the snowmen standing" {
  tab = open_globe()
  tab.click("Hurry")
  in_snowmen = ledger(tab)[2]
  press_all(tab, ["shift+right"])
  expect headline(tab) == "The wind is in the southwest."
  wait(2s)
  expect in_snowmen > 0 and ledger(tab)[2] == in_snowmen
  tab.press("h")
  expect tab.has_text(css(".weather"), "A flurry from the southwest.")
}

test "from every side, an arrow raises the wind that a drag would, and the arrows have all eight" {
  set_time_limit(2m)
  tab = open_globe()
  var winds = Set<Text>()
  for _ in 0..2 {
    for (arrow, x, y) in [
      ("left", -1.0, 0.0), ("up", 0.0, -1.0), ("right", 1.0, 0.0), ("down", 0.0, 1.0),
    ] {
      press_all(tab, ["shift+{arrow}"])
      by_key = headline(tab)
      expect tab.count(css(".stage.aimed")) == 0
      tab.point_at(css(".stage"), 300.0, 120.0)
      tab.pointer_down()
      tab.point_at(css(".stage"), 300.0 + 40.0 * x, 120.0 + 40.0 * y)
      tab.pointer_up()
      expect by_key == headline(tab)
      winds.add(by_key)
    }

    tab.press("[")
  }

  expect winds.size == 8
}

test "more presses of an arrow make a harder storm" {
  (presses, storm) = each((1, "A flurry"), (2, "A snowstorm"), (5, "A blizzard"))
  tab = open_globe()
  tab.click("Hurry")
  for _ in 0..presses { tab.press("shift+up") }
  tab.press("h")
  expect tab.is_visible("Morning 2") and tab.has_text(css(".weather"), storm)
}

test "a gust doesn't plant the fir that's aimed" {
  set_time_limit(2m)
  tab = open_dug_out()
  press_all(tab, ["4", "up", "shift+right"])
  expect headline(tab) == "The wind is in the southwest." and tab.is_disabled("Undo")
  tab.click("Hurry")
  tab.click("Hold")
  wait(2s)
  expect not has_fir(tab, 0.0, -1.0)
}

test "no key that shakes the globe changes the street, whatever tool is in hand and wherever it's aimed" {
  set_time_limit(5m)
  tab = open_globe()

  // There's a fir at (0, -1), with one step to undo and one to redo.
  press_all(tab, ["4", "up", "enter", "up", "enter", "ctrl+z", "down"])
  before = tab.stored(:local, "street")
  for tool in Tool.all {
    tab.press("{Int(tool) + 1}")

    // It's aimed at the fir and then at bare snow, where a tool that's dragged has been carried.
    for aiming in [[], if tool.is_dragged { ["enter", "up"].list() } else { ["up"].list() }] {
      press_all(tab, aiming)
      for key in ["s", "shift+left", "shift+up", "shift+right", "shift+down"] {
        tab.press(key)
        expect tab.stored(:local, "street") == before and tab.is_focused(css(".stage"))
      }
    }

    expect headline(tab).starts_with("The wind is in the") and tab.is_enabled("Redo")
    press_all(tab, ["escape", "down"])
  }

  // The aim was where it was meant to be.
  press_all(tab, ["7", "enter", "enter"])
  expect tab.stored(:local, "street") == json.encode(alder_lane.village())
}

test "the arrows and Enter don't use the tool once the globe has lost the focus" {
  tab = open_globe()
  press_all(tab, ["4", "up"])
  expect tab.count(css(".stage.aimed")) == 1
  for key in ["up", "enter"] { tab.press_in("Lamp", key) }
  expect tab.count(css(".stage.aimed")) == 0 and tab.is_disabled("Undo")
  expect tab.is_visible("Click the snow to light a lamp.")
}
