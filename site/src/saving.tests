// Saves that fail.
import json
import test_tabs { BrowserTab, becomes_true, css, wait }
import ./helpers {
  click_on, engrave, engraving, entries, headline, ledger, open_dug_out, open_globe, open_saved,
  saved_street_of, saved_winter_of, shake_and_hurry, warning,
}
import ./rules/globe { Globe }
import ./rules/grid
import ./rules/samples { mill_road }

with test_tabs

test "a street whose save failed is saved with the next snow, once there's room" {
  set_time_limit(2m)
  tab = open_globe()
  tab.click("Hurry")
  tab.set_storage_full(true)
  engrave(tab, "Mill Road")
  expect tab.is_visible(warning)
  tab.set_storage_full(false)
  shake_and_hurry(tab)
  expect not tab.is_visible(warning)
  tab.reload()
  expect engraving(tab) == "Mill Road"
}

test "a street whose save failed isn't saved later over one that another tab has saved" {
  set_time_limit(2m)
  (tab, other) = (open_globe(), open_globe())
  tab.click("Hurry")
  tab.set_storage_full(true)
  engrave(tab, "Mill Road")
  tab.set_storage_full(false)
  engrave(other, "Pond Street")
  shake_and_hurry(tab)
  expect tab.is_visible(warning)
  tab.reload()
  expect engraving(tab) == "Pond Street"
}

test "a warning that's dismissed stays away until all has been saved, and a save fails again" {
  set_time_limit(2m)
  tab = open_dug_out()
  tab.set_storage_full(true)
  tab.click("Fir")
  click_on(tab, 9.0, 8.0)
  expect tab.is_visible(warning)
  tab.click("Dismiss")
  click_on(tab, 8.0, 8.0)
  wait(500ms)
  expect not tab.is_visible(warning)

  tab.set_storage_full(false)
  shake_and_hurry(tab)
  props = saved_street_of(tab).props
  expect props.get(grid.at(9, 8)) == :fir and props.get(grid.at(8, 8)) == :fir

  tab.set_storage_full(true)
  expect not tab.is_visible(warning)
  click_on(tab, 7.0, 8.0)
  expect tab.is_visible(warning)
}

type Loss = street | snow | both
type Occasion = hurried_morning | watched_morning | building

test "whatever failed to save, once there's room the next save leaves nothing for a reload to lose" {
  set_time_limit(5m)
  (loss, occasion) = (each(Loss.all), each(Occasion.all))
  var evening = Globe(mill_road(), :east, 1)
  evening.hurry()
  tab = open_saved(mill_road(), evening.keepsake())
  tab.set_frame_rate(4)
  tab.set_storage_full(true)
  if loss != :snow { engrave(tab, "A") }
  if loss != :street { shake_and_hurry(tab) }
  wait(500ms)
  expect tab.is_visible(warning)

  tab.set_storage_full(false)
  match occasion {
    :hurried_morning => shake_and_hurry(tab)
    :watched_morning => {
      tab.press_in(css(".stage"), "shift+up")
      expect becomes_true(60s, () => headline(tab) == "2 of 2 cottages dug out.")
    }
    :building => engrave(tab, "B")
  }

  wait(500ms)
  expect not tab.is_visible(warning)
  before = all_that_shows(tab)
  tab.reload()
  expect all_that_shows(tab) == before
}

fn all_that_shows(tab: BrowserTab) -> (Text, List<Text>, List<Int>) {
  tab.click("Diary")
  page = tab.texts(css(".weather")) + entries(tab)
  (engraving(tab), page, ledger(tab))
}

test "a tab whose street can't be saved doesn't rewrite the morning that another has finished" {
  set_time_limit(2m)
  var theirs = Globe(mill_road(), :east, 1)
  theirs.hurry()
  tab = open_globe()
  tab.click("Hurry")
  tab.set_storage_full(true)
  engrave(tab, "A")
  tab.set_storage_full(false)
  tab.store(:local, "street", json.encode(mill_road()))
  tab.store(:local, "winter", json.encode(theirs.keepsake()))
  for _ in 0..2 {
    tab.click("Hurry")
    expect saved_winter_of(tab).diary == theirs.diary and tab.is_visible(warning)
    tab.click("Shake the globe")
  }
}
