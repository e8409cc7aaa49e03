// A saved street that can't be read.
import json
import random
import test_tabs { BrowserTab, css, wait }
import ./helpers {
  all_stored, click_on, engrave, engraving, entries, has_fir, ledger, newest_key, open_dug_out,
  open_globe, open_new_globe, open_saved, pages, saved_street_of, saved_winter_of, shake_and_hurry,
  warning,
}
import ./rules/globe { Globe }
import ./rules/grid
import ./rules/samples { mill_road }

with test_tabs

const unreadable = "Your saved street couldn't be read, so this is Alder Lane."

test "a street that can't be read is left alone, and the page says so until the street is changed" {
  set_time_limit(2m)
  tab = open_globe()
  expect not tab.is_visible(unreadable)
  engrave(tab, "Mill Road")
  saved = tab.stored(:local, "street") else panic("the engraving was saved")
  cut = saved[..saved.size - 5]
  tab.store(:local, "street", cut, is_heard: false)
  tab.reload()
  expect tab.is_visible(unreadable) and engraving(tab) == "Alder Lane, 1987"

  shake_and_hurry(tab)
  tab.reload()
  expect tab.stored(:local, "street") == cut and tab.is_visible(unreadable)

  tab.click("Fir")
  click_on(tab, 9.0, 8.0)
  expect not tab.is_visible(unreadable)
  tab.click("Hurry")
  tab.reload()
  expect has_fir(tab, 9.0, 8.0) and not tab.is_visible(unreadable)
  expect tab.stored(:local, "street.unread") == cut
}

test "however a saved street is spoiled, the page says so just when Alder Lane stands in for it" {
  set_time_limit(5m)
  var street = mill_road()
  street.add_prop(grid.at(0, 9), :fir)
  whole = json.encode(street)
  tab = open_globe()
  for spoiled in [
    "",
    "null",
    whole[1..],
    whole.replace("fir", "oak"),
    whole.replace("[{grid.at(0, 9)},", "[{grid.at(13, 13)},"),
    whole.replace("[{grid.at(0, 9)},", "[{grid.at(0, 2)},"),
  ] {
    tab.store(:local, "street", whole)
    expect not tab.is_visible(unreadable) and engraving(tab) == "Mill Road"
    tab.store(:local, "street", spoiled)
    expect tab.is_visible(unreadable) == (engraving(tab) == "Alder Lane, 1987")
    tab.reload()
    expect tab.is_visible(unreadable) and engraving(tab) == "Alder Lane, 1987"
    expect tab.stored(:local, "street") == spoiled
  }

  // A change that can't be saved yet is no longer Alder Lane, and is saved later like any other.
  tab.set_storage_full(true)
  engrave(tab, "A")
  expect not tab.is_visible(unreadable) and tab.is_visible(warning)
  tab.set_storage_full(false)
  tab.click("Hurry")
  tab.reload()
  expect not tab.is_visible(unreadable) and engraving(tab) == "A"
}

// The second globe had a fir, a snowman and an empty first page, until its fir became an oak. It
// has been open for half a minute since. This also returns all that was stored when it was opened.
fn open_oak_street() -> (BrowserTab, List<(Text, Text?)>) {
  tab = open_new_globe()
  tab.click("Fir")
  click_on(tab, 9.0, 8.0)
  tab.click("Snowman")
  click_on(tab, 0.0, 2.0)
  wait(500ms)
  replace_in_street(tab, "fir", "oak")
  before = all_stored(tab)
  tab.reload()
  wait(30s)
  expect tab.is_visible(unreadable)
  (tab, before)
}

fn replace_in_street(tab: BrowserTab, word: Str, with_word: Str) {
  key = newest_key(tab, :street)
  saved = tab.stored(:local, key) else panic("it has a street")
  tab.store(:local, key, saved.replace(word, with_word), is_heard: false)
}

test "nothing that happens in Alder Lane is saved while it stands in for a street" {
  set_time_limit(3m)
  (tab, before) = open_oak_street()
  shake_and_hurry(tab)
  tab.click("Snowman")
  click_on(tab, 0.0, 0.0)
  expect all_stored(tab) == before and not tab.is_visible(warning)

  replace_in_street(tab, "oak", "fir")
  tab.reload()
  expect ledger(tab) == [4982, 0, 18, 5000] and pages(tab).size == 1 and entries(tab).is_empty()
  expect saved_winter_of(tab).snow.snowmen[grid.at(0, 2)] == 18
}

test "changing a street that can't be read sets aside its snow and diary too" {
  set_time_limit(3m)
  (tab, before) = open_oak_street()
  tab.click("Fir")
  click_on(tab, 9.0, 8.0)
  tab.click("Hurry")
  tab.reload()
  expect has_fir(tab, 9.0, 8.0) and engraving(tab) == "Alder Lane, 1987"
  expect not tab.is_visible(unreadable) and not tab.is_visible(warning)
  expect before.has((newest_key(tab, :street), tab.stored(:local, newest_key(tab, :street_aside))))
  expect before.has((newest_key(tab, :winter), tab.stored(:local, newest_key(tab, :winter_aside))))
}

type Pastime = watching | hurrying | shaking | making_a_snowman | reloading

type Outcome =
  | mended
  | mended_unheard
  | changed
  | changed_once_there_is_room
  | changed_in_another_tab

fn pass_time(tab: BrowserTab, pastime: Pastime) {
  match pastime {
    :watching => wait(3s)
    :hurrying => tab.press_in(css(".stage"), "h")
    :shaking => tab.press_in(css(".stage"), "s")
    :making_a_snowman => for key in ["8", "down", "enter"] { tab.press_in(css(".stage"), key) }
    :reloading => tab.reload()
  }
}

test "whatever is done while a street can't be read, and however that ends, its winter stays whole" {
  set_time_limit(10m)
  (outcome, ends_in_a_storm) = (each(Outcome.all), each(false, true))
  var evening = Globe(mill_road(), :east, 1), rng = random.new(Int(outcome))
  evening.hurry()
  (street, winter) = (json.encode(mill_road()), json.encode(evening.keepsake()))
  tab = open_saved(mill_road(), evening.keepsake())
  tab.set_frame_rate(4)
  tab.store(:local, "street", street[1..], is_heard: false)
  tab.reload()
  before = all_stored(tab)
  var pastimes = Pastime.all.list()
  rng.shuffle(edit pastimes)
  for pastime in pastimes
      + [Pastime.hurrying]
      + if ends_in_a_storm { [Pastime.shaking].list() } else { [] } {
    pass_time(tab, pastime)
    expect all_stored(tab) == before and not tab.is_visible(warning)
  }

  match outcome {
    :mended | :mended_unheard => tab.store(:local, "street", street, is_heard: outcome == :mended)
    :changed => engrave(tab, "A")
    :changed_once_there_is_room => {
      tab.set_storage_full(true)
      engrave(tab, "A")
      pass_time(tab, :hurrying)
      expect all_stored(tab) == before and tab.is_visible(warning)
      tab.set_storage_full(false)
    }
    :changed_in_another_tab => engrave(open_globe(), "A")
  }

  pass_time(tab, :hurrying)
  wait(500ms)
  if outcome is :mended | :mended_unheard {
    expect tab.stored(:local, "winter") == winter and engraving(tab) == "Mill Road"
  } else {
    expect tab.stored(:local, "winter.unread") == winter
    expect tab.stored(:local, "street.unread") == street[1..] and saved_street_of(tab).name == "A"
  }

  // From here on it's saved like any other.
  shake_and_hurry(tab)
  expect saved_winter_of(tab).diary.mornings.size == pages(tab).size and not tab.is_visible(warning)
}

test "a tab whose street is saved over by one that it can't read leaves that one's winter alone" {
  set_time_limit(2m)
  tab = open_dug_out()
  engrave(tab, "A")
  tab.store(:local, "street", "\{", is_heard: each(true, false))
  before = all_stored(tab)
  shake_and_hurry(tab)
  expect all_stored(tab) == before and tab.is_visible(warning)

  engrave(tab, "B")
  tab.click("Hurry")
  expect before.has(("winter", tab.stored(:local, "winter.unread"))) and not tab.is_visible(warning)
}
