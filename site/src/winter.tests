import json
import random
import test_tabs { BrowserTab, becomes_true, css, wait }
import ./helpers {
  click_on, drag_through, entries, has_fir, headline, ledger, open_dug_out, open_globe, open_saved,
  all_stored, engrave, engraving, newest_key, open_new_globe, pages, saved_street_of,
  saved_winter_of, shake_and_hurry, warning,
}
import ./rules/grid
import ./rules/samples { two_cottages }
import ./rules/snow { Snow }

with test_tabs

test "the street, the snow and the diary are all there after a reload" {
  tab = open_dug_out()
  tab.click("Fir")
  click_on(tab, 9.0, 8.0)
  before = (entries(tab), ledger(tab))
  tab.reload()
  expect has_fir(tab, 9.0, 8.0) and headline(tab) == "6 of 6 cottages dug out."
  expect (entries(tab), ledger(tab)) == before
}

test "a morning that's reloaded halfway carries on, and reaches nobody twice" {
  set_time_limit(2m)
  tab = open_globe()
  wait(12s)
  begun = entries(tab)
  tab.reload()
  tab.click("Hurry")
  expect begun.size >= 2 and entries(tab)[..begun.size] == begun
  expect entries(tab).count(entry => not entry.contains("snowman")) == 6
}

test "saved snow that doesn't add up is thrown out, and the street is kept" {
  tab = open_dug_out()
  tab.click("Remove")
  click_on(tab, -5.0, -4.0, z: 2.0)
  tab.click("Hurry")
  saved = tab.stored(:local, "winter") else panic("the morning was saved")
  tab.store(:local, "winter", saved.replace(`"airborne":0`, `"airborne":7`), is_heard: false)
  tab.reload()
  expect ledger(tab) == [0, 5000, 0, 5000]
  tab.click("Hurry")
  expect headline(tab) == "5 of 5 cottages dug out."
}

test "two tabs that dig at once agree, and neither can undo the other's building" {
  set_time_limit(5m)
  (first, second) = (open_globe(), open_globe())
  wait(10s)
  first.click("Fir")
  click_on(first, 9.0, 8.0)
  second.click("Fir")
  click_on(second, 1.0, -1.0)
  expect first.is_disabled("Undo") and second.is_enabled("Undo")

  wait(3s)
  second.click("Hurry")
  for tab in [first, second] { expect has_fir(tab, 9.0, 8.0) and has_fir(tab, 1.0, -1.0) }
  expect entries(first) == entries(second) and headline(first) == "6 of 6 cottages dug out."
}

// Each try begins from the same snow and the same diary, so only the seed can tell them apart.
test "the very same drag of the very same globe brings different snow and different digging" {
  tab = open_globe()
  tab.click("Hurry")
  evening = json.encode(saved_winter_of(tab))
  var seen = List<(Snow, List<Text>)>()
  for _ in 0..3 {
    tab.store(:local, "winter", evening)
    drag_through(tab, [300.0, 340.0])
    tab.click("Hurry")
    expect tab.is_visible("Morning 2")
    (fallen, told) = (saved_winter_of(tab).snow, entries(tab))
    expect seen.all(earlier => earlier.0 != fallen and earlier.1 != told)
    seen.push((fallen, told))
  }
}

test "two people's first mornings are different" {
  (mine, yours) = (open_globe(), open_globe(browser: "yours"))
  for tab in [mine, yours] { tab.click("Hurry") }
  expect saved_winter_of(mine).snow != saved_winter_of(yours).snow
  expect entries(mine) != entries(yours)
}

test "a storm that's raised in one tab outlasts the other's digging, and then both have its morning" {
  set_time_limit(2m)
  (first, second) = (open_globe(), open_globe())
  drag_through(first, [300.0, 550.0, 150.0])
  second.click("Hurry")
  expect headline(first) == "The wind is in the east."
  first.click("Hurry")
  expect second.has_text(css(".weather"), "from the east.") and entries(second) == entries(first)
}

test "a tab that's left in a storm keeps the mornings that another has written meanwhile" {
  set_time_limit(2m)
  left = open_globe()
  left.click("Hurry")
  drag_through(left, [300.0, 550.0])
  left.hide()
  used = open_globe()
  for _ in 0..2 {
    drag_through(used, [300.0, 260.0])
    used.click("Hurry")
  }

  written = saved_winter_of(used).diary.mornings
  left.show()
  left.click("Hurry")
  expect written.size == 3 and saved_winter_of(left).diary.mornings.starts_with(written)
  expect used.is_visible("Morning 4") and used.has_text(css(".weather"), "from the west.")
}

fn mill_road() -> Village {
  var street = two_cottages()
  street.name = "Mill Road"
  street
}

test "a tab that slept through another's building doesn't save its old street over that" {
  tab = open_globe()
  tab.store(:local, "street", json.encode(mill_road()), is_heard: false)
  tab.click("Fir")
  click_on(tab, 9.0, 8.0)
  tab.reload()
  tab.click("Who lives here")
  expect tab.value("Engraved on the base") == "Mill Road"
}

test "a tab that slept through another's engraving takes that, and asks for the click again" {
  set_time_limit(2m)
  tab = open_dug_out()
  engrave(tab, "A")
  var theirs = saved_street_of(tab)
  theirs.name = "Mill Road"
  tab.store(:local, "street", json.encode(theirs), is_heard: false)
  tab.click("Fir")
  click_on(tab, 9.0, 8.0)
  expect tab.is_visible("The street was changed in another tab, so do that again.")
  expect engraving(tab) == "Mill Road" and not has_fir(tab, 9.0, 8.0) and tab.is_disabled("Undo")

  click_on(tab, 9.0, 8.0)
  theirs.add_prop(grid.at(9, 8), :fir)
  expect has_fir(tab, 9.0, 8.0) and saved_street_of(tab) == theirs
}

type Deafness = asleep | storage_was_full | both
type Saving = typing | undoing | hurrying

test "however a tab missed another's saves, nothing that it saves next erases them" {
  set_time_limit(5m)
  (deafness, saving) = (each(Deafness.all), each(Saving.all))
  var theirs = Globe(mill_road(), :east, 1)
  theirs.hurry()
  tab = open_globe()
  tab.click("Who lives here")
  tab.set_storage_full(deafness != :asleep)
  tab.type("Engraved on the base", "A")
  tab.click("Hurry")
  tab.set_storage_full(false)
  tab.press_in(css(".stage"), "s")
  tab.store(:local, "street", json.encode(mill_road()), is_heard: deafness == :storage_was_full)
  tab.store(
    :local,
    "winter",
    json.encode(theirs.keepsake()),
    is_heard: deafness == :storage_was_full,
  )

  match saving {
    :typing => tab.type("Name of cottage 1", "B")
    :undoing => tab.click("Undo")
    :hurrying => tab.click("Hurry")
  }

  expect tab.stored(:local, "street") == json.encode(mill_road())
  expect saved_winter_of(tab).diary.has_all_of(theirs.diary)

  // A tab that can save has caught up, and one that can't says so.
  expect match deafness {
    :asleep => tab.value("Engraved on the base") == "Mill Road" and tab.is_disabled("Undo")
    :storage_was_full | :both => tab.is_visible(warning)
  }
}

test "a street whose save failed is saved with the next snow, once there's room" {
  set_time_limit(2m)
  tab = open_globe()
  tab.click("Hurry")
  tab.set_storage_full(true)
  engrave(tab, "Mill Road")
  expect tab.is_visible(warning)
  tab.set_storage_full(false)
  shake_and_hurry(tab)
  expect not tab.is_visible(warning)
  tab.reload()
  expect engraving(tab) == "Mill Road"
}

test "a street whose save failed isn't saved later over one that another tab has saved" {
  set_time_limit(2m)
  (tab, other) = (open_globe(), open_globe())
  tab.click("Hurry")
  tab.set_storage_full(true)
  engrave(tab, "Mill Road")
  tab.set_storage_full(false)
  engrave(other, "Pond Street")
  shake_and_hurry(tab)
  expect tab.is_visible(warning)
  tab.reload()
  expect engraving(tab) == "Pond Street"
}

test "a warning that's dismissed stays away until all has been saved, and a save fails again" {
  set_time_limit(2m)
  tab = open_dug_out()
  tab.set_storage_full(true)
  tab.click("Fir")
  click_on(tab, 9.0, 8.0)
  expect tab.is_visible(warning)
  tab.click("Dismiss")
  click_on(tab, 8.0, 8.0)
  wait(500ms)
  expect not tab.is_visible(warning)

  tab.set_storage_full(false)
  shake_and_hurry(tab)
  props = saved_street_of(tab).props
  expect props.get(grid.at(9, 8)) == :fir and props.get(grid.at(8, 8)) == :fir

  tab.set_storage_full(true)
  expect not tab.is_visible(warning)
  click_on(tab, 7.0, 8.0)
  expect tab.is_visible(warning)
}

type Loss = street | snow | both
type Occasion = hurried_morning | watched_morning | building

test "whatever failed to save, once there's room the next save leaves nothing for a reload to lose" {
  set_time_limit(5m)
  (loss, occasion) = (each(Loss.all), each(Occasion.all))
  var evening = Globe(mill_road(), :east, 1)
  evening.hurry()
  tab = open_saved(mill_road(), evening.keepsake())
  tab.set_frame_rate(4)
  tab.set_storage_full(true)
  if loss != :snow { engrave(tab, "A") }
  if loss != :street { shake_and_hurry(tab) }
  wait(500ms)
  expect tab.is_visible(warning)

  tab.set_storage_full(false)
  match occasion {
    :hurried_morning => shake_and_hurry(tab)
    :watched_morning => {
      tab.press_in(css(".stage"), "shift+up")
      expect becomes_true(60s, () => headline(tab) == "2 of 2 cottages dug out.")
    }
    :building => engrave(tab, "B")
  }

  wait(500ms)
  expect not tab.is_visible(warning)
  before = all_that_shows(tab)
  tab.reload()
  expect all_that_shows(tab) == before
}

fn all_that_shows(tab: BrowserTab) -> (Text, List<Text>, List<Int>) {
  tab.click("Diary")
  page = tab.texts(css(".weather")) + entries(tab)
  (engraving(tab), page, ledger(tab))
}

test "a tab whose street can't be saved doesn't rewrite the morning that another has finished" {
  set_time_limit(2m)
  var theirs = Globe(mill_road(), :east, 1)
  theirs.hurry()
  tab = open_globe()
  tab.click("Hurry")
  tab.set_storage_full(true)
  engrave(tab, "A")
  tab.set_storage_full(false)
  tab.store(:local, "street", json.encode(mill_road()))
  tab.store(:local, "winter", json.encode(theirs.keepsake()))
  for _ in 0..2 {
    tab.click("Hurry")
    expect saved_winter_of(tab).diary == theirs.diary and tab.is_visible(warning)
    tab.click("Shake the globe")
  }
}

const unreadable = "Your saved street couldn't be read, so this is Alder Lane."

test "a street that can't be read is left alone, and the page says so until the street is changed" {
  set_time_limit(2m)
  tab = open_globe()
  expect not tab.is_visible(unreadable)
  engrave(tab, "Mill Road")
  saved = tab.stored(:local, "street") else panic("the engraving was saved")
  cut = saved[..saved.size - 5]
  tab.store(:local, "street", cut, is_heard: false)
  tab.reload()
  expect tab.is_visible(unreadable) and engraving(tab) == "Alder Lane, 1987"

  shake_and_hurry(tab)
  tab.reload()
  expect tab.stored(:local, "street") == cut and tab.is_visible(unreadable)

  tab.click("Fir")
  click_on(tab, 9.0, 8.0)
  expect not tab.is_visible(unreadable)
  tab.click("Hurry")
  tab.reload()
  expect has_fir(tab, 9.0, 8.0) and not tab.is_visible(unreadable)
  expect tab.stored(:local, "street.unread") == cut
}

test "however a saved street is spoiled, the page says so just when Alder Lane stands in for it" {
  set_time_limit(5m)
  var street = mill_road()
  street.add_prop(grid.at(0, 9), :fir)
  whole = json.encode(street)
  tab = open_globe()
  for spoiled in [
    "",
    "null",
    whole[1..],
    whole.replace("fir", "oak"),
    whole.replace("[{grid.at(0, 9)},", "[{grid.at(13, 13)},"),
    whole.replace("[{grid.at(0, 9)},", "[{grid.at(0, 2)},"),
  ] {
    tab.store(:local, "street", whole)
    expect not tab.is_visible(unreadable) and engraving(tab) == "Mill Road"
    tab.store(:local, "street", spoiled)
    expect tab.is_visible(unreadable) == (engraving(tab) == "Alder Lane, 1987")
    tab.reload()
    expect tab.is_visible(unreadable) and engraving(tab) == "Alder Lane, 1987"
    expect tab.stored(:local, "street") == spoiled
  }

  // A change that can't be saved yet is no longer Alder Lane, and is saved later like any other.
  tab.set_storage_full(true)
  engrave(tab, "A")
  expect not tab.is_visible(unreadable) and tab.is_visible(warning)
  tab.set_storage_full(false)
  tab.click("Hurry")
  tab.reload()
  expect not tab.is_visible(unreadable) and engraving(tab) == "A"
}

// The second globe had a fir, a snowman and an empty first page, until its fir became an oak. It
// has been open for half a minute since. This also returns all that was stored when it was opened.
fn open_oak_street() -> (BrowserTab, List<(Text, Text?)>) {
  tab = open_new_globe()
  tab.click("Fir")
  click_on(tab, 9.0, 8.0)
  tab.click("Snowman")
  click_on(tab, 0.0, 2.0)
  wait(500ms)
  replace_in_street(tab, "fir", "oak")
  before = all_stored(tab)
  tab.reload()
  wait(30s)
  expect tab.is_visible(unreadable)
  (tab, before)
}

fn replace_in_street(tab: BrowserTab, word: Str, with_word: Str) {
  key = newest_key(tab, :street)
  saved = tab.stored(:local, key) else panic("it has a street")
  tab.store(:local, key, saved.replace(word, with_word), is_heard: false)
}

test "nothing that happens in Alder Lane is saved while it stands in for a street" {
  set_time_limit(3m)
  (tab, before) = open_oak_street()
  shake_and_hurry(tab)
  tab.click("Snowman")
  click_on(tab, 0.0, 0.0)
  expect all_stored(tab) == before and not tab.is_visible(warning)

  replace_in_street(tab, "oak", "fir")
  tab.reload()
  expect ledger(tab) == [4982, 0, 18, 5000] and pages(tab).size == 1 and entries(tab).is_empty()
  expect saved_winter_of(tab).snow.snowmen[grid.at(0, 2)] == 18
}

test "changing a street that can't be read sets aside its snow and diary too" {
  set_time_limit(3m)
  (tab, before) = open_oak_street()
  tab.click("Fir")
  click_on(tab, 9.0, 8.0)
  tab.click("Hurry")
  tab.reload()
  expect has_fir(tab, 9.0, 8.0) and engraving(tab) == "Alder Lane, 1987"
  expect not tab.is_visible(unreadable) and not tab.is_visible(warning)
  expect before.has((newest_key(tab, :street), tab.stored(:local, newest_key(tab, :unread_street))))
  expect before.has((newest_key(tab, :winter), tab.stored(:local, newest_key(tab, :unread_winter))))
}

type Pastime = watching | hurrying | shaking | making_a_snowman | reloading

type Outcome =
  | mended
  | mended_unheard
  | changed
  | changed_once_there_is_room
  | changed_in_another_tab

fn pass_time(tab: BrowserTab, pastime: Pastime) {
  match pastime {
    :watching => wait(3s)
    :hurrying => tab.press_in(css(".stage"), "h")
    :shaking => tab.press_in(css(".stage"), "s")
    :making_a_snowman => for key in ["8", "down", "enter"] { tab.press_in(css(".stage"), key) }
    :reloading => tab.reload()
  }
}

test "whatever is done while a street can't be read, and however that ends, its winter stays whole" {
  set_time_limit(10m)
  (outcome, ends_in_a_storm) = (each(Outcome.all), each(false, true))
  var evening = Globe(mill_road(), :east, 1), rng = random.new(Int(outcome))
  evening.hurry()
  (street, winter) = (json.encode(mill_road()), json.encode(evening.keepsake()))
  tab = open_saved(mill_road(), evening.keepsake())
  tab.set_frame_rate(4)
  tab.store(:local, "street", street[1..], is_heard: false)
  tab.reload()
  before = all_stored(tab)
  var pastimes = Pastime.all.list()
  rng.shuffle(edit pastimes)
  for pastime in pastimes
      + [Pastime.hurrying]
      + if ends_in_a_storm { [Pastime.shaking].list() } else { [] } {
    pass_time(tab, pastime)
    expect all_stored(tab) == before and not tab.is_visible(warning)
  }

  match outcome {
    :mended | :mended_unheard => tab.store(:local, "street", street, is_heard: outcome == :mended)
    :changed => engrave(tab, "A")
    :changed_once_there_is_room => {
      tab.set_storage_full(true)
      engrave(tab, "A")
      pass_time(tab, :hurrying)
      expect all_stored(tab) == before and tab.is_visible(warning)
      tab.set_storage_full(false)
    }
    :changed_in_another_tab => engrave(open_globe(), "A")
  }

  pass_time(tab, :hurrying)
  wait(500ms)
  if outcome is :mended | :mended_unheard {
    expect tab.stored(:local, "winter") == winter and engraving(tab) == "Mill Road"
  } else {
    expect tab.stored(:local, "winter.unread") == winter
    expect tab.stored(:local, "street.unread") == street[1..] and saved_street_of(tab).name == "A"
  }

  // From here on it's saved like any other.
  shake_and_hurry(tab)
  expect saved_winter_of(tab).diary.mornings.size == pages(tab).size and not tab.is_visible(warning)
}

test "a tab whose street is saved over by one that it can't read leaves that one's winter alone" {
  set_time_limit(2m)
  tab = open_dug_out()
  engrave(tab, "A")
  tab.store(:local, "street", "\{", is_heard: each(true, false))
  before = all_stored(tab)
  shake_and_hurry(tab)
  expect all_stored(tab) == before and tab.is_visible(warning)

  engrave(tab, "B")
  tab.click("Hurry")
  expect before.has(("winter", tab.stored(:local, "winter.unread"))) and not tab.is_visible(warning)
}
