// The Snowman tool, on the page.
import json
import test_tabs { BrowserTab, css, wait }
import ./helpers {
  all_stored, choose_globe, click_on, color_of, drag_between, engrave, engraving, entries, has_fir,
  headline, ledger, on_canvas, open_at_dawn, open_bytes, open_dug_out, open_globe, open_new_globe,
  open_two_globes, pages, point_to, save_file, saved_winter_of, shake_and_hurry, warning,
}
import ./picture/camera { Spot }
import ./rules/diary { Diary, Morning }
import ./rules/globe { Keepsake }
import ./rules/grid { Cell, at }
import ./rules/parcel { Parcel }
import ./rules/samples { Heaps, cottages_at, evenly, snow_of }
import ./rules/snow { Snow }
import ./rules/village { Village }

with test_tabs

// This looks up from the spot for the black of its top hat, which only a whole one has.
fn has_snowman(tab: BrowserTab, x: F64, y: F64) -> Bool {
  wait(2500ms)
  [1.3, 1.5, 1.7].any(z => {
    color = color_of(tab, x, y, z)
    max(color.r, max(color.g, color.b)) < 70
  })
}

fn snow_in(tab: BrowserTab) -> Snow {
  (parcel.from_file(save_file(tab).text()) else panic("its file opens")).winter.snow
}

test "a snowman is built at a click, Undo passes over it, and it's saved at once" {
  set_time_limit(3m)
  tab = open_new_globe()
  second = open_globe()
  tab.click("Fir")
  click_on(tab, 5.0, 5.0)
  expect not has_snowman(tab, 0.0, 0.0)
  tab.press("8")
  click_on(tab, 0.0, 0.0)
  expect has_snowman(tab, 0.0, 0.0) and ledger(tab) == [4982, 0, 18, 5000]
  expect entries(tab).is_empty() and has_fir(tab, 5.0, 5.0)

  tab.click("Undo")
  expect not has_fir(tab, 5.0, 5.0) and has_snowman(tab, 0.0, 0.0) and tab.is_disabled("Undo")
  tab.reload()
  hers = open_globe(browser: "hers")
  open_bytes(hers, save_file(tab).body)
  for there in [tab, second, hers] {
    expect has_snowman(there, 0.0, 0.0) and ledger(there) == [4982, 0, 18, 5000]
  }

  tab.click("Copy")
  expect snow_in(tab).snowmen[at(0, 0)] == 18
}

test "one that's built by keyboard outlasts a gust, a click knocks one down, and a shake the rest" {
  set_time_limit(3m)
  tab = open_new_globe()
  tab.press("8")
  click_on(tab, 0.0, 0.0)
  tab.press_in("Help", "tab")
  for key in ["right", "right", "right", "enter"] { tab.press(key) }
  expect ledger(tab) == [4964, 0, 36, 5000]
  for key in ["shift+left", "h"] { tab.press(key) }
  expect tab.is_visible("Morning 2") and has_snowman(tab, 0.0, 0.0) and has_snowman(tab, 3.0, 0.0)

  before = snow_in(tab)
  click_on(tab, 0.0, 0.0)
  tab.reload()
  expect not has_snowman(tab, 0.0, 0.0) and ledger(tab) == [4982, 0, 18, 5000]
  expect snow_in(tab).lying[at(0, 0)] == before.lying[at(0, 0)] + 18

  shake_and_hurry(tab)
  expect ledger(tab) == [5000, 0, 0, 5000]
  tab.click("Snowman")
  drag_between(tab, (-5.0, 0.0), (5.0, 0.0))
  tab.click("Hurry")
  expect pages(tab).size == 4 and ledger(tab) == [5000, 0, 0, 5000]
}

test "it's refused wherever a fir would be, in the same words, and nothing changes" {
  set_time_limit(2m)
  tab = open_dug_out()
  before = (ledger(tab), pages(tab), all_stored(tab))
  tab.click("Snowman")
  no_room = "There's no room there. Doorsteps are kept clear, too."
  for (x, y, words) in [
    (-5.0, -2.0, no_room),
    (-2.0, -2.0, no_room),
    (0.0, 2.0, no_room),
    (13.0, 0.0, "That's too close to the glass."),
  ] {
    click_on(tab, x, y)
    expect tab.is_visible(words) and (ledger(tab), pages(tab), all_stored(tab)) == before
    tab.click("Dismiss")
  }
}

// The morning is over, and the Snowman tool is in hand.
fn open_file_of(street: Village, heaps: Heaps, cleared: List<Cell> = []) -> BrowserTab {
  page = Morning { number: 1, weather: "Calm.", ending: "It was quiet." }
  winter = Keepsake { snow: snow_of(heaps), wind: none, diary: Diary { mornings: [page] }, cleared }
  tab = open_globe()
  open_bytes(tab, json.encode(Parcel { street, winter }).bytes)
  tab.click("Snowman")
  tab
}

test "it takes the snow on its own spot, and then the nearest" {
  set_time_limit(2m)
  tab = open_file_of(Village(), [(at(0, 0), 10), (at(1, 0), 5), (at(0, 3), 9), (at(10, 0), 4976)])
  click_on(tab, 0.0, 0.0)
  lying = snow_in(tab).lying
  expect [at(0, 0), at(1, 0), at(0, 3), at(10, 0)].map(cell => lying[cell]) == [0, 0, 6, 4976]
}

test "it needs 18 on the ground, however much is on a roof" {
  set_time_limit(2m)
  (on_roof, on_ground, counts) =
    each((4983, 17, [5000, 0, 0, 5000]), (4982, 18, [4982, 0, 18, 5000]))
  heaps: Heaps = [(at(-5, -4), Size(on_roof)), (at(5, 5), Size(on_ground))]
  tab = open_file_of(cottages_at([(-5, -4)]), heaps, cleared: [at(-5, -2)])
  click_on(tab, 0.0, 0.0)
  expect tab.is_visible("There isn't enough snow on the ground.") == (on_ground == 17)
  expect ledger(tab) == counts and snow_in(tab).lying[at(-5, -4)] == on_roof
}

test "one that's built on a digger's way is gone around, and stays whole" {
  set_time_limit(2m)
  street = cottages_at([(-6, 0), (6, 0)])
  ground = grid.floor.filter(cell => street.cottage_at(cell) is none and cell != at(-6, 2))
  tab = open_at_dawn(street, evenly(ground, 1))
  tab.click("Snowman")

  // She takes five ticks to a cell, so she's about two cells along the row of the doorsteps.
  wait(250ms)
  expect headline(tab) == "Ada is digging out The Bakery."
  click_on(tab, 3.0, 2.0)
  begun = saved_winter_of(tab).cleared
  expect begun.has(at(-5, 2)) and begun.all(cell => at(-6, 2) <= cell < at(-2, 2))

  tab.click("Hurry")
  expect entries(tab) == ["Ada soon reached Mr. Novak and Milena at The Bakery."]
  expect tab.texts(css(".entries small")) == ["7 shovelfuls"]
  expect snow_in(tab).snowmen[at(3, 2)] == 18
}

test "it waits for a new globe's first snow, and a copy made then has nothing of the last globe" {
  set_time_limit(2m)
  tab = open_globe()
  tab.click("Hurry")
  shake_and_hurry(tab)
  tab.click("Shelf")
  tab.click("New globe")
  wait(1s)
  tab.click("Snowman")
  click_on(tab, 0.0, 0.0)
  expect tab.is_visible("Wait for the snow to settle.") and ledger(tab) is [_, 1..=4999, 0, 5000]
  tab.click("Copy")
  tab.click("Hurry")
  [only] = pages(tab) else panic("there has been one morning")
  expect only.starts_with("Morning 1") and entries(tab).is_empty()
  expect ledger(tab) == [5000, 0, 0, 5000]
}

test "none is knocked down in a storm" {
  set_time_limit(2m)
  tab = open_new_globe()
  tab.press("8")
  click_on(tab, 0.0, 0.0)
  tab.press("shift+up")
  click_on(tab, 0.0, 0.0)
  expect tab.is_visible("Wait for the snow to settle.") and ledger(tab)[2] == 18
}

fn is_aim_red(tab: BrowserTab, x: F64, y: F64) -> Bool {
  point_to(tab, x, y)
  wait(500ms)
  color = color_of(tab, x, y, 0.3)
  color.r > color.b
}

test "the square that marks the aim is red just where a click would be refused" {
  set_time_limit(2m)
  on_ground = each(17, 18)
  heaps: Heaps = [(at(5, 5), Size(on_ground)), (at(-5, -4), Size(5000))]
  tab = open_file_of(cottages_at([(-5, -4)]), heaps, cleared: [at(-5, -2)])
  wait(2500ms)
  expect is_aim_red(tab, 5.0, 5.0) == (on_ground == 17)
}

test "every tool fits on a phone and in a short window, and a tap builds a snowman" {
  set_time_limit(2m)
  tab = open_new_globe()
  tab.press("8")
  for (width, height) in [(1000, 640), (650, 900), (320, 640)] {
    tab.resize(width, height)
    for target in ["html", ".toolbox", ".primary", ".tools button:last-child"] {
      expect not tab.overflows_horizontally(css(target))
    }

    help = tab.bounding_box("Help")
    expect width < 1000 or help.y + help.height <= F64(height)
  }

  expect tab.texts(css(".tools button")).last() == "Snowman"
    and tab.count(css(".tools button")) == 8
  point = on_canvas(tab, Spot { x: 3.0, y: 3.0, z: 0.3 })
  tab.finger_down(css(".stage"), point.x, point.y)
  tab.finger_up()
  expect snow_in(tab).snowmen[at(3, 3)] == 18
}

test "building one and knocking it down write only this globe's snow, and leave Undo and Redo" {
  set_time_limit(3m)
  tab = open_two_globes()
  row = each(1, 2)
  choose_globe(tab, row)
  tab.click("Fir")
  for x in [8.0, 9.0] { click_on(tab, x, 7.0) }
  for label in ["Undo", "Hurry", "Snowman"] {
    if tab.is_enabled(label) { tab.click(label) }
  }

  wait(500ms)
  for _ in 0..2 {
    before = all_stored(tab)
    click_on(tab, 9.0, 8.0)
    [(key, _)] = all_stored(tab).filter(it => not before.has(it)) else panic("one key was written")
    expect key.starts_with("winter") and key.has('/') == (row == 2)
    expect all_stored(tab).size == before.size and tab.is_enabled("Undo") and tab.is_enabled("Redo")
  }
}

test "two tabs that build while both are digging have each other's snowmen, and keep their Undo" {
  set_time_limit(5m)
  (first, second) = (open_globe(), open_globe())
  wait(9s)
  engrave(first, "Mill Road")
  for (tab, x) in [(first, 8.0), (second, 9.0)] {
    tab.click("Snowman")
    click_on(tab, x, 8.0)
  }

  wait(1s)
  first.click("Hurry")
  for tab in [first, second] {
    standing = snow_in(tab).snowmen
    expect standing[at(8, 8)] == 18 and standing[at(9, 8)] == 18
  }

  expect first.is_enabled("Undo") and headline(second) == "6 of 6 cottages dug out."
}

test "a tab that slept through another's save takes that, and asks for the click again" {
  set_time_limit(3m)
  tab = open_dug_out()
  evening = parcel.from_file(save_file(tab).text()) else panic("its file opens")
  var theirs = globe.Globe.resume(evening.street, evening.winter, 1)
  theirs.build_or_topple(at(8, 8))
  var street = copy evening.street
  street.name = "Mill Road"
  (key, text) = each(("winter", json.encode(theirs.keepsake())), ("street", json.encode(street)))
  tab.store(:local, key, text, is_heard: false)
  before = all_stored(tab)
  tab.click("Snowman")
  click_on(tab, 9.0, 8.0)
  expect tab.is_visible("The globe was changed in another tab, so do that again.")
  expect all_stored(tab) == before

  click_on(tab, 9.0, 8.0)
  tab.reload()
  standing = snow_in(tab).snowmen
  expect standing[at(9, 8)] == 18 and (standing[at(8, 8)] == 18) == (key == "winter")
  expect (engraving(tab) == "Mill Road") == (key == "street")
}

test "one that storage has no room for is warned of, is in a file, and is saved with the next" {
  set_time_limit(2m)
  tab = open_new_globe()
  tab.set_storage_full(true)
  tab.press("8")
  click_on(tab, 0.0, 0.0)
  expect tab.is_visible(warning) and snow_in(tab).snowmen[at(0, 0)] == 18
  tab.set_storage_full(false)
  click_on(tab, 1.0, 0.0)
  expect not tab.is_visible(warning)
  tab.reload()
  expect ledger(tab) == [4964, 0, 36, 5000]
}
