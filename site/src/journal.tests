import test_tabs { BrowserTab, becomes_true, css, role, wait }
import ./helpers {
  choose_globe, click_on, drag_between, entries, headline, ledger, open_at_dawn, open_globe,
  open_new_globe, open_saved, pages, shake_and_hurry,
}
import ./rules/globe { Keepsake }
import ./rules/grid
import ./rules/samples { cottages_at, evenly, snow_of, ten_cottages, two_cottages }
import ./rules/snow { Snow }

with test_tabs

const cottages: List<Text> = [
  "Rose Cottage", "The Bakery", "Wren House", "The Old Forge", "The Schoolhouse", "Holly End",
]

test "the diary tells of each cottage once, and its snowmen are the ledger's" {
  tab = open_globe()
  expect tab.is_visible("The first page will be written once the snow has settled.")
  expect ledger(tab) == [0, 5000, 0, 5000]

  tab.click("Hurry")
  expect tab.is_visible("Morning 1")
    and tab.has_text(css(".weather"), "A blizzard from the northwest.")
  for name in cottages {
    expect entries(tab).count(entry => entry.ends_with(" at {name}.")) == 1
  }

  expect tab.is_visible("Every door was joined to every other, and the kettles went on.")
  expect headline(tab) == "6 of 6 cottages dug out." and tab.is_disabled("Hurry")

  snowmen = entries(tab).count(entry => entry.contains("made a snowman"))
  expect snowmen > 0 and ledger(tab) == [5000 - 18 * snowmen, 0, 18 * snowmen, 5000]
}

test "an empty globe asks for a cottage, and then counts it" {
  tab = open_new_globe()
  expect headline(tab) == "Build a cottage, and someone will move in."
  tab.click("Cottage")
  click_on(tab, 0.0, 0.0)
  tab.click("Hurry")
  expect headline(tab) == "1 of 1 cottage dug out."
}

test "whoever is said to be digging is the next to be written of" {
  tab = open_globe()
  expect headline(tab) == "The snow is settling."
  wait(7s)
  (digger, some(place)) =
    headline(tab).cut_text(" is digging out ") else panic("someone is digging by now")
  expect not entries(tab).any(entry => entry.ends_with(place))
  tab.click("Hurry")
  expect entries(tab).any(entry => entry.starts_with(digger) and entry.ends_with(place))
}

test "the diary counts the shovelfuls between two doors in snow that's nine deep" {
  // The snow that's left over lands at the far north.
  fallen = snow_of(evenly(grid.floor, 9) + evenly(grid.floor, 5))
  var pages = diary.Diary {}
  pages.begin_morning("Cold.")
  tab = open_saved(two_cottages(), Keepsake { snow: fallen, wind: none, diary: pages })
  tab.click("Hurry")

  // The way is four cells long, and a third of the first step's spoil has been thrown on it.
  expect tab.texts(css(".entries small")) == ["9 shovelfuls", "39 shovelfuls"]

  // A shovelful takes a tick, and a step or a minute takes four. So they're done at 13 and 68
  // ticks. If there's a snowman, it takes every other shovelful and is done at 61.
  times = tab.texts(css(".entries time"))
  expect times == if ledger(tab)[2] == 0 { ["7:03", "7:17"] } else { ["7:03", "7:15", "7:17"] }
}

test "an entry's verb goes by its count of shovelfuls" {
  set_time_limit(2m)
  (heap, begins, count) = each(
    (0, "Ada walked over to", "0 shovelfuls"),
    (1, "Ada soon reached", "1 shovelful"),
    (69, "Ada soon reached", "69 shovelfuls"),
    (70, "Ada dug through to", "70 shovelfuls"),
    (109, "Ada dug through to", "109 shovelfuls"),
    (110, "Ada battled through to", "110 shovelfuls"),
  )
  tab = open_at_dawn(two_cottages(), [(grid.at(4, 2), Size(heap))])
  tab.click("Hurry")
  expect entries(tab).last() == "{begins} Mr. Novak and Milena at The Bakery."
  expect tab.texts(css(".entries small")) == [count]
}

test "in a street that's fenced into equal halves, each half has mornings when it's dug out" {
  set_time_limit(5m)
  var street = cottages_at([(-6, -5), (-6, 4), (6, -5), (6, 4)])
  for y in -12..=12 { street.add_prop(grid.at(0, y), :fence) }
  tab = open_saved(street, Keepsake { snow: Snow(), wind: :west })
  var endings = Set<Text>()
  for _ in 0..40 {
    shake_and_hurry(tab)
    expect headline(tab) == "2 of 4 cottages dug out."
    endings.add(tab.texts(css(".ending"))[0])
  }

  expect endings == Set.of(
    ["Rose Cottage and The Bakery", "Wren House and The Old Forge"].map(
      names => "There was no way through to {names}, so they waved from the window."
    )
  )
}

fn open_ten_cottages() -> BrowserTab {
  tab = open_saved(ten_cottages(), Keepsake { snow: Snow(), wind: :west })
  tab.set_frame_rate(4)
  tab
}

// It's all on the paper, below the tabs.
fn is_in_sight(tab: BrowserTab, target: Str) -> Bool {
  (box, panel) = (tab.bounding_box(target), tab.bounding_box(role(:tabpanel)))
  panel.y <= box.y and box.y + box.height <= panel.y + panel.height
}

fn has_heading_in_sight(tab: BrowserTab) -> Bool {
  [css(".paper h2"), "Earlier morning", "Later morning"].all(target => is_in_sight(tab, target))
}

test "a long morning's heading, page arrows and ending are all in sight at once" {
  set_time_limit(2m)
  tab = open_ten_cottages()
  tab.resize(1280, 800)
  tab.click("Hurry")
  wait(1s)
  expect headline(tab) == "10 of 10 cottages dug out."
  expect has_heading_in_sight(tab) and is_in_sight(tab, css(".ending"))
}

test "in any window, on any page and however it's scrolled, the heading and arrows stay in sight" {
  set_time_limit(2m)
  tab = open_ten_cottages()
  tab.click("Hurry")
  shake_and_hurry(tab)
  for (width, height) in [(1000, 640), (1280, 800), (1600, 900)] {
    tab.resize(width, height)
    for arrow in ["Earlier morning", "Later morning"] {
      tab.click(arrow)
      for (distance, end) in [(-5000.0, ".weather"), (5000.0, ".ending")] {
        tab.scroll_by(css(".leaf"), 0.0, distance)
        expect has_heading_in_sight(tab) and is_in_sight(tab, css(end))
        expect not tab.bounding_box(css(end)).overlaps(tab.bounding_box(css(".paper header")))
      }
    }
  }
}

test "an earlier morning opens at its top, and the newest at its end" {
  set_time_limit(2m)
  tab = open_ten_cottages()
  tab.resize(1000, 640)
  tab.click("Hurry")
  for _ in 0..2 { shake_and_hurry(tab) }

  for arrow in ["Earlier morning", "Earlier morning", "Later morning"] {
    tab.scroll_by(css(".leaf"), 0.0, 5000.0)
    expect not is_in_sight(tab, css(".weather"))
    tab.click(arrow)
    expect is_in_sight(tab, css(".weather")) and not is_in_sight(tab, css(".ending"))
  }

  tab.click("Later morning")
  expect tab.is_visible("Morning 3") and is_in_sight(tab, css(".ending"))
}

fn ending(tab: BrowserTab) -> List<Text> {
  tab.click("Diary")
  tab.texts(css(".ending"))
}

test "a morning that's reopened and then left has no ending on return, and later gets a true one" {
  set_time_limit(5m)
  is_reloaded = each(false, true)
  tab = open_new_globe()
  tab.click("Cottage")
  for (x, y) in [(-6.0, -5.0), (-6.0, 4.0), (6.0, -5.0), (6.0, 4.0), (-3.0, 9.0)] {
    click_on(tab, x, y)
  }

  tab.click("Fence")
  drag_between(tab, (0.0, -12.0), (0.0, 12.0))
  shake_and_hurry(tab)
  wait(2s)
  no_way =
    "There was no way through to Wren House and The Old Forge, so they waved from the window."
  expect ending(tab) == [no_way]

  // With nothing left to dig, it stays as it is.
  finished = pages(tab)
  tab.reload()
  expect pages(tab) == finished
  wait(1s)
  expect pages(tab) == finished

  tab.click("Remove")
  click_on(tab, 0.0, 0.0, z: 1.1)
  if is_reloaded {
    tab.reload()
  } else {
    for row in [1, 2] { choose_globe(tab, row) }
  }

  expect ending(tab) == []
  expect becomes_true(60s, () => entries(tab).count(entry => entry.contains(" at ")) == 4)
  expect ending(tab) == []
  is_wren_reached = entries(tab).any(entry => entry.ends_with("at Wren House."))

  shake_and_hurry(tab)
  tab.click("Earlier morning")
  other = if is_wren_reached { "The Old Forge" } else { "Wren House" }
  expect ending(tab) == ["Then the snow came again, with {other} still cut off."]
  expect pages(tab)[0] == finished[0]
}
