// Several tabs that hold one globe.
import json
import test_tabs { css, wait }
import ./helpers {
  click_on, drag_through, engrave, engraving, entries, has_fir, headline, open_dug_out, open_globe,
  saved_street_of, saved_winter_of, warning,
}
import ./rules/globe { Globe }
import ./rules/grid
import ./rules/samples { mill_road }

with test_tabs

test "two tabs that dig at once agree, and neither can undo the other's building" {
  set_time_limit(5m)
  (first, second) = (open_globe(), open_globe())
  wait(10s)
  first.click("Fir")
  click_on(first, 9.0, 8.0)
  second.click("Fir")
  click_on(second, 1.0, -1.0)
  expect first.is_disabled("Undo") and second.is_enabled("Undo")

  wait(3s)
  second.click("Hurry")
  for tab in [first, second] { expect has_fir(tab, 9.0, 8.0) and has_fir(tab, 1.0, -1.0) }
  expect entries(first) == entries(second) and headline(first) == "6 of 6 cottages dug out."
}

test "a storm that's raised in one tab outlasts the other's digging, and then both have its morning" {
  set_time_limit(2m)
  (first, second) = (open_globe(), open_globe())
  drag_through(first, [300.0, 550.0, 150.0])
  second.click("Hurry")
  expect headline(first) == "The wind is in the east."
  first.click("Hurry")
  expect second.has_text(css(".weather"), "from the east.") and entries(second) == entries(first)
}

test "a tab that's left in a storm keeps the mornings that another has written meanwhile" {
  set_time_limit(2m)
  left = open_globe()
  left.click("Hurry")
  drag_through(left, [300.0, 550.0])
  left.hide()
  used = open_globe()
  for _ in 0..2 {
    drag_through(used, [300.0, 260.0])
    used.click("Hurry")
  }

  written = saved_winter_of(used).diary.mornings
  left.show()
  left.click("Hurry")
  expect written.size == 3 and saved_winter_of(left).diary.mornings.starts_with(written)
  expect used.is_visible("Morning 4") and used.has_text(css(".weather"), "from the west.")
}

test "a tab that slept through another's building doesn't save its old street over that" {
  tab = open_globe()
  tab.store(:local, "street", json.encode(mill_road()), is_heard: false)
  tab.click("Fir")
  click_on(tab, 9.0, 8.0)
  tab.reload()
  tab.click("Who lives here")
  expect tab.value("Engraved on the base") == "Mill Road"
}

test "a tab that slept through another's engraving takes that, and asks for the click again" {
  set_time_limit(2m)
  tab = open_dug_out()
  engrave(tab, "A")
  var theirs = saved_street_of(tab)
  theirs.name = "Mill Road"
  tab.store(:local, "street", json.encode(theirs), is_heard: false)
  tab.click("Fir")
  click_on(tab, 9.0, 8.0)
  expect tab.is_visible("The street was changed in another tab, so do that again.")
  expect engraving(tab) == "Mill Road" and not has_fir(tab, 9.0, 8.0) and tab.is_disabled("Undo")

  click_on(tab, 9.0, 8.0)
  theirs.add_prop(grid.at(9, 8), :fir)
  expect has_fir(tab, 9.0, 8.0) and saved_street_of(tab) == theirs
}

type Deafness = asleep | storage_was_full | both
type Saving = typing | undoing | hurrying

test "however a tab missed another's saves, nothing that it saves next erases them" {
  set_time_limit(5m)
  (deafness, saving) = (each(Deafness.all), each(Saving.all))
  var theirs = Globe(mill_road(), :east, 1)
  theirs.hurry()
  tab = open_globe()
  tab.click("Who lives here")
  tab.set_storage_full(deafness != :asleep)
  tab.type("Engraved on the base", "A")
  tab.click("Hurry")
  tab.set_storage_full(false)
  tab.press_in(css(".stage"), "s")
  tab.store(:local, "street", json.encode(mill_road()), is_heard: deafness == :storage_was_full)
  tab.store(
    :local,
    "winter",
    json.encode(theirs.keepsake()),
    is_heard: deafness == :storage_was_full,
  )

  match saving {
    :typing => tab.type("Name of cottage 1", "B")
    :undoing => tab.click("Undo")
    :hurrying => tab.click("Hurry")
  }

  expect tab.stored(:local, "street") == json.encode(mill_road())
  expect saved_winter_of(tab).diary.has_all_of(theirs.diary)

  // A tab that can save has caught up, and one that can't says so.
  expect match deafness {
    :asleep => tab.value("Engraved on the base") == "Mill Road" and tab.is_disabled("Undo")
    :storage_was_full | :both => tab.is_visible(warning)
  }
}
