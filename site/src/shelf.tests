import test_tabs { BrowserTab, TestColor, TestFile, css, open_blank_tab, wait }
import ./helpers {
  add_mill_road, all_stored, choose_globe, click_on, engrave, has_fir, headline, held_row, is_red,
  is_snowy, ledger, open_bytes, open_dug_out, open_globe, open_saved, open_two_globes, pages,
  point_to, save_file, shake_and_hurry, shelf_rows, throw_away_row, warning,
}
import ./picture/camera { Camera, Spot }
import ./rules/cottage { Household }
import ./rules/globe { Globe, Keepsake }
import ./rules/grid
import ./rules/samples { ten_cottages }

with test_tabs

const alder_row = "Alder Lane, 1987 6 cottages, Morning 1"

test "a first visit has only Alder Lane, and a new globe is an empty street with a diary of its own" {
  tab = open_globe()
  expect shelf_rows(tab) == ["Alder Lane, 1987 6 cottages, no mornings yet In hand"]
  tab.click("Hurry")
  expect shelf_rows(tab) == ["{alder_row} In hand"]
    and tab.is_disabled("Throw away Alder Lane, 1987")

  tab.click("New globe")
  tab.click("Hurry")
  expect shelf_rows(tab) == [alder_row, "Unnamed street 0 cottages, Morning 1 In hand"]
  expect ledger(tab) == [5000, 0, 0, 5000] and tab.is_disabled("Undo")
  [only] = pages(tab) else panic("there has been one morning")
  expect only.starts_with("Morning 1") and tab.count(css(".entries li")) == 0
  expect only.ends_with("Nobody lives here yet, and the snow lay untouched.")
}

test "each globe returns as it was left, without its storm, and a reload keeps the one in hand" {
  set_time_limit(3m)
  tab = open_globe()
  tab.click("Hurry")
  alder_lane = (pages(tab), ledger(tab))
  add_mill_road(tab)
  for _ in 0..2 { shake_and_hurry(tab) }
  mill_road = (pages(tab), ledger(tab))
  expect tab.is_enabled("Undo")

  choose_globe(tab, 1)
  expect (pages(tab), ledger(tab)) == alder_lane and tab.is_disabled("Undo")
  choose_globe(tab, 2)
  expect headline(tab) == "2 of 2 cottages dug out."
  tab.reload()
  expect shelf_rows(tab) == [alder_row, "Mill Road 2 cottages, Morning 3 In hand"]

  tab.click("Shake the globe")
  wait(500ms)
  expect ledger(tab)[1] > 0
  choose_globe(tab, 1)
  wait(1m)
  expect (pages(tab), ledger(tab)) == alder_lane
  choose_globe(tab, 2)
  expect (pages(tab), ledger(tab)) == mill_road and ledger(tab)[1] == 0
}

test "choosing the globe that's in hand leaves its storm and its Undo" {
  tab = open_two_globes()
  tab.click("Shake the globe")
  choose_globe(tab, 2)
  expect headline(tab).starts_with("The wind is in the") and tab.is_enabled("Undo")
}

test "changing globes by keyboard drops Redo and a stroke that was being dragged" {
  tab = open_two_globes()
  tab.click("Undo")
  tab.click("Shelf")
  tab.click("Fence")
  point_to(tab, 8.0, 8.0)
  tab.pointer_down()
  point_to(tab, 9.0, 7.0)
  tab.press_in(css(".shelf li:first-child .choice"), "enter")
  tab.pointer_up()
  expect held_row(tab) == 1 and tab.is_disabled("Undo") and tab.is_disabled("Redo")
}

test "a globe can be shaken straight after the last was" {
  tab = open_globe()
  tab.click("Shelf")
  tab.click("Shake the globe")
  tab.click("New globe")
  tab.click("Shake the globe")
  expect headline(tab).starts_with("The wind is in the")
}

test "each tab keeps the globe that it holds, and a new tab begins with the one last taken" {
  set_time_limit(2m)
  first = open_two_globes()
  second = open_globe()
  expect held_row(second) == 2
  choose_globe(first, 1)
  second.reload()
  expect held_row(second) == 2 and held_row(open_globe()) == 1

  second.click("New globe")
  first.reload()
  expect held_row(first) == 1 and shelf_rows(first).size == 3
}

test "a copy has the street, the snow and the diary, and then goes its own way" {
  set_time_limit(2m)
  tab = open_two_globes()
  mill_road = (pages(tab), ledger(tab))
  tab.click("Shelf")
  tab.click("Copy")
  expect held_row(tab) == 3 and tab.is_disabled("Undo") and (pages(tab), ledger(tab)) == mill_road
  shake_and_hurry(tab)
  expect shelf_rows(tab)[1..]
    == ["Mill Road 2 cottages, Morning 1", "Mill Road 2 cottages, Morning 2 In hand"]
  choose_globe(tab, 2)
  expect (pages(tab), ledger(tab)) == mill_road
}

test "a copy that's made in a storm has the snow and diary from before it, even halfway through a dig" {
  set_time_limit(2m)
  tab = open_globe()
  wait(10s)
  before = (pages(tab), ledger(tab))
  expect before.0.size == 1 and tab.is_enabled("Hurry")
  tab.click("Shake the globe")
  wait(1s)
  tab.press_in(css(".stage"), "shift+up")
  expect pages(tab)[0].contains("Then the snow came again")
  tab.click("Shelf")
  tab.click("Copy")
  expect held_row(tab) == 2 and (pages(tab), ledger(tab)) == before
}

type Adding = new_globe | copying | opening

fn add_by(tab: BrowserTab, way: Adding, file: TestFile) {
  match way {
    :new_globe => tab.click("New globe")
    :copying => tab.click("Copy")
    :opening => open_bytes(tab, file.body)
  }
}

test "a full shelf and full storage each refuse another globe, and change nothing" {
  set_time_limit(3m)
  tab = open_dug_out()
  tab.click("Shelf")
  for _ in 0..11 { tab.click("Copy") }
  (twelve, file) = (all_stored(tab), save_file(tab))
  for way in Adding.all {
    add_by(tab, way, file)
    expect tab.is_visible("The shelf is full.")
      and held_row(tab) == 12
      and all_stored(tab) == twelve
    tab.click("Dismiss")
  }

  throw_away_row(tab, 12)
  tab.reload()
  expect shelf_rows(tab).size == 11 and held_row(tab) == 1
  eleven = all_stored(tab)
  tab.set_storage_full(true)
  for way in Adding.all {
    add_by(tab, way, file)
    expect tab.is_visible("There's no room to save another globe.")
    expect shelf_rows(tab).size == 11 and held_row(tab) == 1 and all_stored(tab) == eleven
    tab.click("Dismiss")
  }
}

test "a globe whose changes can't be saved is only put back after a yes" {
  set_time_limit(2m)
  tab = open_two_globes()
  tab.set_storage_full(true)
  if each(true, false) { engrave(tab, "Pond Street") } else { shake_and_hurry(tab) }
  unsaved = shelf_rows(tab)
  choose_globe(tab, 1)
  tab.click("Cancel")
  expect shelf_rows(tab) == unsaved and tab.is_visible(warning)

  tab.click("New globe")
  expect tab.is_visible("There's no room to save another globe.") and shelf_rows(tab) == unsaved

  choose_globe(tab, 1)
  tab.click("Put it back")
  expect shelf_rows(tab) == ["{alder_row} In hand", "Mill Road 2 cottages, Morning 1"]
  expect not tab.is_visible(warning)
}

test "once there's room, a globe is saved as it's put back, without its storm or a question" {
  set_time_limit(2m)
  tab = open_two_globes()
  tab.set_storage_full(true)
  engrave(tab, "Pond Street")
  shake_and_hurry(tab)
  unsaved = (pages(tab), ledger(tab))
  tab.set_storage_full(false)
  tab.click("Shake the globe")
  wait(1s)
  choose_globe(tab, 1)
  expect shelf_rows(tab) == ["{alder_row} In hand", "Pond Street 2 cottages, Morning 2"]
  choose_globe(tab, 2)
  expect (pages(tab), ledger(tab)) == unsaved
}

test "a copy rescues a street whose failed save was overtaken, and a no adds nothing" {
  set_time_limit(2m)
  (tab, other) = (open_dug_out(), open_globe())
  tab.set_storage_full(true)
  engrave(tab, "Mill Road")
  tab.set_storage_full(false)
  engrave(other, "Pond Street")
  wait(1s)
  tab.click("Shelf")
  before = all_stored(tab)
  tab.click("Copy")
  tab.click("Cancel")
  expect all_stored(tab) == before and shelf_rows(tab).size == 1

  tab.click("Copy")
  tab.click("Put it back")
  expect shelf_rows(tab)
    == ["Pond Street 6 cottages, Morning 1", "Mill Road 6 cottages, Morning 1 In hand"]
}

test "a globe that can't be read stays on the shelf, is left alone, and harms no other" {
  set_time_limit(2m)
  tab = open_two_globes()
  choose_globe(tab, 1)
  alder_lane = (pages(tab), ledger(tab))
  for key in tab.stored_keys(:local) {
    if key.starts_with("street/") { tab.store(:local, key, "\{", is_heard: false) }
  }

  spoiled = all_stored(tab).filter(((key, _)) => key.starts_with("street"))
  tab.reload()
  expect shelf_rows(tab) == ["{alder_row} In hand", "Unreadable street Morning 1"]
  unreadable = "Your saved street couldn't be read, so this is Alder Lane."
  expect not tab.is_visible(unreadable)

  choose_globe(tab, 2)
  shake_and_hurry(tab)
  expect tab.is_visible(unreadable) and shelf_rows(tab)[1] == "Unreadable street Morning 2 In hand"
  choose_globe(tab, 1)
  expect (pages(tab), ledger(tab)) == alder_lane and not tab.is_visible(unreadable)
  expect all_stored(tab).filter(((key, _)) => key.starts_with("street")) == spoiled

  choose_globe(tab, 2)
  engrave(tab, "A")
  expect shelf_rows(tab) == [alder_row, "A 6 cottages, Morning 1 In hand"]
  throw_away_row(tab, 2)
  expect not tab.stored_keys(:local).any(key => key.has('/'))
}

// The color of a place in a row's picture, which is 80 pixels for 672 of the whole one's units.
fn color_in_row(tab: BrowserTab, row: Int, x: F64, y: F64, z: F64) -> TestColor {
  point = Camera(camera.first_angle).project(Spot { x, y, z })
  picture = css(".shelf li:nth-child({row}) canvas")
  tab.color_at(picture, (point.x - 24.0) * 80.0 / 672.0, (point.y - 164.0) * 80.0 / 672.0)
}

test "each row has a picture of its own street, which follows what's built" {
  tab = open_globe()
  tab.click("Shelf")
  tab.click("New globe")
  expect is_red(color_in_row(tab, 1, -4.5, -2.78, 1.8))
  expect is_snowy(color_in_row(tab, 2, -4.5, -2.78, 1.8))
  tab.click("Cottage")
  click_on(tab, 1.0, -2.0)
  expect is_red(color_in_row(tab, 2, 1.5, -0.78, 1.8))
  expect not is_red(color_in_row(tab, 1, 1.5, -0.78, 1.8))
}

// The page saved these before it had a shelf.
const old_street: [u8] = embed "before_shelf/street.json"
const old_winter: [u8] = embed "before_shelf/winter.json"

test "what was saved before there was a shelf is its first globe" {
  tab = open_blank_tab()
  tab.store(:local, "street", old_street.utf8_lossy())
  tab.store(:local, "winter", old_winter.utf8_lossy())
  tab.visit("/")
  tab.set_frame_rate(4)
  expect has_fir(tab, 0.0, 0.0) and ledger(tab) == [4964, 0, 36, 5000]
  expect shelf_rows(tab) == ["Mill Road 6 cottages, Morning 3 In hand"]
  [first, second, third] = pages(tab) else panic("three mornings were saved")
  expect first.contains("8:24 Ada battled through to Nils and Greta at Holly End. 122 shovelfuls")
  expect second.contains("4,426 had been in the air") and third.contains("9:02 Miss Okafor dug")

  tab.click("Shelf")
  tab.click("New globe")
  expect tab.stored(:local, "street") == old_street.utf8_lossy()
  expect tab.stored(:local, "winter") == old_winter.utf8_lossy()
  throw_away_row(tab, 1)
  tab.reload()
  expect shelf_rows(tab) == ["Unnamed street 0 cottages, no mornings yet In hand"]
}

test "throwing away asks by name, and the first takes the place of the one in hand" {
  tab = open_two_globes()
  tab.click("Shelf")
  tab.click("Throw away Mill Road")
  expect tab.is_visible("Throw away “Mill Road”?")
  tab.click("Cancel")
  expect held_row(tab) == 2

  tab.set_storage_full(each(false, true))
  throw_away_row(tab, 2)
  expect shelf_rows(tab) == ["{alder_row} In hand"] and tab.is_disabled("Undo")
  tab.reload()
  expect shelf_rows(tab) == ["{alder_row} In hand"] and tab.count(css(".toast")) == 0
  expect not tab.stored_keys(:local).any(key => key.has('/'))
}

test "throwing away another globe leaves the one in hand as it is" {
  tab = open_two_globes()
  tab.click("Shake the globe")
  throw_away_row(tab, 1)
  expect shelf_rows(tab) == ["Mill Road 2 cottages, Morning 1 In hand"]
  expect headline(tab).starts_with("The wind is in the") and tab.is_enabled("Undo")
}

const residents = "Zoë, 小明, <b>Jo</b>"

test "a file opens in another browser as the same globe, and never replaces one" {
  set_time_limit(3m)
  mine = open_two_globes()
  for _ in 0..2 { shake_and_hurry(mine) }
  mine.type("Residents of cottage 1", residents)
  shake_and_hurry(mine)
  file = save_file(mine)
  expect file.name == "Mill Road.json"

  hers = open_globe(browser: "hers")
  hers.click("Hurry")
  open_bytes(hers, file.body)
  expect shelf_rows(hers) == [alder_row, "Mill Road 2 cottages, Morning 4 In hand"]
  expect pages(hers).size == 4 and (pages(hers), ledger(hers)) == (pages(mine), ledger(mine))
  hers.click("Who lives here")
  expect hers.value("Residents of cottage 1") == residents
  expect save_file(hers).body == file.body

  shake_and_hurry(hers)
  open_bytes(hers, file.body)
  expect shelf_rows(hers)
    == [alder_row, "Mill Road 2 cottages, Morning 5", "Mill Road 2 cottages, Morning 4 In hand"]
}

test "a file that isn't a snow globe changes nothing" {
  set_time_limit(3m)
  tab = open_two_globes()
  text = save_file(tab).text()
  (rows, before) = (shelf_rows(tab), all_stored(tab))
  (start, some(depths)) = text.cut_text(`"lying":[`) else panic("it has snow")
  var deeper = depths.split(',').map(depth => Text(depth))
  deeper[grid.at(0, 9)] = "{(deeper[grid.at(0, 9)].to_int() else panic("it's a number")) + 1}"
  photograph: List<u8> = [0xff, 0xd8, 0xff, 0xe0, 0x00, 0x10, 0x4a, 0x46, 0x49, 0x46]
  for bytes in [
    List<u8>(),
    photograph,
    text.bytes[..text.size / 2],
    concat([start, `"lying":[`, deeper.join(",")]),
    text.replace(`"props":[]`, "\"props\":[[{grid.at(-5, -2)},\"fir\"]]").bytes,
    text.replace(`"name":"Mill Road"`, "\"name\":\"{"a".repeat(33)}\"").bytes,
    concat([text, " ".repeat(5_000_001 - text.size)]),
  ] {
    open_bytes(tab, bytes)
    expect tab.is_visible("That file isn't a snow globe, so nothing was changed.")
    expect shelf_rows(tab) == rows and all_stored(tab) == before and tab.is_enabled("Undo")
    tab.click("Dismiss")
  }

  tab.reload()
  expect shelf_rows(tab) == rows
}

test "a file has what storage couldn't save, and what was built in a storm, but not the storm" {
  set_time_limit(2m)
  tab = open_dug_out()
  tab.set_storage_full(true)
  engrave(tab, "Pond Street")
  shake_and_hurry(tab)
  before = (pages(tab), ledger(tab))
  tab.click("Shake the globe")
  wait(500ms)
  tab.click("Fir")
  click_on(tab, 9.0, 8.0)
  file = save_file(tab)
  expect ledger(tab)[1] > 0

  third = open_globe(browser: "third")
  open_bytes(third, file.body)
  expect shelf_rows(third)[1] == "Pond Street 6 cottages, Morning 2 In hand"
  expect (pages(third), ledger(third)) == before and has_fir(third, 9.0, 8.0)
}

test "a globe that's saved before its first snow has settled opens, and has its first morning" {
  tab = open_globe()
  tab.click("Shelf")
  tab.click("New globe")
  wait(1s)
  file = save_file(tab)
  open_bytes(tab, file.body)
  expect file.name == "Unnamed street.json" and ledger(tab) == [0, 5000, 0, 5000]
  tab.click("Hurry")
  expect shelf_rows(tab)[2] == "Unnamed street 0 cottages, Morning 1 In hand"
}

test "a saved street that no file could hold still shows, and the page says why it makes none" {
  var street = Village()
  street.name = "a".repeat(33)
  tab = open_saved(street, Keepsake())
  expect shelf_rows(tab) == ["{street.name} 0 cottages, no mornings yet In hand"]
  tab.click("Save to a file")
  expect tab.downloads().is_empty() and tab.has_text(css(".toast"), "so none was saved")
}

// It has ten cottages, the longest names, thirty mornings, and a fir wherever one can stand at the
// back.
fn largest_globe() -> Parcel {
  var street = ten_cottages()
  street.name = "W".repeat(32)
  household = Household { name: "明".repeat(28), residents: "小".repeat(80), paint: :red }
  for id in 0..10 { street.set_household(id, household) }
  for cell in grid.floor {
    if grid.x_of(cell).abs() > 7 or grid.y_of(cell) < -8 {
      street.add_prop(cell, :fir) catch _ { panic("it fits") }
    }
  }

  var world = Globe(street, :west, 0)
  for seed in 0..31 {
    world.shake(:west, 1.0, seed)
    world.hurry()
  }

  Parcel.of(street, world.keepsake())
}

test "twelve of the largest globes fit in storage, and on a desktop's shelf and a phone's" {
  set_time_limit(5m)
  tab = open_globe()
  open_bytes(tab, (largest_globe().to_file() else panic("it has a file")).bytes)
  throw_away_row(tab, 1)
  for _ in 0..11 { tab.click("Copy") }
  expect held_row(tab) == 12 and shelf_rows(tab)[0] == "{"W".repeat(32)} 10 cottages, Morning 31"
  for (width, height) in [(1000, 640), (320, 640)] {
    tab.resize(width, height)
    for target in ["html", "[role=tablist]", ".paper header", ".paper header button", ".shelf"] {
      expect not tab.overflows_horizontally(css(target))
    }
  }

  tab.tap(css(".shelf li:nth-child(7) .choice"))
  expect held_row(tab) == 7
}

test "the shelf works by keyboard alone, and keeps the focus when a row goes" {
  tab = open_dug_out()
  tab.press_in("Diary", "end")
  for key in ["tab", "tab", "enter"] { tab.press(key) }
  expect tab.is_focused("New globe") and tab.count(css(".shelf li")) == 2
  for _ in 0..4 { tab.press("tab") }
  tab.press("space")
  expect tab.attribute(css(".shelf li:first-child .choice"), "aria-current") == "true"
  for key in ["tab", "tab", "tab", "enter"] { tab.press(key) }
  tab.press_in("Throw it away", "enter")
  expect tab.is_focused(css(".shelf")) and shelf_rows(tab) == ["{alder_row} In hand"]
}
