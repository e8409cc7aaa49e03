import json
import test_tabs { BrowserTab, TestColor, TestFile, css, open_blank_tab, open_tab, wait }
import ./picture/camera { Camera, Point, Spot }
import ./rules/diary { Diary, Morning }
import ./rules/globe { Keepsake }
import ./rules/samples { Heaps, snow_of }
import ./rules/shelving { Part }
import ./rules/village { Village }

// A few frames a second are enough, since the globe goes by the clock.
pub fn open_globe(browser: Str = "tab") -> BrowserTab {
  tab = open_tab("/", browser: browser)
  tab.set_frame_rate(4)
  tab
}

pub fn open_saved(street: Village, kept: Keepsake) -> BrowserTab {
  tab = open_blank_tab()
  tab.store(:local, "street", json.encode(street))
  tab.store(:local, "winter", json.encode(kept))
  tab.visit("/")
  wait(100ms)
  tab
}

// It's morning, and only Rose Cottage's step is cleared. Whatever isn't in the heaps is on its
// roof.
pub fn open_at_dawn(street: Village, heaps: Heaps) -> BrowserTab {
  plot = street.cottages[0].plot
  open_saved(street, Keepsake {
    snow: snow_of(heaps + [(plot.middle, 5000)]),
    wind: none,
    diary: Diary { mornings: [Morning { number: 1, weather: "Calm." }] },
    cleared: [plot.doorstep],
  })
}

pub fn headline(tab: BrowserTab) -> Text { tab.texts(css(".headline"))[0] }

// The snow that's lying, in the air, in snowmen and in all.
pub fn ledger(tab: BrowserTab) -> List<Int> {
  tab.texts(css(".ledger dd")).filter_map(text => text.replace(",", "").to_int())
}

pub fn entries(tab: BrowserTab) -> List<Text> { tab.texts(css(".entries span")) }

pub fn canvas() -> Text { css(".stage canvas") }

// Where a place in the village is on the canvas, before the village has been turned.
pub fn on_canvas(tab: BrowserTab, spot: Spot) -> Point {
  scale = tab.bounding_box(css(".stage")).width / camera.width
  point = Camera(camera.first_angle).project(spot)
  Point { x: point.x * scale, y: point.y * scale }
}

pub fn point_to(tab: BrowserTab, x: F64, y: F64, z: F64 = 0.3) {
  point = on_canvas(tab, Spot { x, y, z })
  tab.point_at(css(".stage"), point.x, point.y)
}

pub fn click_on(tab: BrowserTab, x: F64, y: F64, z: F64 = 0.3) {
  point_to(tab, x, y, z: z)
  tab.pointer_down()
  tab.pointer_up()
}

pub fn tap_on(tab: BrowserTab, x: F64, y: F64, z: F64 = 0.3) {
  point = on_canvas(tab, Spot { x, y, z })
  tab.finger_down(css(".stage"), point.x, point.y)
  tab.finger_up()
}

pub fn drag_between(tab: BrowserTab, from: (F64, F64), to: (F64, F64)) {
  point_to(tab, from.0, from.1)
  tab.pointer_down()
  point_to(tab, to.0, to.1)
  tab.pointer_up()
}

// Drags from side to side across the sky.
pub fn drag_through(tab: BrowserTab, xs: [F64]) {
  tab.point_at(css(".stage"), xs[0], 120.0)
  tab.pointer_down()
  for x in xs[1..] { tab.point_at(css(".stage"), x, 120.0 + (x - xs[0]) / 4.0) }
  tab.pointer_up()
}

// The first morning is over, and the sun is up.
pub fn open_dug_out() -> BrowserTab {
  tab = open_globe()
  tab.click("Hurry")
  wait(2500ms)
  tab
}

// It's a first visit, and the first morning is over.
pub fn open_touch_screen(width: Int, height: Int, browser: Str = "tab") -> BrowserTab {
  tab = open_blank_tab(browser: browser)
  tab.add_touch_screen()
  tab.resize(width, height)
  tab.visit("/")
  tab.set_frame_rate(4)
  tab.tap("Hurry")
  wait(500ms)
  tab
}

pub fn open_new_globe() -> BrowserTab {
  tab = open_globe()
  tab.click("Shelf")
  tab.click("New globe")
  tab.click("Hurry")
  tab.click("Diary")
  tab
}

pub fn open_emptied() -> BrowserTab {
  tab = open_globe()
  tab.click("Hurry")
  tab.click("Who lives here")
  tab.click("Empty the globe")
  tab.click("Empty it")
  tab.click("Diary")
  tab
}

// The key of this part of the globe that's last on the shelf.
pub fn newest_key(tab: BrowserTab, part: Part) -> Text {
  shelf = shelving.globes_in(tab.stored_keys(:local))
  shelving.key_of(shelf[shelf.size - 1], part)
}

pub fn saved_street_of(tab: BrowserTab) -> Village {
  saved = tab.stored(:local, newest_key(tab, :street)) else panic("a street has been saved")
  json.try_decode<Village>(saved) else panic("the page saves what it can read")
}

pub fn saved_winter_of(tab: BrowserTab) -> Keepsake {
  saved = tab.stored(:local, newest_key(tab, :winter)) else panic("a morning has been saved")
  json.try_decode<Keepsake>(saved) else panic("the page saves what it can read")
}

pub fn color_of(tab: BrowserTab, x: F64, y: F64, z: F64) -> TestColor {
  point = on_canvas(tab, Spot { x, y, z })
  tab.color_at(canvas(), point.x, point.y)
}

pub fn is_snowy(color: TestColor) -> Bool { color.r > 170 and color.b > 215 }

pub fn is_red(color: TestColor) -> Bool { color.r > 100 and color.r > 2 * color.g }

// The color of Rose Cottage's front wall, above its door.
pub fn rose_cottage_wall(tab: BrowserTab) -> TestColor { color_of(tab, -4.5, -2.78, 1.8) }

// This looks at the needles under a fir's lowest cap of snow.
pub fn has_fir(tab: BrowserTab, x: F64, y: F64) -> Bool {
  wait(500ms)
  color = color_of(tab, x, y, 0.73)
  color.r < 60 and color.g > color.r + 20
}

pub const warning = "Your changes couldn't be saved on this device."

pub fn engrave(tab: BrowserTab, name: Str) {
  tab.click("Who lives here")
  tab.type("Engraved on the base", name)
}

pub fn engraving(tab: BrowserTab) -> Text {
  tab.click("Who lives here")
  tab.value("Engraved on the base")
}

pub fn shake_and_hurry(tab: BrowserTab, watching: Duration = 0s) {
  tab.click("Shake the globe")
  if watching > 0s { wait(watching) }
  tab.click("Hurry")
}

// Every page of the diary, oldest first. It's left open at the newest.
pub fn pages(tab: BrowserTab) -> List<Text> {
  tab.click("Diary")
  if tab.count(css(".paper h2")) == 0 { return [] }
  while tab.is_enabled("Earlier morning") { tab.click("Earlier morning") }
  var all = List<Text>()
  loop {
    all.push(tab.texts(css(".paper h2, .leaf")).join(" "))
    if tab.is_disabled("Later morning") { return all }
    tab.click("Later morning")
  }
}

pub fn shelf_rows(tab: BrowserTab) -> List<Text> {
  tab.click("Shelf")
  tab.texts(css(".shelf li"))
}

// Rows count from 1.
pub fn held_row(tab: BrowserTab) -> Int {
  1 + (shelf_rows(tab).find_where(row => row.ends_with("In hand")) else panic("one is in hand"))
}

pub fn choose_globe(tab: BrowserTab, row: Int) {
  tab.click("Shelf")
  tab.click(css(".shelf li:nth-child({row}) .choice"))
}

pub fn add_mill_road(tab: BrowserTab) {
  tab.click("Shelf")
  tab.click("New globe")
  tab.click("Hurry")
  engrave(tab, "Mill Road")
  tab.click("Cottage")
  click_on(tab, -5.0, -4.0)
  click_on(tab, 3.0, -6.0)
  tab.click("Hurry")
}

// Alder Lane and Mill Road, which is in hand, are both at the end of their first morning.
pub fn open_two_globes() -> BrowserTab {
  tab = open_globe()
  tab.click("Hurry")
  add_mill_road(tab)
  tab
}

pub fn throw_away_row(tab: BrowserTab, row: Int, answer: Str = "Throw it away") {
  tab.click("Shelf")
  tab.click(css(".shelf li:nth-child({row}) .icon"))
  tab.click(answer)
}

pub fn save_file(tab: BrowserTab) -> TestFile {
  tab.click("Shelf")
  tab.click("Save to a file")
  tab.downloads().last() else panic("a file was saved")
}

pub fn open_bytes(tab: BrowserTab, bytes: [u8]) {
  tab.add_file("gift.json", "application/json", bytes)
  tab.click("Shelf")
  tab.type(css("input[type=file]"), "gift.json")
}

// All that the browser keeps of its globes.
pub fn all_stored(tab: BrowserTab) -> List<(Text, Text?)> {
  tab.stored_keys(:local).filter(key => key != "in-hand").map(key => (key, tab.stored(:local, key)))
}
