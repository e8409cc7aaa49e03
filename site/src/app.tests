import test_tabs { becomes_true, css, wait }
import ./helpers {
  click_on, color_of, engrave, entries, has_fir, is_red, is_snowy, open_dug_out, open_globe,
  rose_cottage_wall,
}

with test_tabs

test "the page opens on Alder Lane, as its first snow settles" {
  tab = open_globe()
  wait(8s)
  expect is_snowy(color_of(tab, 9.0, 8.0, 0.3))
  expect is_red(rose_cottage_wall(tab))
}

test "the README's steps give a street of one's own, and its first page" {
  set_time_limit(2m)
  tab = open_globe()
  for label in ["Shelf", "New globe", "Hurry", "Cottage"] { tab.click(label) }
  for x in [-3.0, 3.0] {
    click_on(tab, x, 0.0)
    wait(1s)
  }

  engrave(tab, "Mill Road")
  tab.click("Diary")
  expect becomes_true(30s, () => tab.count(css(".ending")) == 1)
  expect tab.is_visible("Morning 1")
    and tab.has_text(css(".weather"), "A blizzard from the northwest.")
  expect entries(tab).first() == "Ada was first out, and cleared the step at Rose Cottage."
  expect entries(tab).last()?.ends_with(" Mr. Novak and Milena at The Bakery.") == true
  expect tab.is_visible("Every door was joined to every other, and the kettles went on.")
}

test "on a phone the page fits, and a fir still lands where it's pointed" {
  tab = open_dug_out()
  tab.resize(360, 740, pixel_ratio: 2.0)
  expect not tab.overflows_horizontally(css("html"))
    and not tab.overflows_horizontally(css(".toolbox"))
  tab.click("Fir")
  click_on(tab, 9.0, 8.0)
  expect has_fir(tab, 9.0, 8.0)
}
