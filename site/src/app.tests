import test_tabs { css, wait }
import ./helpers {
  click_on, color_of, has_fir, open_dug_out, is_red, is_snowy, open_globe, rose_cottage_wall,
}

with test_tabs

test "the page opens on Alder Lane, as its first snow settles" {
  tab = open_globe()
  wait(8s)
  expect is_snowy(color_of(tab, 9.0, 8.0, 0.3))
  expect is_red(rose_cottage_wall(tab))
}

test "on a phone the page fits, and a fir still lands where it's pointed" {
  tab = open_dug_out()
  tab.resize(360, 740, pixel_ratio: 2.0)
  expect not tab.overflows_horizontally(css("html"))
    and not tab.overflows_horizontally(css(".toolbox"))
  tab.click("Fir")
  click_on(tab, 9.0, 8.0)
  expect has_fir(tab, 9.0, 8.0)
}
