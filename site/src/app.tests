import test_tabs { wait }
import ./helpers { color_of, is_red, is_snowy, open_globe, rose_cottage_wall }

with test_tabs

test "the page opens on Alder Lane, as its first snow settles" {
  tab = open_globe()
  wait(8s)
  expect is_snowy(color_of(tab, 9.0, 8.0, 0.3))
  expect is_red(rose_cottage_wall(tab))
}
