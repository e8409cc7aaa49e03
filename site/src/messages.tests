import test_tabs { css, wait }
import ./helpers { click_on, open_dug_out }

with test_tabs

const no_room = "There's no room there. Doorsteps are kept clear, too."
const too_close = "That's too close to the glass."

test "three refused clicks show one message, which lasts from the latest" {
  set_time_limit(2m)
  tab = open_dug_out()
  tab.click("Fir")
  for _ in 0..3 {
    click_on(tab, -5.0, -2.0)
    wait(3s)
    expect tab.texts(css(".toast > span")) == [no_room]
  }

  wait(3s)
  expect tab.count(css(".toast")) == 0
  click_on(tab, -5.0, -2.0)
  expect tab.texts(css(".toast > span")) == [no_room]
}

test "different messages both show, and a repeat leaves the other and the focus alone" {
  tab = open_dug_out()
  tab.click("Cottage")
  for y in [12.0, 2.0, 2.0, 12.0] { click_on(tab, 0.0, y) }
  expect tab.texts(css(".toast > span")) == [too_close, no_room] and tab.is_focused(css(".stage"))
}
