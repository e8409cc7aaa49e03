import json
import test_tabs { wait }
import ./helpers {
  click_on, drag_through, entries, has_fir, headline, ledger, open_dug_out, open_globe,
  saved_winter_of,
}
import ./rules/snow { Snow }

with test_tabs

test "the street, the snow and the diary are all there after a reload" {
  tab = open_dug_out()
  tab.click("Fir")
  click_on(tab, 9.0, 8.0)
  before = (entries(tab), ledger(tab))
  tab.reload()
  expect has_fir(tab, 9.0, 8.0) and headline(tab) == "6 of 6 cottages dug out."
  expect (entries(tab), ledger(tab)) == before
}

test "a morning that's reloaded halfway carries on, and reaches nobody twice" {
  set_time_limit(2m)
  tab = open_globe()
  wait(12s)
  begun = entries(tab)
  tab.reload()
  tab.click("Hurry")
  expect begun.size >= 2 and entries(tab)[..begun.size] == begun
  expect entries(tab).count(entry => not entry.contains("snowman")) == 6
}

test "saved snow that doesn't add up is thrown out, and the street is kept" {
  tab = open_dug_out()
  tab.click("Remove")
  click_on(tab, -5.0, -4.0, z: 2.0)
  tab.click("Hurry")
  saved = tab.stored(:local, "winter") else panic("the morning was saved")
  tab.store(:local, "winter", saved.replace(`"airborne":0`, `"airborne":7`), is_heard: false)
  tab.reload()
  expect ledger(tab) == [0, 5000, 0, 5000]
  tab.click("Hurry")
  expect headline(tab) == "5 of 5 cottages dug out."
}

// Each try begins from the same snow and the same diary, so only the seed can tell them apart.
test "the very same drag of the very same globe brings different snow and different digging" {
  tab = open_globe()
  tab.click("Hurry")
  evening = json.encode(saved_winter_of(tab))
  var seen = List<(Snow, List<Text>)>()
  for _ in 0..3 {
    tab.store(:local, "winter", evening)
    drag_through(tab, [300.0, 340.0])
    tab.click("Hurry")
    expect tab.is_visible("Morning 2")
    (fallen, told) = (saved_winter_of(tab).snow, entries(tab))
    expect seen.all(earlier => earlier.0 != fallen and earlier.1 != told)
    seen.push((fallen, told))
  }
}

test "two people's first mornings are different" {
  (mine, yours) = (open_globe(), open_globe(browser: "yours"))
  for tab in [mine, yours] { tab.click("Hurry") }
  expect saved_winter_of(mine).snow != saved_winter_of(yours).snow
  expect entries(mine) != entries(yours)
}
