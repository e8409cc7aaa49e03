// What a later release may have saved.
import test_tabs { BrowserTab, open_blank_tab, wait }
import ./helpers {
  click_on, engrave, engraving, has_fir, ledger, open_dug_out, open_globe, open_two_globes, pages,
  shake_and_hurry, throw_away_row, warning,
}

with test_tabs

// Gives the first record that has this field one more.
fn with_part(text: Str, field: Str, part: Str) -> Text {
  (before, some(after)) = text.cut_text("\"{field}\":") else panic("it has that field")
  "{before}\"{part}\":[[3,4]],\"{field}\":{after}"
}

fn pond_street(part: Str) -> Text {
  var street = alder_lane.village()
  street.name = "Pond Street"
  with_part(json.encode(street), "props", part)
}

fn open_pond_street() -> BrowserTab {
  tab = open_blank_tab()
  tab.store(:local, "street", pond_street("ponds"))
  tab.visit("/")
  tab.set_frame_rate(4)
  tab
}

test "a street with a part that the page doesn't know is set aside before it's saved over" {
  set_time_limit(2m)
  tab = open_pond_street()
  expect engraving(tab) == "Pond Street" and tab.stored(:local, "street.unread") is none
  tab.click("Fir")
  for x in [8.0, 9.0] { click_on(tab, x, 8.0) }
  tab.click("Hurry")
  tab.reload()
  expect has_fir(tab, 9.0, 8.0) and engraving(tab) == "Pond Street"
  expect tab.stored(:local, "street.unread") == pond_street("ponds")
  expect tab.stored(:local, "winter.unread") is none
}

test "a part is noticed however deep it is, in any globe, and whether or not the tab heard of it" {
  set_time_limit(5m)
  tab = open_two_globes()
  id = shelving.globes_in(tab.stored_keys(:local))[1]
  is_heard = each(true, false)
  for (part, aside, field) in [
    (Part.street, Part.street_aside, "paint"),
    (Part.winter, Part.winter_aside, "diary"),
    (Part.winter, Part.winter_aside, "airborne"),
    (Part.winter, Part.winter_aside, "weather"),
    (Part.winter, Part.winter_aside, "time"),
  ] {
    saved = tab.stored(:local, key_of(id, part)) else panic("it has been saved")
    later = with_part(saved, field, "icicles")
    tab.store(:local, key_of(id, part), later, is_heard: is_heard)
    if part == :street {
      engrave(tab, "A")
    } else {
      tab.click("Snowman")
      click_on(tab, 9.0, 8.0)
    }

    expect tab.stored(:local, key_of(id, part))?.contains("icicles") == false
    expect tab.stored(:local, key_of(id, aside))?.ends_with(later) == true
  }

  throw_away_row(tab, 2)
  expect not tab.stored_keys(:local).any(key => key.has('/') or key.contains("unread"))
}

test "snow and a diary with such a part still open, and are left alone until they change" {
  set_time_limit(2m)
  tab = open_dug_out()
  before = (pages(tab), ledger(tab))
  later = with_part(tab.stored(:local, "winter") else panic("it was saved"), "weather", "moon")
  tab.store(:local, "winter", later, is_heard: false)
  tab.reload()
  wait(1s)
  expect (pages(tab), ledger(tab)) == before and tab.stored(:local, "winter") == later
  shake_and_hurry(tab)
  expect tab.stored(:local, "winter.unread") == later
}

test "nothing that was set aside makes room for the next, whether or not it could be read" {
  set_time_limit(2m)
  tab = open_globe()
  texts = [pond_street("ponds"), pond_street("ponds").replace("fir", "oak"), pond_street("bridges")]
  for text in texts {
    tab.store(:local, "street", text)
    engrave(tab, "A")
  }

  expect tab.stored(:local, "street.unread") == texts.join("\n")
}

test "with no room to set it aside, it isn't saved over" {
  set_time_limit(2m)
  tab = open_pond_street()

  tab.set_storage_full(true)
  engrave(tab, "A")
  expect tab.is_visible(warning) and tab.stored(:local, "street") == pond_street("ponds")
  tab.set_storage_full(false)
  tab.click("Hurry")
  tab.reload()
  expect engraving(tab) == "A" and tab.stored(:local, "street.unread") == pond_street("ponds")
}

expect added_to(none, "a") == "a"
  and added_to("a", "b") == "a\nb"
  and added_to("a\nb", "b") == "a\nb"
