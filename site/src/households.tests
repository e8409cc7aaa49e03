import test_tabs { BrowserTab, css, wait }
import ./helpers {
  click_on, entries, headline, is_red, ledger, open_dug_out, open_globe, open_new_globe,
  rose_cottage_wall, saved_street_of, shake_and_hurry,
}
import ./rules/grid { at }
import ./rules/samples { one_cottage }

with test_tabs

test "a clicked cottage can be renamed, and its household outlasts a storm" {
  tab = open_dug_out()
  click_on(tab, -5.0, -4.0, z: 2.0)
  expect tab.is_focused("Name of cottage 1")

  // These have letters that are shortcuts elsewhere.
  tab.type("Name of cottage 1", "our house")
  tab.type("Residents of cottage 1", "Mum,  Dad, Josie,")
  expect headline(tab) == "6 of 6 cottages dug out."
  shake_and_hurry(tab, watching: 1s)
  tab.click("Diary")
  expect entries(tab).any(
    entry => entry.ends_with("Mum, Dad and Josie at our house.")
      or entry == "Mum was first out, and cleared the step at our house."
  )

  tab.click("Earlier morning")
  expect entries(tab).any(entry => entry.ends_with("at Rose Cottage."))
}

test "each field's typing is one step to undo" {
  tab = open_globe()
  tab.click("Who lives here")
  tab.type("Engraved on the base", "Mill Road")
  tab.type("Name of cottage 2", "The Shop")
  tab.click("Undo")
  expect tab.value("Name of cottage 2") == "The Bakery"
    and tab.value("Engraved on the base") == "Mill Road"
  tab.click("Undo")
  expect tab.value("Engraved on the base") == "Alder Lane, 1987" and tab.is_disabled("Undo")
}

test "a cottage can be repainted, and once it's turned its new door is dug out" {
  tab = open_dug_out()
  tab.click("Who lives here")
  tab.type("Paint of cottage 1", "blue")
  wait(500ms)
  expect rose_cottage_wall(tab).b > rose_cottage_wall(tab).r + 40

  tab.click("Turn cottage 6")
  expect headline(tab) == "5 of 6 cottages dug out."
  tab.click("Hurry")
  expect headline(tab) == "6 of 6 cottages dug out."
}

test "a cottage with no other side free isn't turned, and that's no step to undo" {
  set_time_limit(2m)
  tab = open_new_globe()
  tab.click("Cottage")
  click_on(tab, 0.0, 0.0)
  tab.click("Hurry")
  tab.click("Fir")
  for (x, y) in [(-2.0, 0.0), (0.0, -2.0), (2.0, 0.0)] { click_on(tab, x, y) }
  var street = one_cottage()
  for cell in [at(-2, 0), at(0, -2), at(2, 0)] { street.add_prop(cell, :fir) }

  tab.click("Who lives here")
  tab.click("Turn cottage 1")
  expect tab.is_visible("No other side has room for a doorstep.") and saved_street_of(tab) == street
  tab.click("Undo")
  street.remove(at(2, 0))
  expect saved_street_of(tab) == street
}

test "an emptied globe keeps its snow, can be shaken, and can be filled again by Undo" {
  tab = open_dug_out()
  tab.click("Who lives here")
  tab.click("Empty the globe")
  tab.click("Empty it")
  expect tab.is_visible("Nobody lives here yet. Choose Cottage, and click the snow.")
  shake_and_hurry(tab, watching: 1s)
  tab.click("Diary")
  expect tab.is_visible("Nobody lives here yet, and the snow lay untouched.")
  expect ledger(tab) == [5000, 0, 0, 5000] and not is_red(rose_cottage_wall(tab))

  tab.click("Undo")
  tab.click("Hurry")
  expect headline(tab) == "6 of 6 cottages dug out."
}

test "names that were typed earlier, and then typed over, come back with Undo" {
  tab = open_globe()
  tab.click("Who lives here")
  tab.type("Residents of cottage 1", "Mum, Dad")
  tab.click("Hurry")
  tab.type("Residents of cottage 1", "x")
  tab.click("Undo")
  expect tab.value("Residents of cottage 1") == "Mum, Dad"
}

type Errand = other_field | diary | globe | button

fn run_errand(tab: BrowserTab, errand: Errand) {
  match errand {
    :other_field => tab.focus("Name of cottage 2")
    :diary => for page in ["Diary", "Who lives here"] { tab.click(page) }
    :globe => tab.focus(css(".stage"))
    :button => tab.click("Turn left")
  }
}

test "whatever a field held when it was left, Undo and Redo both stop there" {
  set_time_limit(2m)
  field = each(
    "Engraved on the base",
    "Name of cottage 1",
    "Residents of cottage 1",
    "Paint of cottage 1",
  )
  tab = open_globe()
  tab.click("Who lives here")
  var held: List<Text> = [tab.value(field)]
  for i, errand in Errand.all {
    tab.type(field, ["blue", "green", "cream", "timber"][i])
    held.push(tab.value(field))
    run_errand(tab, errand)
  }

  tab.type(field, "ochre")
  for text in reverse held {
    tab.click("Undo")
    expect tab.value(field) == text
  }

  expect tab.is_disabled("Undo")
  for text in held[1..] + ["ochre"] {
    tab.click("Redo")
    expect tab.value(field) == text
  }
}

test "one stray click, and then a reload, doesn't lose the street" {
  button = each("Empty the globe", "Reset to Alder Lane")
  tab = open_globe()
  tab.click("Who lives here")
  tab.type("Engraved on the base", "Mill Road")
  tab.click(button)
  tab.reload()
  tab.click("Who lives here")
  expect tab.value("Engraved on the base") == "Mill Road"
}

test "the street is reset after a yes, and kept after a no" {
  (answer, engraving) = each(("Reset it", "Alder Lane, 1987"), ("Cancel", "Mill Road"))
  tab = open_globe()
  tab.click("Who lives here")
  tab.type("Engraved on the base", "Mill Road")
  tab.click("Reset to Alder Lane")
  tab.click(answer)
  expect tab.value("Engraved on the base") == engraving
}

test "the page's keys still work after a click on the households' page" {
  tab = open_dug_out()
  tab.click("Who lives here")
  tab.click(each("Turn cottage 6", css(".leaf > p")))
  tab.press("s")
  expect headline(tab).starts_with("The wind is in the")
}

test "Undo keeps 200 steps" {
  set_time_limit(5m)
  tab = open_globe()
  helpers.engrave(tab, "A")
  tab.focus("Turn cottage 6")
  for _ in 0..200 { tab.press("enter") }
  for _ in 0..199 { tab.press("ctrl+z") }
  tab.click("Undo")
  expect tab.is_disabled("Undo") and tab.value("Engraved on the base") == "A"
}
