// Several tabs at one shelf.
import random
import test_tabs { BrowserTab, wait }
import ./helpers {
  all_stored, open_dug_out, choose_globe, click_on, engrave, engraving, has_fir, held_row,
  open_globe, open_two_globes, point_to, shake_and_hurry, shelf_rows, throw_away_row,
}

with test_tabs

const thrown_away = "That globe was thrown away in another tab."

// The first holds Alder Lane, and the second Mill Road.
fn open_two_tabs() -> (BrowserTab, BrowserTab) {
  second = open_two_globes()
  first = open_globe()
  choose_globe(first, 1)
  (first, second)
}

test "two tabs each work on their own globe, until one throws the other's away" {
  set_time_limit(3m)
  (a, b) = open_two_tabs()
  a.click("Fir")
  click_on(a, 9.0, 8.0)
  shake_and_hurry(b)
  expect shelf_rows(a)
    == ["Alder Lane, 1987 6 cottages, Morning 1 In hand", "Mill Road 2 cottages, Morning 2"]
  expect a.is_enabled("Undo") and has_fir(a, 9.0, 8.0) and not has_fir(b, 9.0, 8.0)
  for tab in [a, b] { tab.reload() }
  expect held_row(a) == 1 and held_row(b) == 2

  throw_away_row(a, 2)
  expect b.is_visible(thrown_away) and not a.is_visible(thrown_away)
  expect engraving(b) == "Alder Lane, 1987"
  shake_and_hurry(b)
  for tab in [a, b] {
    tab.reload()
    expect shelf_rows(tab) == ["Alder Lane, 1987 6 cottages, Morning 2 In hand"]
  }
}

type Busy = asking_to_empty | dragging_a_fence | typing | in_a_storm

test "whatever a tab was doing to a globe that's thrown away, it doesn't do it to the next" {
  set_time_limit(5m)
  busy = each(Busy.all)
  (a, b) = open_two_tabs()
  before = (a.stored(:local, "street"), a.stored(:local, "winter"))
  b.click("Who lives here")
  match busy {
    :asking_to_empty => b.click("Empty the globe")
    :dragging_a_fence => {
      b.click("Fence")
      point_to(b, 8.0, 8.0)
      b.pointer_down()
      point_to(b, 9.0, 7.0)
    }
    :typing => b.focus("Engraved on the base")
    :in_a_storm => b.click("Shake the globe")
  }

  throw_away_row(a, 2)
  match busy {
    :asking_to_empty => expect not b.is_visible("Empty it")
    :dragging_a_fence => b.pointer_up()
    :typing => for key in ["x", "s", "h"] { b.press(key) }
    :in_a_storm => wait(15s)
  }

  expect (a.stored(:local, "street"), a.stored(:local, "winter")) == before
}

type Waking = typing | undoing | hurrying | reloading | making_a_snowman

test "a tab that slept through its globe being thrown away brings nothing back, and harms no other" {
  set_time_limit(5m)
  (waking, row) = (each(Waking.all), each(1, 2))
  tab = open_two_globes()
  choose_globe(tab, row)
  engrave(tab, "A")
  tab.click(if waking == :making_a_snowman { "Snowman" } else { "Shake the globe" })
  for key in tab.stored_keys(:local) {
    if key != "in-hand" and key.has('/') == (row == 2) {
      tab.store(:local, key, none, is_heard: false)
    }
  }

  before = all_stored(tab)
  match waking {
    :typing => tab.type("Engraved on the base", "B")
    :undoing => tab.click("Undo")
    :hurrying => tab.click("Hurry")
    :reloading => tab.reload()
    :making_a_snowman => click_on(tab, 9.0, 8.0)
  }

  expect tab.is_visible(thrown_away) and shelf_rows(tab).size == 1
  expect all_stored(tab) == before and tab.is_disabled("Undo")
}

test "when two tabs are each asked about the other's globe, the last one stays" {
  set_time_limit(2m)
  (a, b) = open_two_tabs()
  b.click("Shelf")
  b.click("Throw away Alder Lane, 1987")
  throw_away_row(a, 2)
  b.click("Throw it away")
  expect b.is_visible("The only globe can't be thrown away.")
  expect shelf_rows(b) == ["Alder Lane, 1987 6 cottages, Morning 1 In hand"]
}

test "a globe that was thrown away unheard can't be chosen" {
  tab = open_two_globes()
  tab.store(:local, "shelf", none, is_heard: false)
  choose_globe(tab, 1)
  expect tab.is_visible(thrown_away)
  expect shelf_rows(tab) == ["Mill Road 2 cottages, Morning 1 In hand"]
}

// All that a row says. `serial` tells apart globes whose rows read the same.
data Modeled { serial: Int, name: Text, cottages: Int, morning: Int }

type Move = new_globe | copying | choosing | throwing_away | engraving | shaking | reloading

fn rows_of(shelf: [Modeled], held: Int) -> List<Text> {
  shelf.map(it => {
    mark = if it.serial == held { " In hand" } else { "" }
    "{it.name} {it.cottages} cottages, Morning {it.morning}{mark}"
  })
}

test "whatever two tabs do in turn, they agree with a plain list, and change one globe at a time" {
  set_time_limit(10m)
  var rng = random.new(each(1, 2))
  tabs = [open_dug_out(), open_globe()]
  var shelf: List<Modeled> = [
    Modeled { serial: 0, name: "Alder Lane, 1987", cottages: 6, morning: 1 },
  ]
  var held = [0, 0]
  for serial in 1..=35 {
    (who, row, move) = (rng.below(2), rng.below(shelf.size), Move.all[rng.below(Move.all.size)])
    (tab, before) = (tabs[who], all_stored(tabs[0]))
    mine = shelf.find_where(it => it.serial == held[who]) else panic("each tab holds one")
    ids = shelving.globes_in(tab.stored_keys(:local))
    var touched: GlobeId? = none
    tab.click("Shelf")
    match move {
      :new_globe | :copying => {
        if shelf.size == 12 { continue }
        tab.click(if move == :copying { "Copy" } else { "New globe" })
        tab.click("Hurry")
        blank = Modeled { serial, name: "Unnamed street", cottages: 0, morning: 1 }
        shelf.push(if move == :copying { Modeled { ..shelf[mine], serial } } else { blank })
        held[who] = serial
      }
      :choosing => {
        choose_globe(tab, row + 1)
        held[who] = shelf[row].serial
      }
      :throwing_away => {
        if shelf.size == 1 { continue }
        throw_away_row(tab, row + 1)
        gone = shelf.remove(row).serial
        for edit one in held {
          if one == gone { one = shelf[0].serial }
        }

        touched = ids[row]
      }
      :engraving => {
        engrave(tab, "{serial}")
        tab.click("Hurry")
        shelf[mine].name = "{serial}"
        touched = ids[mine]
      }
      :shaking => {
        shake_and_hurry(tab)
        shelf[mine].morning += 1
        touched = ids[mine]
      }
      :reloading => tab.reload()
    }

    for (key, text) in before {
      if not (touched is some(id) and Part.all.any(part => key_of(id, part) == key)) {
        expect tab.stored(:local, key) == text
      }
    }

    for i, each_tab in tabs { expect shelf_rows(each_tab) == rows_of(shelf, held[i]) }
  }
}
