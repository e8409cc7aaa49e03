import ./grid { at }
import ./people { Resident }
import ./samples { two_cottages }

test "an entry says who reached whom, and when" {
  var diary = Diary {}
  diary.begin_morning("Cold.")
  diary.record(:reached(Resident { home: 1, number: 1 }, 0, 82), 65, two_cottages(), Set())
  expect diary.mornings[0].entries == [
    Entry {
      time: "8:05",
      text: "Milena dug through to Ada, Tom and Pip at Rose Cottage.",
      shovelfuls: 82,
    },
  ]
}

test "the ending names whoever couldn't be reached, and a later storm doesn't rewrite it" {
  var diary = Diary {}
  diary.begin_morning("Cold.")
  diary.record(:finished, 0, two_cottages(), Set.of([at(0, 2)]))
  diary.interrupt([])
  expect diary.mornings[0].ending
    == "There was no way through to The Bakery, so they waved from the window."
}

test "a morning that's cut short names those who were still waiting" {
  var diary = Diary {}
  diary.begin_morning("Cold.")
  diary.interrupt(two_cottages().cottages.values())
  expect diary.mornings[0].ending
    == "Then the snow came again, with Rose Cottage and The Bakery still cut off."
}

test "the last thirty mornings are kept, under their own numbers" {
  var diary = Diary {}
  for _ in 0..33 { diary.begin_morning("Cold.") }
  expect diary.mornings.size == 30
    and diary.mornings[0].number == 4
    and diary.mornings[29].number == 33
}

test "a diary has all of an earlier one, and not of a later one or another that went its own way" {
  var earlier = Diary {}
  for day in 0..each(1, 30) { earlier.begin_morning("Day {day}.") }
  var dug = copy earlier, shaken = copy earlier, other = copy earlier
  dug.record(:first_out(Resident { home: 0, number: 0 }, 3), 1, two_cottages(), Set())
  shaken.begin_morning("Cold.")
  other.begin_morning("Mild.")
  for later in [dug, shaken] {
    expect later.has_all_of(earlier) and not earlier.has_all_of(later)
  }

  expect not shaken.has_all_of(other) and not shaken.has_all_of(dug)
}

test "a morning repeats if any page has its weather, or a step has yesterday's first count" {
  var diary = Diary {}, fallen = Snow()
  fallen.land(at(5, 5), 20)
  fallen.land(at(4, 2), 3)
  for (report, shovelfuls) in [("Cold.", 0), ("Mild.", 3)] {
    diary.begin_morning(report)
    diary.record(:first_out(Resident { home: 0, number: 0 }, shovelfuls), 1, two_cottages(), Set())
  }

  expect diary.where_it_repeats("Cold.", two_cottages(), fallen) == at(5, 5)
  expect diary.where_it_repeats("Raw.", two_cottages(), fallen) == at(4, 2)
  fallen.land(at(4, 2), 1)
  expect diary.where_it_repeats("Raw.", two_cottages(), fallen) is none
}
