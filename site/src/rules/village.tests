import ./grid { at }
import ./samples { one_cottage }

test "nothing can be built on a cottage, on its doorstep or outside the glass" {
  var village = one_cottage()
  expect village.add_prop(at(1, 1), :fir) fails Refusal.occupied
  expect village.add_prop(at(0, 2), :fence) fails Refusal.occupied
  expect village.add_prop(at(12, 12), :lamp) fails Refusal.against_glass
  expect village.add_cottage(at(2, 0), :south) fails Refusal.occupied
  expect village.add_cottage(at(0, 3), :south) fails Refusal.occupied
  expect village.add_cottage(at(12, 0), :south) fails Refusal.against_glass
  expect village == one_cottage()
}

test "cottages can stand wall to wall" {
  var village = one_cottage()
  village.add_cottage(at(3, 0), :south)
  expect village.cottage_at(at(1, 0)) == 0 and village.cottage_at(at(2, 0)) == 1
}

test "a door turns to a side that has room" {
  var village = Village()
  village.add_prop(at(0, 2), :fir)
  village.add_cottage(at(0, 0), :south)
  expect village.cottages[0].plot.doorstep == at(-2, 0)

  village.add_prop(at(0, -2), :fir)
  village.turn_cottage(0)
  expect village.cottages[0].plot.doorstep == at(2, 0)
  expect village.cottages[0].plot.hallway() == at(1, 0)

  village.add_prop(at(-2, 0), :fir)
  expect village.turn_cottage(0) fails Refusal.occupied
}

test "a cottage that's moved by its corner takes its household along" {
  var village = one_cottage()
  village.set_household(0, Household { name: "Home", residents: "Mum, Me", paint: :blue })
  village.move(at(1, 1), at(2, 5))
  expect village.cottages[0].plot.middle == at(1, 4)
  expect village.cottages[0].residents() == ["Mum", "Me"]
}

test "a cottage that's turned keeps its household" {
  var village = one_cottage()
  ours = Household { name: "Home", residents: "Mum, Me", paint: :blue }
  village.set_household(0, ours)
  village.turn_cottage(0)
  expect village.cottages[0].household == ours
}

test "a prop can be moved and removed" {
  var village = one_cottage()
  village.add_prop(at(5, 5), :lamp)
  village.move(at(5, 5), at(6, 5))
  expect village.props.keys() == [at(6, 5)]
  village.remove(at(6, 5))
  expect village == one_cottage()
}

test "blank names get stand-ins" {
  var village = one_cottage()
  village.set_household(0, Household { name: " ", residents: " , ,", paint: :blue })
  expect village.cottages[0].name() == "No. 1" and village.cottages[0].residents() == ["Somebody"]
}

test "there's room for ten cottages, and removing one makes room again" {
  var village = Village()
  for i in 0..10 { village.add_cottage(at(i % 5 * 3 - 6, i / 5 * 4), :south) }
  expect village.add_cottage(at(0, -6), :south) fails Refusal.too_many_cottages
  village.remove(at(-3, 0))
  village.add_cottage(at(0, -6), :south)
  expect village.cottage_at(at(0, -6)) == 1
}

test "a saved street is refused if a fir stands on a cottage, on a doorstep or outside the glass" {
  var village = one_cottage()
  village.add_prop(at(5, 5), :fir)
  saved = json.encode(village)
  expect json.try_decode<Village>(saved) == village
  for cell in [at(1, 1), at(0, 2), at(12, 12)] {
    expect json.try_decode<Village>(saved.replace("{at(5, 5)}", "{cell}")) is none
  }
}
