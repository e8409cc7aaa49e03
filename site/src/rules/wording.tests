import ./grid { at }
import ./samples { two_cottages }

test "the weather gives the storm's size, its wind, its deepest drift and how much it lifted" {
  var fallen = Snow()
  fallen.land(at(0, 0), 12)
  fallen.land(at(1, 0), 31)
  expect weather(:northwest, 1000, fallen)
    == "A flurry from the northwest. The deepest drift stood 31 shovelfuls high, "
      + "and 1,000 had been in the air."
  expect weather(:east, 4000, fallen).starts_with("A blizzard from the east.")
}

test storm_name {
  29 => "A flurry"
  30 => "A snowstorm"
  74 => "A snowstorm"
  75 => "A blizzard"
}

test "the ending suits a village of one cottage, or of two" {
  var street = two_cottages()
  expect ending(street, [], 0) == "Every door was joined to every other, and the kettles went on."
  street.remove(at(4, 0))
  expect ending(street, [], 0) == "With no neighbors to dig to, it was a quiet day."
}
