test "snow goes from the air to the ground, into a snowman and back" {
  (here, there) = (grid.at(0, 0), grid.at(1, 0))
  var snow = Snow()
  snow.land(here, 30)
  snow.shift(here, there, 7)
  snow.pack_snowman(here, there, 20)
  expect (snow.airborne, snow.lying[here], snow.lying[there], snow.snowmen[there])
    == (4970, 3, 7, 20)

  snow.topple_snowman(there)
  snow.lift(there, 25)
  expect (snow.airborne, snow.lying[there], snow.snowmen[there]) == (4995, 2, 0)
}

test "nobody can move more snow than there is" {
  (here, there) = (grid.at(0, 0), grid.at(1, 0))
  var snow = Snow()
  snow.land(here, 9999)
  snow.shift(here, there, 9999)
  expect (snow.airborne, snow.lying[here], snow.lying[there]) == (0, 0, 5000)
}

// The grid's first cell is a corner.
test "saved snow is refused if any of it is outside the glass" {
  layer = each("lying", "snowmen")
  saved = json.encode(Snow())
  leaked =
    saved.replace(`"airborne":5000`, `"airborne":4993`).replace("{layer}\":[0,", "{layer}\":[7,")
  expect json.try_decode<Snow>(saved) == Snow() and leaked.contains("[7,")
  expect json.try_decode<Snow>(leaked) is none
}
