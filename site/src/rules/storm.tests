import ./grid { at }

fn settled(village: Village, wind: Wind, seed: Int) -> Snow {
  var fallen = Snow(), storm = Storm(village, wind, seed)
  while not storm.is_over(fallen) { storm.tick(edit fallen) }
  fallen
}

fn after_shaking(take fallen: Snow, energy: F64) -> (Snow, Storm) {
  var storm = Storm(Village(), :north, 1)
  storm.stir(Village(), :north, energy)
  while not storm.is_over(fallen) { storm.tick(edit fallen) }
  (fallen, storm)
}

test "snow piles up behind a cottage, whichever way the wind blows" (wind: Wind, seed: Int) {
  var hamlet = Village()
  hamlet.add_cottage(at(0, 0), :south)
  lying = settled(hamlet, wind, seed).lying
  behind = lying[at(2 * wind.dx, 2 * wind.dy)]
  in_front = lying[at(-2 * wind.dx, -2 * wind.dy)]
  expect behind >= in_front + 10
}

test "snow piles up behind a fence and a fir" (seed: Int) {
  var field = Village()
  for y in -2..=2 { field.add_prop(at(0, y), :fence) }
  field.add_prop(at(0, 8), :fir)
  lying = settled(field, :west, seed).lying
  expect lying[at(1, 0)] >= lying[at(-1, 0)] + 8
  expect lying[at(1, 8)] >= lying[at(-1, 8)] + 4
}

test "no snow lands outside the glass" (wind: Wind, seed: Int) {
  lying = settled(Village(), wind, seed).lying
  expect grid.floor.sum(cell => lying[cell]) == 5000
}

test "the drifts follow the last wind that blew" {
  var hamlet = Village()
  hamlet.add_cottage(at(0, 0), :south)
  var fallen = Snow(), storm = Storm(hamlet, :west, 3)
  storm.stir(hamlet, :east, 0.5)
  while not storm.is_over(fallen) { storm.tick(edit fallen) }
  expect fallen.lying[at(-2, 0)] >= fallen.lying[at(2, 0)] + 10
}

test "a hard shake lifts most of the snow and topples snowmen, and a gentle one doesn't" {
  var before = settled(Village(), :west, 5)
  before.pack_snowman(at(0, 0), at(1, 0), 4)

  (after_gentle, gentle) = after_shaking(before, 0.25)
  expect 0 < gentle.most_airborne < 1000 and after_gentle.snowmen.sum() == 4
  (after_hard, hard) = after_shaking(before, 1.0)
  expect hard.most_airborne > 4000 and after_hard.snowmen.sum() == 0
}

test "a last gust moves one unit, or blows hard if there's none to be had" {
  var fallen = Snow(), storm = Storm(Village(), :west, 1)
  fallen.land(at(0, 0), 4999)
  fallen.land(at(5, 5), 1)
  storm.last_gust(edit fallen, at(0, 0))
  expect fallen.lying[at(0, 0)] == 5000 and storm.is_over(fallen)
  storm.last_gust(edit fallen, at(0, 0))
  expect not storm.is_over(fallen)
}

test "a last gust doesn't take back what the one before brought" {
  var fallen = Snow(), storm = Storm(Village(), :west, 1)
  fallen.land(at(0, 0), 5000)
  storm.last_gust(edit fallen, at(5, 5))
  storm.last_gust(edit fallen, at(0, 0))
  expect fallen.lying[at(5, 5)] == 1 and not storm.is_over(fallen)
}

test "even the lightest shake lifts about a fifth of the snow" (seed: Int) {
  (_, storm) = after_shaking(settled(Village(), :west, seed), 0.0)
  expect 750 <= storm.most_airborne <= 1250
}
