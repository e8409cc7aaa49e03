import ./alder_lane
import ./diary { Diary, Morning }
import ./globe { Globe, Keepsake }
import ./grid { at }
import ./models { lying_after }
import ./samples { Heaps, cottages_at, first_morning, snow_of }

// There's one cottage, at (-5, -4). Whatever isn't in these heaps is on its roof.
fn evening_with(heaps: Heaps) -> Globe {
  var street = cottages_at([(-5, -4)])
  street.add_prop(at(1, 1), :fir)
  fallen = snow_of(heaps + [(at(-5, -4), 5000)])
  pages = Diary { mornings: [Morning { number: 1, weather: "Calm." }] }
  Globe.resume(street, Keepsake { snow: fallen, wind: none, diary: pages }, 1)
}

test "its own spot goes first, and then the nearest in a straight line, not the fewest steps" {
  var world = evening_with([(at(0, 0), 4), (at(5, 0), 20), (at(3, 3), 10), (at(1, 1), 2)])
  world.build_or_topple(at(0, 0))
  left = [at(0, 0), at(1, 1), at(3, 3), at(5, 0)].map(cell => world.snow.lying[cell])
  expect left == [0, 0, 0, 18] and world.snow.snowmen[at(0, 0)] == 18
}

test "a doorstep is ground, and neither a roof nor another snowman is" {
  var world = evening_with([(at(-5, -2), 35), (at(-4, -3), 50)])
  world.build_or_topple(at(-3, -3))
  expect world.snow.lying[at(-5, -2)] == 17 and world.snow.lying[at(-4, -3)] == 50
  expect world.build_or_topple(at(-3, -2)) fails Refusal.too_little_snow

  // It takes no snow to knock one down.
  world.build_or_topple(at(-3, -3))
  expect world.snow.lying[at(-3, -3)] == 18 and world.snow.snowmen.sum() == 0
}

test "a storm is the first reason to refuse, then the spot, and then the snow" {
  var world = evening_with([])
  expect world.build_or_topple(at(13, 0)) fails village.Refusal.against_glass
  for cell in [at(1, 1), at(-5, -2), at(-6, -5)] {
    expect world.build_or_topple(cell) fails village.Refusal.occupied
  }

  world.shake(:west, 0.0, 1)
  for cell in [at(13, 0), at(1, 1), at(0, 0)] {
    expect world.build_or_topple(cell) fails Refusal.in_storm
  }
}

type Near = Int where -8 <= it <= 8
type Heap = Int where 0 <= it <= 12

test "it takes just the snow that a slow model does, and is refused when that finds too little" (
  heaps: List<(Near, Near, Heap)>,
  x: Near,
  y: Near,
) {
  var world = evening_with(heaps.map(((east, south, units)) => (at(east, south), Size(units))))
  if not world.village.is_vacant(at(x, y)) { return }
  match lying_after(world.snow.lying.map(units => Int(units)), at(x, y)) {
    some(expected) => {
      world.build_or_topple(at(x, y))
      expect world.snow.lying.map(units => Int(units)) == expected
    }
    none => expect world.build_or_topple(at(x, y)) fails Refusal.too_little_snow
  }
}

test "a snowman that's off the paths leaves a finished morning as it was" {
  var world = first_morning(1)
  before = copy world
  for _ in 0..2 {
    world.build_or_topple(at(9, 8))
    expect world.is_at_rest() and world.diary == before.diary
    expect world.cleared() == before.cleared()
  }
}

test "wherever a snowman blocks a path, everyone is reached again, and the diary doesn't name it" {
  set_time_limit(2m)
  evening = first_morning(1)
  written = evening.diary.mornings[0].entries.size
  for cell in evening.cleared() {
    if not evening.village.is_vacant(cell) { continue }
    var world = copy evening
    world.build_or_topple(cell)
    expect not world.cleared().has(cell) and world.diary.mornings[0].ending is none
    world.hurry()
    expect world.village.cottages.all((_, home) => world.cleared().has(home.plot.doorstep))
    expect world.snow.snowmen[cell] == if world.cleared().has(cell) { 0 } else { 18 }

    // Any that it tells of are ones that the residents have made since.
    told = world.diary.mornings[0].entries[written..].count(entry => entry.text.contains("snowman"))
    made = grid.floor.count(
      other => other != cell
        and world.snow.snowmen[other] == 18
        and evening.snow.snowmen[other] < 18
    )
    expect told == made
  }
}

test "a half-made snowman can be knocked down, and the residents don't add to mine in its place" {
  var world = Globe(alder_lane.village(), :west, 1)
  while world.snow.snowmen.sum() < 5 { world.tick() }
  site = grid.floor.first_where(cell => world.snow.snowmen[cell] > 0) else panic("one is begun")
  lying = copy world.snow.lying[site]
  world.build_or_topple(site)
  expect world.snow.snowmen[site] == 0 and world.snow.lying[site] == lying + 5

  world.build_or_topple(site)
  while not world.tick() {}
  expect world.snow.snowmen[site] == 18
  expect not world.diary.mornings[0].entries.any(entry => entry.text.contains("snowman"))
}

// With only 14 shovelfuls loose, the last gusts run out of snow, and each storm still has to end.
test "there's snow for 277, and with all of them standing, gusts still end in new mornings" {
  set_time_limit(2m)
  var world = evening_with([(at(12, 0), 5000)])
  for cell in grid.floor {
    if world.allows_snowman(cell) { world.build_or_topple(cell) }
  }

  expect world.snow.snowmen.sum() == 277 * 18 and world.snow.lying.sum() == 14
  for seed in 0..32 {
    world.shake(:west, 0.0, seed)
    world.hurry()
  }

  expect world.diary.mornings.last()?.number == 33
}
