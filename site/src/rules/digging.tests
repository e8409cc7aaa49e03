import ./grid { at }
import ./samples { evenly, snow_of, terrace }

fn even_snow() -> Snow { snow_of(evenly(grid.floor, 9)) }

// The Bakery's step is already clear.
fn from_the_bakery(street: Village, edit fallen: Snow, seed: Int = 1) -> Digging {
  fallen.lift(at(0, 2), 9)
  Digging(street, fallen, Set.of([at(0, 2)]), seed)
}

fn Digging.finish(edit self, street: Village, edit fallen: Snow) -> List<News> {
  var all = List<News>()
  while not @is_finished {
    if @tick(street, edit fallen) is some(news) { all.push(news) }
  }

  all
}

fn arrivals(all: [News]) -> List<(Int, Int)> {
  all.filter_map(news => if news is :reached(_, host, shovelfuls) {
    some((Int(host), shovelfuls))
  } else {
    none
  })
}

test "the cottage four cells away is reached before the one six away" (seed: Int) {
  var fallen = even_snow(), digging = from_the_bakery(terrace(), edit fallen, seed: seed)
  news = digging.finish(terrace(), edit fallen)
  expect arrivals(news) == [(2, 4 * 9), (0, 6 * 9)]
  expect digging.cleared.size == 11 and digging.strollers.size == 6

  // All 90 shovelfuls are in snowmen or within two cells of the path.
  beside_path =
    grid.floor.filter(cell => (grid.y_of(cell) - 2).abs() <= 2 and not digging.cleared.has(cell))
  expect beside_path.sum(cell => fallen.lying[cell] - 9) + fallen.snowmen.sum() == 90
  expect fallen.snowmen.sum() == 18 * news.count(item => item is :built_snowman(_))
}

test "whoever has just dug hands the shovel on" (seed: Int) {
  var fallen = even_snow(), digging = from_the_bakery(terrace(), edit fallen, seed: seed)
  news = digging.finish(terrace(), edit fallen).filter(item => item is :reached(_, _, _))
  expect news is [:reached(first, _, _), :reached(second, _, _)] and first != second
}

test "each household is first out about as often as the others" {
  var firsts = [0, 0, 0]
  for seed in 0..150 {
    var fallen = even_snow(), digging = Digging(terrace(), fallen, Set(), seed)
    _ = digging.tick(terrace(), edit fallen)
    firsts[(digging.digger else panic("someone wakes at once")).who.home] += 1
  }

  // A fair draw gives each of them 50, give or take 6.
  expect firsts.all(count => 32 <= count <= 68)
}

test "a fenced-in household never wakes first, and is reached once there's a gap" (seed: Int) {
  var street = terrace(), fallen = even_snow()
  for cell in [at(3, 2), at(5, 2), at(4, 3)] { street.add_prop(cell, :fence) }
  var digging = Digging(street, fallen, Set(), seed)
  news = digging.finish(street, edit fallen)
  expect news[0] is :first_out(who, 9) and who.home != 2
  expect paths.cut_off(street, digging.cleared).map(home => home.id) == [2]

  street.remove(at(3, 2))
  digging.look_around(street, fallen)
  expect arrivals(digging.finish(street, edit fallen)) is [(2, _)]
}

test "a fence across a finished path is dug around" {
  var street = terrace(), fallen = even_snow(), digging = from_the_bakery(street, edit fallen)
  _ = digging.finish(street, edit fallen)
  street.add_prop(at(-3, 2), :fence)
  digging.look_around(street, fallen)
  expect digging.strollers.size == 3
  expect arrivals(digging.finish(street, edit fallen)) is [(0, _)]
  expect not digging.cleared.has(at(-3, 2))
}

test "an interrupted dig keeps its count, but doesn't pass it on to another cottage" {
  (removed, expected) = each((at(9, 9), (2, 36)), (at(4, 0), (0, 54)))
  var street = terrace(), fallen = even_snow(), digging = from_the_bakery(street, edit fallen)
  for _ in 0..20 { _ = digging.tick(street, edit fallen) }
  street.remove(removed)
  digging.look_around(street, fallen)
  expect arrivals(digging.finish(street, edit fallen))[0] == expected
}

test "with no cottages, the morning is over at once" {
  var fallen = even_snow(), digging = Digging(Village(), fallen, Set(), 1)
  expect digging.finish(Village(), edit fallen) == [:finished]
}
