import ./alder_lane
import ./cottage { Household }
import ./grid { Direction, at }
import ./models {
  agrees_with_itself, is_one_piece, largest_groups, least_shoveling, steps_from, times_in,
}
import ./people { Resident }
import ./samples { cottages_at, first_morning }
import ./village { Prop }

test "a morning in Alder Lane reaches each of its cottages once" {
  globe = first_morning(1)
  [morning] = globe.diary.mornings else panic("there has been one storm")
  for _, home in globe.village.cottages {
    expect morning.entries.count(entry => entry.text.ends_with(" at {home.name()}.")) == 1
  }

  expect morning.ending == "Every door was joined to every other, and the kettles went on."
}

test "the same shake gives a different morning each time" {
  var globe = first_morning(0), seen = List<Snow>()
  for seed in 1..=12 {
    globe.shake(:west, 1.0, seed)
    globe.hurry()
    expect not seen.has(globe.snow)
    seen.push(globe.snow)
  }

  pages = globe.diary.mornings.map(morning => morning.entries)
  expect pages.size == 13 and pages.all(page => pages.count(other => other == page) == 1)
}

fn hamlet(xs: [Int]) -> Globe {
  var globe = Globe(cottages_at(xs.map(x => (x, 0))), :west, 0)
  globe.hurry()
  globe
}

fn Globe.today(self) -> diary.Morning { @diary.mornings.last() else panic("a storm has ended") }

// With so little to dig, chance alone would make some of these mornings word for word the same.
test "two hundred light shakes of two cottages never repeat a page, or yesterday's first dig" {
  set_time_limit(2m)
  var globe = hamlet([-3, 3])
  for seed in 1..=200 {
    (earlier, yesterday) = (copy globe.diary.mornings, globe.today())
    globe.shake(:west, 0.0, seed)
    globe.hurry()
    today = globe.today()
    expect today.number == seed + 1 and earlier.all(page => page.weather != today.weather)
    expect today.entries[0].shovelfuls != yesterday.entries[0].shovelfuls
  }
}

test "even with the same seed and hardly anyone to dig, the storm ends and no page repeats" {
  set_time_limit(2m)
  var globe = if each(true, false) { hamlet([]) } else { hamlet([0]) }
  energy = each(0.0, 1.0)
  for _ in 0..40 {
    globe.shake(:west, energy, 7)
    globe.hurry()
  }

  expect Set.of(globe.diary.mornings.map(page => page.weather)).size == 30
}

test "storms end even when all the snow is in one heap, or in one snowman" {
  set_time_limit(2m)
  (heap, is_snowman) =
    each((at(0, 0), false), (at(0, 2), false), (at(12, 0), false), (at(5, 5), true))
  var globe = hamlet([0]), fallen = Snow()
  fallen.land(heap, 5000)
  if is_snowman { fallen.pack_snowman(heap, heap, 5000) }

  // Each storm begins from the same snow, so that last gusts have to tell the mornings apart.
  for number in 2..=5 {
    globe =
      Globe.resume(globe.village, Keepsake { snow: fallen, wind: none, diary: globe.diary }, 1)
    globe.shake(:west, 0.0, 1)
    for _ in 0..1000 {
      if globe.phase is :storm(_) { globe.tick() }
    }

    expect globe.today().number == number
  }
}

test "a shake's seed decides the drifts and who's first out" {
  evening = first_morning(0)
  var drifts = List<Snow>(), risers = Set<Int>()
  for seed in 1..=30 {
    var globe = copy evening
    globe.shake(:west, 0.0, seed)
    while globe.digging()?.digger is none { globe.tick() }
    expect not drifts.has(globe.snow)
    drifts.push(globe.snow)
    risers.add((globe.digging()?.digger else panic("someone has woken")).who.home)
  }

  expect risers.size == 6
}

test "even the lightest shake leaves every household something to dig" {
  var globe = first_morning(0)
  globe.shake(:east, 0.001, 1)
  globe.hurry()
  dug = globe.diary.mornings[1].entries.filter_map(entry => entry.shovelfuls)
  expect dug.size == 6 and dug.all(shovelfuls => shovelfuls > 0)
}

test "each dig takes exactly the least shoveling that was possible" {
  set_time_limit(2m)
  wind = each(Wind.all)
  var globe = Globe(alder_lane.village(), wind, Int(wind)), expected = List<Int>()
  while not globe.is_at_rest() {
    is_choosing = globe.phase is :morning(work) and work.digger is none
    if is_choosing and least_shoveling(globe) is some(least) { expected.push(least) }
    globe.tick()
  }

  // The first entry is for the first riser's own step.
  written = globe.diary.mornings[0].entries.filter_map(entry => entry.shovelfuls)
  expect written.size == 6 and written[1..] == expected
}

test "each job goes to whoever is nearest and didn't dig the last, and the diary names them" {
  set_time_limit(2m)
  seed = each(0..6)
  var globe = Globe(alder_lane.village(), :south, seed), last: Resident? = none, jobs = 0
  while not globe.is_at_rest() {
    was_digging = copy globe.digging()?.digger
    has_news = globe.tick()
    work = globe.digging() else continue
    if was_digging is some(digger) {
      last = digger.who
      name = globe.village.cottages[digger.who.home].residents()[digger.who.number]
      if has_news {
        expect globe.today().entries.last()?.text.starts_with("{name} ") == true
      }
    } else if work.digger is some(digger) and last is not none {
      walk = digger.ahead.filter(cell => work.cleared.has(cell))
      steps = steps_from(walk.last() else digger.at, work.cleared)
      expect steps[digger.at] == walk.size
      expect work.strollers.all(other => other.who == last or steps[other.at] >= walk.size)
      expect digger.who != last or work.strollers.is_empty()
      jobs += 1
    }
  }

  expect jobs == 5
}

test "a reload forgets neither who dug last nor how much of a dig is done" {
  set_time_limit(2m)
  seed = each(0..4)
  var globe = Globe(alder_lane.village(), :south, seed), last: Resident? = none
  while not globe.is_at_rest() {
    was_digging = copy globe.digging()?.digger
    if not globe.tick() { continue }

    // The page saves at each piece of news, so this is what a reload would find.
    kept = json.try_decode<Keepsake>(json.encode(globe.keepsake())) else panic("it reads back")
    var reloaded = Globe.resume(globe.village, kept, seed), stayed = copy globe
    digger = was_digging else continue
    if globe.digging()?.digger is none { last = digger.who }
    reloaded.tick()
    work = reloaded.digging() else panic("it's morning")
    if work.digger is none { continue }
    expect work.digger?.who != last or work.strollers.is_empty()
    expect reloaded.next_count() == stayed.next_count()
  }
}

test "a winter that was saved before the digging's progress was kept can still be read" {
  kept = Keepsake { ..first_morning(1).keepsake(), progress: Progress {} }
  (older, some(_)) = json.encode(kept).cut_text(`,"progress":`) else panic("it's the last field")
  expect json.try_decode<Keepsake>(older + "}") == kept
}

test "a storm that was raised here cuts short another tab's morning, and a new globe's gives way" {
  var theirs = hamlet([-6, 0]), street = copy theirs.village
  street.add_cottage(at(6, 0), :south)
  theirs.rebuild(street)
  var ours = Globe(street, :east, 1)
  expect ours.caught_up(theirs.keepsake(), 2).keepsake() == theirs.keepsake()

  ours.shake(:east, 0.5, 2)
  ours = ours.caught_up(theirs.keepsake(), 2)
  expect ours.today().ending == "Then the snow came again, with Wren House still cut off."
  ours.hurry()
  expect ours.today().number == 2 and ours.today().weather.contains("from the east")
}

// The street is saved at once, and the snow only with the diary's next entry.
test "a snowman that was built on isn't standing again after a reload" {
  globe = first_morning(1)
  site = grid.floor.first_where(cell => globe.snow.snowmen[cell] > 0) else panic("one was made")
  var street = copy globe.village
  street.add_prop(site, :fir)
  reloaded = Globe.resume(street, globe.keepsake(), 2).snow
  expect reloaded.snowmen[site] == 0 and reloaded.lying[site] == globe.snow.lying[site] + 18
  expect reloaded.snowmen.sum() == globe.snow.snowmen.sum() - 18
}

// Goes on until the next door is reached, and returns the shovelfuls that the diary gives for it.
fn Globe.next_count(edit self) -> Int {
  loop {
    if @tick() and @today().entries.last()?.shovelfuls is some(count) { return count }
  }
}

test "a hurried morning turns out just as one that's watched" {
  var hurried = Globe(alder_lane.village(), :east, 4), watched = copy hurried
  hurried.hurry()
  for _ in 0..3000 { watched.tick() }
  expect watched.keepsake() == hurried.keepsake()
}

test "snow piles up behind a cottage that's built while it falls" {
  var globe = Globe(Village(), :west, 1), street = Village()
  globe.tick()
  street.add_cottage(at(0, 0), :south)
  globe.rebuild(street)
  while globe.phase is :storm(_) { globe.tick() }
  expect globe.snow.lying[at(2, 0)] >= globe.snow.lying[at(-2, 0)] + 10
}

test "a new cottage reopens the morning, and a storm then names only those who are cut off" {
  var globe = hamlet([-6, 0]), street = copy globe.village
  street.add_cottage(at(6, 0), :south)
  globe.rebuild(street)
  expect globe.today().ending is none
  globe.shake(:west, 1.0, 1)
  expect globe.today().ending == "Then the snow came again, with Wren House still cut off."
}

test "a cottage that has always stood alone has a quiet day" {
  expect hamlet([0]).today().ending == "With no neighbors to dig to, it was a quiet day."
}

test "a street that's emptied and begun again has one first riser, and its snow was touched" {
  var globe = first_morning(1), street = Village()
  globe.rebuild(street)
  globe.hurry()
  expect globe.today().ending == "Nobody lives here now."
  street.add_cottage(at(0, -3), :south)
  globe.rebuild(street)
  globe.hurry()
  expect globe.today().entries.last()?.text == "Ada came out, and cleared the step at Rose Cottage."
  expect globe.today().ending == "There was nobody else to dig to."
}

test "the diary's clock goes on through building and a reload, and starts again with each morning" {
  var globe = first_morning(1), street = copy globe.village
  finished_at = times_in(globe.today()).last() else panic("someone dug")
  if each(false, true) { globe = Globe.resume(street, globe.keepsake(), 2) }

  // The clock stands still while nobody digs.
  for _ in 0..1000 { globe.tick() }
  street.add_cottage(at(1, -2), :south)
  globe.rebuild(street)
  var ticks = 0
  while not globe.is_at_rest() {
    globe.tick()
    ticks += 1
  }

  // A minute is four ticks, and two went on choosing the route and on finding no other.
  taken = (times_in(globe.today()).last() else panic("someone dug")) - finished_at
  expect taken > 0 and (ticks - 2) / 4 <= taken <= (ticks - 2).ceil_div(4)

  globe.shake(:west, 0.0, 3)
  globe.hurry()
  expect times_in(globe.today())[0] < 10
}

// The digging goes on past midnight, and the clock has to stop at 23:59.
test "a morning that's kept going by building never shows an earlier time" {
  var globe = hamlet([-6])
  globe = Globe.resume(globe.village, Keepsake { ..globe.keepsake(), ticks_dug: 1000 * 4 }, 1)
  for x in [0, 6] {
    var street = copy globe.village
    street.add_cottage(at(x, 0), :south)
    globe.rebuild(street)
    globe.hurry()
  }

  times = times_in(globe.today())
  expect times == times.sorted() and times.last() == 1019
}

type Near = Int where -7 <= it <= 7

type Meddling =
  | shake(Wind, percent: u8)
  | wait(ticks: u8)
  | add_prop(Near, Near, Prop)
  | add_cottage(Near, Near, Direction)
  | move(Near, Near, Near, Near)
  | remove(Near, Near)
  | snowman(Near, Near)
  | snowman_by_digger(is_ahead: Bool)
  | block_digger
  | evict_digger
  | demolish_diggers_home
  | demolish_all_but(keeps_one: Bool)

fn Globe.meddle(edit self, meddling: Meddling) {
  var changed = @village
  digger = if @phase is :morning(work) { work.digger } else { none }
  match meddling {
    :shake(wind, percent) => return @shake(wind, F64(percent) / 100.0, percent)
    :wait(ticks) => {
      for _ in 0..ticks { @tick() }
      return
    }
    :add_prop(x, y, prop) => changed.add_prop(at(x, y), prop)
    :add_cottage(x, y, direction) => changed.add_cottage(at(x, y), direction)
    :move(x, y, to_x, to_y) => changed.move(at(x, y), at(to_x, to_y))
    :remove(x, y) => changed.remove(at(x, y))
    :snowman(x, y) => return @build_or_topple(at(x, y))
    :snowman_by_digger(is_ahead) => {
      person = digger else return
      return @build_or_topple(if is_ahead { person.ahead[0] } else { person.at })
    }
    :block_digger => changed.add_prop((digger else return).ahead[0], :fence)
    :evict_digger => changed.set_household((digger else return).who.home, Household {
      name: "",
      residents: "",
      paint: :red,
    })
    :demolish_diggers_home =>
      changed.remove(changed.cottages[(digger else return).who.home].plot.middle)
    :demolish_all_but(keeps_one) => for i, home in @village.cottages.values() {
      if i > 0 or not keeps_one { changed.remove(home.plot.middle) }
    }
  }

  @rebuild(changed)
}

fn homes_reached(globe: Globe) -> List<Int> {
  globe.village.cottages.values()
    .filter(home => globe.cleared().has(home.plot.doorstep))
    .map(home => Int(home.id))
}

test "however a morning is meddled with, it ends with one network that reaches all it can" (
  meddlings: List<Meddling>,
  seed: u8,
) {
  set_time_limit(2m)
  var globe = Globe(alder_lane.village(), :north, seed)
  while globe.cleared().size < 4 { globe.tick() }
  for meddling in meddlings {
    globe.meddle(meddling) catch _ { continue }
    for _ in 0..20 { globe.tick() }
    expect is_one_piece(globe.cleared())
  }

  globe.hurry()
  expect least_shoveling(globe) is none
  expect paths.busiest_part(globe.village, globe.cleared()) == globe.cleared()
  expect is_one_piece(globe.cleared())
  expect largest_groups(globe.village).has(homes_reached(globe))
  expect globe.village.cottages.size == 0 or not globe.cleared().is_empty()
  expect grid.floor.all(cell => globe.snow.snowmen[cell] == 0 or globe.village.is_vacant(cell))
  expect globe.snow.snowmen.all(units => units <= 18)
  expect globe.diary.mornings.all(morning => morning.ending is not none)
  expect globe.diary.mornings.all(morning => times_in(morning) == times_in(morning).sorted())
  expect globe.diary.mornings.all(agrees_with_itself)
}

// There are nine plots, three by three, and a fence can run between any two rows or columns.
type Lot = Int where 0 <= it < 9
type Boundary = Int where 0 <= it < 4
type Work = build_or_clear(Lot) | turn(Lot) | fence(Boundary) | open_gate(Boundary)

fn middle_of(lot: Lot) -> Cell { at(lot % 3 * 6 - 6, lot / 3 * 6 - 6) }

fn on_boundary(boundary: Boundary, along: Int) -> Cell {
  across = boundary % 2 * 6 - 3
  if boundary < 2 { at(across, along) } else { at(along, across) }
}

fn after(work: Work, take street: Village) -> Village {
  match work {
    :build_or_clear(lot) => if street.cottage_at(middle_of(lot)) is none {
      street.add_cottage(middle_of(lot), :south)
    } else {
      street.remove(middle_of(lot))
    }
    :turn(lot) => if street.cottage_at(middle_of(lot)) is some(id) { street.turn_cottage(id) }
    :fence(boundary) => for along in -12..=12 {
      cell = on_boundary(boundary, along)
      if street.is_vacant(cell) { street.add_prop(cell, :fence) }
    }
    :open_gate(boundary) => street.remove(on_boundary(boundary, 0))
  }

  street
}

fn parceled(lots: [Lot], boundaries: [Boundary]) -> Village {
  var street = Village()
  for lot in lots { street = after(:build_or_clear(lot), street) }
  for boundary in boundaries { street = after(:fence(boundary), street) }
  street
}

test "however the street is divided, a largest group is dug out, and keeps the paths while it can" (
  lots: List<Lot>,
  boundaries: List<Boundary>,
  changes: List<(Work, Bool)>,
  seed: u8,
) {
  set_time_limit(2m)
  var globe = Globe(parceled(lots, boundaries), :north, seed)
  globe.hurry()
  expect largest_groups(globe.village).has(homes_reached(globe))
  for (work, is_reloaded) in changes {
    (street, were_out) = (after(work, globe.village), homes_reached(globe))
    if is_reloaded {
      globe = Globe.resume(street, globe.keepsake(), seed)
    } else {
      globe.rebuild(street)
    }

    globe.hurry()
    largest = largest_groups(street)
    staying = largest.filter(group => group.any(id => were_out.has(id)))
    expect (if staying.is_empty() { largest } else { staying }).has(homes_reached(globe))
    expect is_one_piece(globe.cleared()) and globe.today().number == 1
  }
}

// The street is saved at once, and the diary only with its next entry.
test "whatever is built on a finished morning, leaving it gives the page that staying would" (
  lots: List<Lot>,
  boundaries: List<Boundary>,
  work: Work,
  seed: u8,
) {
  set_time_limit(2m)
  var stayed = Globe(parceled(lots, boundaries), :north, seed)
  stayed.hurry()
  stayed.shake(:west, 0.0, seed)
  stayed.hurry()
  kept = stayed.keepsake()
  stayed.rebuild(after(work, stayed.village))
  var left = Globe.resume(stayed.village, kept, seed), in_storm = copy left

  // One tick is enough to find that there's nothing to dig.
  stayed.tick()
  expect left.diary == stayed.diary

  var shaken = copy stayed
  shaken.shake(:west, 0.0, seed)
  in_storm.shake(:west, 0.0, seed)
  expect in_storm.diary == shaken.diary and in_storm.caught_up(kept, seed).diary == shaken.diary

  left.hurry()
  stayed.hurry()
  expect left.diary.mornings[0] == kept.diary.mornings[0]
  if largest_groups(stayed.village).all(group => group == homes_reached(stayed)) {
    expect left.today().ending == stayed.today().ending
  }
}

test "a winter that's fitted to a street has the snow and paths that it would resume with there" (
  lots: List<Lot>,
  boundaries: List<Boundary>,
  changes: List<Work>,
  seed: u8,
) {
  set_time_limit(2m)
  var globe = Globe(parceled(lots, boundaries), :north, seed), street = copy globe.village
  globe.hurry()
  for work in changes { street = after(work, street) }
  for kept in [globe.keepsake(), Keepsake { ..globe.keepsake(), wind: :west }] {
    resumed = Globe.resume(street, kept, seed).keepsake()
    expect kept.fitted_to(street) == Keepsake { ..resumed, diary: kept.diary }
  }
}

test "at dawn, each group that ties for largest is first out about as often, and no other ever is" {
  set_time_limit(2m)

  // The rows have two cottages, one and two, and then the columns have one each.
  (street, fair_shares) = each(
    (parceled([0, 1, 4, 6, 8], [2, 3]), [30, 30, 0, 30, 30].list()),
    (parceled([3, 4, 5], [0, 1]), [40, 40, 40].list()),
  )
  var firsts = List.filled(fair_shares.size, 0), evening = Globe(street, :west, 0)
  evening.hurry()
  for seed in 1..=120 {
    var globe = copy evening
    globe.shake(:west, 0.0, seed)
    while globe.digging()?.digger is none { globe.tick() }
    firsts[(globe.digging()?.digger else panic("someone has woken")).who.home] += 1
  }

  for id, share in fair_shares { expect (firsts[id] - share).abs() <= share / 2 }
}

test "turning the only cottage that's dug out doesn't give the paths to an equal across a fence" (
  seed: u8,
) {
  var globe = Globe(parceled([3, 5], [0]), :west, seed)
  globe.hurry()
  were_out = homes_reached(globe)
  for lot in [3, 5] { globe.rebuild(after(:turn(Lot(lot)), globe.village)) }
  globe.hurry()
  expect homes_reached(globe) == were_out
}
