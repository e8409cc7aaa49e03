// One morning's digging, a tick at a time. One cottage is dug to at once, so that each choice is
// made from the paths and the banks that the one before has left.
import random { Rng }
import ./cottage { Cottage, CottageId }
import ./grid { Cell }
import ./groups
import ./paths
import ./people { Person, Resident }
import ./routes { Route }
import ./snow { Snow }
import ./snowmen
import ./spoil
import ./village { Village }

pub type News =
  | first_out(who: Resident, shovelfuls: Int)
  | reached(who: Resident, host: CottageId, shovelfuls: Int)
  | built_snowman(who: Resident)
  | finished

const digger_pace = 2

pub type Digging {
  pub readonly cleared: Set<Cell>,
  // The digger's cells ahead end at the doorstep that they're making for.
  pub readonly digger: Person? = none,
  pub readonly strollers: List<Person> = [],
  pub readonly is_finished: Bool = false,
  // Where the latest shovelful went, if the digger is shoveling now.
  pub readonly thrown_to: Cell? = none,
  // The ground of the one group of cottages that has the paths.
  ground: Set<Cell>,
  resting: Resident? = none,
  snowman: Cell? = none,
  // The doorstep that was last dug toward, and how much has been shoveled on the way to it.
  goal: Cell? = none,
  shovelfuls: Int = 0,
  rng: Rng,
}

// What the digging has to remember across a reload, apart from its paths.
pub data Progress { resting: Resident? = none, goal: Cell? = none, shovelfuls: Int = 0 }

pub fn Digging.progress(self) -> Progress {
  Progress { resting: @resting, goal: @goal, shovelfuls: @shovelfuls }
}

// The paths are really clear, the strollers are on them, and the digger isn't about to walk through
// anything. Nobody has stopped while there's a cottage left to reach.
pub spec fn Digging.is_true_to(self, village: Village, snow: Snow) -> Bool {
  (every cell in @cleared { paths.is_bare(village, snow, cell) })
    and @keeps_to_paths()
    and @has_open_way(village)
    and if @is_finished { @digger is none and paths.has_no_way_out(village, @cleared) }
}

// The paths, and the way that's being dug, are on a largest group's ground. By the end, that group
// is dug out.
pub spec fn Digging.keeps_to_largest(self, village: Village) -> Bool {
  @keeps_to_ground()
    and groups.is_largest(village, @ground)
    and if @is_finished { groups.is_largest_dug_out(village, @cleared) }
}

spec fn Digging.keeps_to_ground(self) -> Bool {
  (every cell in @cleared { @ground.has(cell) })
    and if @digger is some(digger) {
      every cell in digger.ahead { @ground.has(cell) }
    } else {
      true
    }
}

spec fn Digging.keeps_to_paths(self) -> Bool {
  every person in @strollers { person.keeps_to(@cleared) }
}

// Someone has set out by the way that takes the least shoveling, unless there's no way at all.
pub spec fn Digging.has_set_out(self, village: Village, snow: Snow) -> Bool {
  match @digger {
    some(digger) => paths.takes_least_shoveling(village, snow, @cleared, [digger.at] + digger.ahead)
    none => paths.has_no_way_out(village, @cleared)
  }
}

// One tick of a dig. The digger takes one unit off the next cell of their route, or walks on if
// it's bare. They never leave the route, and no snow is thrown onto it.
pub spec fn Digging.has_dug_on(self, before: Digging, was: Snow, now: Snow) -> Bool {
  before.digger is some(digger)
    and digger.ahead.first() is some(next)
    and if was.depth(next) > 0 {
      @has_shoveled(before, digger.ahead, next, was, now)
    } else {
      identical(now, was) and @has_walked(before, digger, next)
    }
}

spec fn Digging.has_shoveled(
  self,
  before: Digging,
  route: [Cell],
  next: Cell,
  was: Snow,
  now: Snow,
) -> Bool {
  @digger == before.digger
    and identical(@cleared, before.cleared)
    and @shovelfuls == before.shovelfuls + 1
    and now.depth(next) == was.depth(next) - 1
    and every cell in route { cell == next or now.depth(cell) == was.depth(cell) }
}

// A step takes a few ticks, and adds its cell to the paths. The dig is over after the last.
spec fn Digging.has_walked(self, before: Digging, digger: Person, next: Cell) -> Bool {
  is_step_over = digger.stride + digger_pace >= people.ticks_per_step
  (every cell: Cell {
    @cleared.has(cell) == (before.cleared.has(cell) or (is_step_over and cell == next))
  })
    and match @digger {
      some(moved) => moved.who == digger.who
        and @shovelfuls == before.shovelfuls
        and if is_step_over {
          moved.at == next and moved.ahead == digger.ahead[1..]
        } else {
          moved.at == digger.at and moved.ahead == digger.ahead and moved.stride > digger.stride
        }
      none => is_step_over and digger.ahead.size == 1
    }
}

spec fn Digging.has_open_way(self, village: Village) -> Bool {
  if @digger is some(digger) {
    every cell in digger.ahead { village.is_open(cell) }
  } else {
    true
  }
}

// Begins from whichever of these cells still make one clear network.
pub fn Digging.new(
  village: Village,
  snow: Snow,
  cleared: Set<Cell>,
  seed: Int,
  so_far: Progress = Progress {},
) -> Digging {
  claim result.is_true_to(village, snow) and result.keeps_to_largest(village)
  claim every cell in result.cleared { cleared.has(cell) }

  Progress { resting, goal, shovelfuls } = so_far
  var digging = Digging {
    cleared,
    ground: cleared,
    resting,
    goal,
    shovelfuls,
    rng: random.new(seed),
  }

  digging.look_around(village, snow)
  digging
}

// Call this whenever the village changes. Paths that are now blocked, or outside the largest group,
// are given up, and the next tick chooses a cottage afresh.
pub fn Digging.look_around(edit self, village: Village, snow: Snow) {
  claim @is_true_to(village, snow) and @keeps_to_largest(village)
  claim every cell in @cleared { (old @cleared).has(cell) }

  @choose_ground(village, snow)
  @cleared = paths.still_usable(village, snow, @cleared, @ground)
  @put_down_shovel(village)
  @is_finished = false
}

// Call this once a snowman has been built or knocked down here by hand. Nobody adds to it, or takes
// the credit for it in the diary.
pub fn Digging.notice_snowman(edit self, village: Village, snow: Snow, cell: Cell) {
  if @snowman == cell { @snowman = none }
  if not @is_finished or @cleared.has(cell) { @look_around(village, snow) }
}

// If the paths can't stay where they are, as at dawn, chance chooses a largest group.
fn Digging.choose_ground(edit self, village: Village, snow: Snow) {
  claim groups.is_largest(village, @ground) and identical(@cleared, old @cleared)

  largest = groups.largest(village)
  @ground = match ground_to_stay_on(largest, village, snow, @cleared, @ground) {
    some(ground) => ground
    none => @rng.choice(largest) else Set()
  }
}

// The paths stay where they are unless another group is larger. If they've been fenced in two, the
// side with more doors on them keeps them. Returns none if several tie, and none is on `former`.
fn ground_to_stay_on(
  largest: [Set<Cell>],
  village: Village,
  snow: Snow,
  cleared: Set<Cell>,
  former: Set<Cell>,
) -> Set<Cell>? {
  if largest is [only] { return only }
  staying = largest.filter(ground => grid.floor.any(cell => ground.has(cell) and former.has(cell)))
  staying.max_by(
    ground => paths.connected(village, paths.still_usable(village, snow, cleared, ground)).size
  )
}

// The paths that a digging would begin with, whatever its seed. Chance only chooses among groups
// that have none of them.
pub fn paths_that_stay(village: Village, snow: Snow, cleared: Set<Cell>) -> Set<Cell> {
  ground =
    ground_to_stay_on(groups.largest(village), village, snow, cleared, cleared) else return Set()
  paths.still_usable(village, snow, cleared, ground)
}

pub fn Digging.tick(edit self, village: Village, edit snow: Snow) -> News? {
  proved require @is_true_to(village, snow) and @keeps_to_largest(village)
  claim @is_true_to(village, snow)
  claim @keeps_to_largest(village)
  claim if old @digger is none and not old @cleared.is_empty() {
    identical(@cleared, old @cleared) and identical(snow, old snow) and @has_set_out(village, snow)
  }

  claim if old @digger is not none { @has_dug_on(old self, old snow, snow) }

  // The end is news once, and comes just when there's nothing left to dig.
  claim (result == :finished) == (@is_finished and not old @is_finished)
  claim if old @is_finished or old @has_nothing_to_dig(village) {
    @is_finished
      and identical(@cleared, old @cleared)
      and identical(@ground, old @ground)
      and (result is none or result == :finished)
  }

  claim if result == :finished { @has_nothing_to_dig(village) }
  claim if snowmen.have_room(village, old snow) { snowmen.have_room(village, snow) }

  for edit person in @strollers { person.stroll(@cleared, edit @rng) }
  @thrown_to = none
  if @is_finished { return none }

  digger = @digger else {
    if @cleared.is_empty() { @wake_first_riser(village) } else { @start_next_route(village, snow) }
    if @digger is some(chosen) and not @cleared.is_empty() {
      proof groups.routes_stay_on(village, @ground, @cleared, [chosen.at] + chosen.ahead)
    }

    @is_finished = @digger is none
    if @is_finished {
      proof groups.digging_ends_with(village, @ground, @cleared)
    }

    @start_counting()
    return if @is_finished { :finished } else { none }
  }

  next = digger.ahead.first() else panic("a digger stops at the last cell")
  if snow.lying[next] + snow.snowmen[next] > 0 {
    @shovel(village, edit snow, digger, next)
  } else {
    @step_forward(village, digger)
  }
}

// A dig that was interrupted by building keeps its count only if it's taken up again.
fn Digging.start_counting(edit self) {
  goal = if @digger is some(digger) { digger.ahead.last() } else { none }
  if goal != @goal { @shovelfuls = 0 }
  @goal = goal
}

// Nobody is digging, and every door that could be reached has been.
pub fn Digging.has_nothing_to_dig(self, village: Village) -> Bool {
  @digger is none
    and village.cottages.all(
      (_, home) => @cleared.has(home.plot.doorstep) or not @ground.has(home.plot.doorstep)
    )
}

// The cottage that's being dug out.
pub fn Digging.bound_for(self, village: Village) -> Cottage? {
  village.behind_door(try (try @digger).ahead.last())
}

// There are no paths yet, so someone clears their own step.
fn Digging.wake_first_riser(edit self, village: Village) {
  proved require @digger is none
  claim @has_open_way(village) and identical(@cleared, old @cleared)
  claim identical(@strollers, old @strollers) and identical(@ground, old @ground)
  claim match @digger {
    some(digger) => every cell in digger.ahead { @ground.has(cell) }
    none => every home in village.cottages.values() { not @ground.has(home.plot.doorstep) }
  }

  home = @rng.choice(paths.connected(village, @ground)) else return
  who = Resident { home: home.id, number: 0 }
  @digger = Person { who, at: home.plot.hallway(), ahead: [home.plot.doorstep] }
}

// The job goes to whoever is nearest to where the route leaves the paths, unless they dug the last.
fn Digging.start_next_route(edit self, village: Village, snow: Snow) {
  proved require @digger is none and not @is_finished and @is_true_to(village, snow)
  claim @has_open_way(village) and @keeps_to_paths() and identical(@cleared, old @cleared)
  claim @has_set_out(village, snow) and identical(@ground, old @ground)

  route = paths.next_route(village, snow, @cleared) else return
  willing = @strollers.filter(person => person.who != @resting or @strollers.size == 1)
  walk = people.shortest_walk(@cleared, willing.map(person => person.at), route.cells[0])
    else panic("the paths are all joined, and someone is out on them")
  prove @cleared.has(walk[0])
  proof paths.walking_is_free(village, snow, @cleared, walk, route.cells)
  who = willing.first_where(person => person.at == walk[0])?.who
    else panic("a walk begins at a start")
  @strollers.retain(person => person.who != who)
  @digger = Person { who, at: walk[0], ahead: walk[1..] + route.cells[1..] }
  if @snowman is none { @plan_snowman(village, snow, route) }
}

// Each snowman that's standing makes another less likely, and three are enough.
fn Digging.plan_snowman(edit self, village: Village, snow: Snow, route: Route) {
  claim identical(self, Digging { ..old self, snowman: @snowman, rng: @rng })

  standing = snow.snowmen.count(units => units > 0)
  if route.shoveling >= 2 * snowmen.snowman_size and @rng.below(4) > standing {
    @snowman = spoil.snowman_site(village, snow, @cleared_and(route.cells), route.cells)
  }
}

// Every other shovelful goes into the snowman until it's built, and the rest go on the banks.
fn Digging.shovel(
  edit self,
  village: Village,
  edit snow: Snow,
  digger: Person,
  cell: Cell,
) -> News? {
  proved require @is_true_to(village, snow) and digger.ahead.has(cell) and snow.depth(cell) > 0
  claim @is_true_to(village, snow)
  claim @has_shoveled(old self, digger.ahead, cell, old snow, snow)
  claim if snowmen.have_room(village, old snow) { snowmen.have_room(village, snow) }

  keep_clear = @cleared_and(digger.ahead)
  if @snowman is some(site) and (keep_clear.has(site) or not village.is_vacant(site)) {
    @snowman = none
  }

  snow.topple_snowman(cell)
  @shovelfuls += 1

  if @snowman is some(site) and @shovelfuls % 2 == 0 {
    snow.pack_snowman(cell, site, 1)
    @thrown_to = site
    if snow.snowmen[site] < snowmen.snowman_size { return none }
    @snowman = none
    return :built_snowman(digger.who)
  }

  bank = spoil.bank(village, snow, keep_clear, cell)
  snow.shift(cell, bank, 1)
  @thrown_to = bank
  none
}

fn Digging.step_forward(edit self, village: Village, take digger: Person) -> News? {
  proved require digger.ahead.size > 0 and every cell in digger.ahead { village.is_open(cell) }
  proved require @keeps_to_paths()
  claim @has_open_way(village) and @keeps_to_paths() and @is_finished == old @is_finished
  claim @has_walked(old self, digger, digger.ahead[0])

  digger.walk(digger_pace)
  @digger = digger
  if digger.stride > 0 { return none }
  @cleared.add(digger.at)
  if not digger.ahead.is_empty() { return none }

  host = village.behind_door(digger.at) else panic("a route ends at a doorstep")
  @resting = digger.who
  shovelfuls = replace(edit @shovelfuls, 0)
  @put_down_shovel(village)
  if host.id == digger.who.home {
    :first_out(digger.who, shovelfuls)
  } else {
    :reached(digger.who, host.id, shovelfuls)
  }
}

fn Digging.put_down_shovel(edit self, village: Village) {
  if @digger.take() is some(digger) { @strollers.push(Person { who: digger.who, at: digger.at }) }
  @strollers = people.turn_out(village, @cleared, @strollers)
}

fn Digging.cleared_and(self, planned: [Cell]) -> Set<Cell> {
  claim every cell in @cleared { result.has(cell) }
  claim every cell in planned { result.has(cell) }

  var cells = @cleared
  for cell in planned { cells.add(cell) }
  cells
}
