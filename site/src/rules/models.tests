// Slow, plain models of the rules, for the tests to compare them with. None may call the code that
// it checks, or one slip would change both.
import ./diary { Morning }
import ./globe { Globe }
import ./grid { Cell, at, cell_count, x_of, y_of }
import ./village { Village }

// The diggers' choice. A flood spreads from the paths and melts one unit from every cell that it
// touches in each round, until it's at a cut-off door.
pub fn least_shoveling(globe: Globe) -> Int? {
  var flooded = globe.cleared()
  var left = List.filled_by(cell_count, cell => globe.snow.lying[cell] + globe.snow.snowmen[cell])
  doors = globe.village.cottages.values()
    .map(home => home.plot.doorstep)
    .filter(door => not flooded.has(door))
  open = grid.floor.filter(cell => globe.village.is_open(cell))
  var rounds = 0
  while not doors.any(door => flooded.has(door)) {
    shore = open.filter(
      cell => not flooded.has(cell) and [-1, 1, -27, 27].any(step => flooded.has(cell + step))
    )
    if shore.is_empty() { return none }
    melted = shore.filter(cell => left[cell] == 0)
    for cell in melted { flooded.add(cell) }
    if melted.is_empty() {
      for cell in shore { left[cell] -= 1 }
      rounds += 1
    }
  }

  rounds
}

// How many steps along the paths each of their cells is from this one.
pub fn steps_from(start: Cell, cleared: Set<Cell>) -> Map<Int, Int> {
  var steps = Map<Int, Int>(), waiting = Deque<Int>()
  steps[start] = 0
  waiting.push_back(start)
  while waiting.pop_front() is some(cell) {
    for next in [cell - 1, cell + 1, cell - 27, cell + 27] {
      if cleared.has(next) and not steps.has(next) {
        steps[next] = steps[cell] + 1
        waiting.push_back(next)
      }
    }
  }

  steps
}

pub fn is_one_piece(cleared: Set<Cell>) -> Bool {
  start = grid.floor.first_where(cell => cleared.has(cell)) else return cleared.is_empty()
  steps_from(start, cleared).size == cleared.size
}

// Who can reach whom. With no cottages, the one group has nobody in it.
pub fn largest_groups(street: Village) -> List<List<Int>> {
  (open, homes) =
    (Set.of(grid.floor.filter(cell => street.is_open(cell))), street.cottages.values())
  all = homes.map(home => {
    steps = steps_from(home.plot.doorstep, open)
    homes.filter(other => steps.has(other.plot.doorstep)).map(other => Int(other.id))
  })

  if all.is_empty() { return [[]] }
  all.filter(group => all.all(other => other.size <= group.size))
}

// The minutes since seven o'clock, as a reader would work them out from the page.
pub fn times_in(morning: Morning) -> List<Int> {
  morning.entries.map(entry => {
    (hours, some(minutes)) = entry.time.cut(':') else panic("a time has a colon")
    ((hours.to_int() else panic("bad hours")) - 7) * 60
      + (minutes.to_int() else panic("bad minutes"))
  })
}

// What a page says of its morning has to fit the entries that are on it.
pub fn agrees_with_itself(page: Morning) -> Bool {
  digs = page.entries.filter(entry => entry.shovelfuls is not none)
  ending = page.ending else ""
  for i, entry in digs {
    if entry.text.contains("first out") != (i == 0) { return false }
  }

  (digs.is_empty() or not ending.contains("untouched"))
    and (digs.size <= 1 or not ending.contains("quiet"))
}

// What's left lying once a snowman is built by hand, or none if there's too little. It widens a
// circle, and takes a shovelful at a time, but none from the roof of a cottage at (-5, -4).
pub fn lying_after(before: [Int], site: Cell) -> List<Int>? {
  var lying = before.list(), taken = 0
  for square in 0..=26 * 26 {
    for y in -12..=12 {
      for x in -12..=12 {
        (east, south) = (x - x_of(site), y - y_of(site))
        if east * east + south * south != square or (-6 <= x <= -4 and -5 <= y <= -3) { continue }
        while lying[at(x, y)] > 0 {
          lying[at(x, y)] -= 1
          taken += 1
          if taken == 18 { return lying }
        }
      }
    }
  }

  none
}
