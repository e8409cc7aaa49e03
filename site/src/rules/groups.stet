// Fences can split the village into groups of cottages that can reach each other. A group's ground
// is every cell that its residents could walk to, once the way had been shoveled.
import ./cottage { Cottage }
import ./grid { Cell }
import ./paths
import ./routes { end_of }
import ./village { Village }

// The cottages that are dug out can all reach each other, and no group that can is larger.
pub spec fn is_largest_dug_out(village: Village, cleared: Set<Cell>) -> Bool {
  opaque

  is_joined(village, cleared) and has_most_doors(village, cleared)
}

spec fn is_joined(village: Village, cells: Set<Cell>) -> Bool {
  every from in cells {
    every to in cells { can_reach(village, from, to) }
  }
}

spec fn has_most_doors(village: Village, cells: Set<Cell>) -> Bool {
  every home in village.cottages.values() {
    doors_in_reach(village, home.plot.doorstep) <= doors_on(village, cells)
  }
}

spec fn doors_in_reach(village: Village, from: Cell) -> Int {
  village.cottages.values().count(home => can_reach(village, from, home.plot.doorstep))
}

spec fn doors_on(village: Village, cells: Set<Cell>) -> Int {
  village.cottages.values().count(home => cells.has(home.plot.doorstep))
}

spec fn can_reach(village: Village, from: Cell, to: Cell) -> Bool {
  opaque

  any way: List<Cell> { leads(village, way, from, to) }
}

spec fn leads(village: Village, way: [Cell], from: Cell, to: Cell) -> Bool {
  way.size > 0
    and way[0] == from
    and end_of(way) == to
    and village.is_open(from)
    and every i in 1..way.size {
      village.is_open(way[i]) and grid.distance(way[i - 1], way[i]) == 1
    }
}

pub spec fn is_largest(village: Village, ground: Set<Cell>) -> Bool {
  opaque

  is_ground(village, ground) and has_most_doors(village, ground)
}

spec fn is_ground(village: Village, cells: Set<Cell>) -> Bool {
  opaque

  is_joined(village, cells) and every cell in cells {
    every next: Cell {
      if village.is_open(next) and grid.distance(cell, next) == 1 { cells.has(next) }
    }
  }
}

// The ground of each group that no other is larger than.
pub fn largest(village: Village) -> List<Set<Cell>> {
  claim every ground in result { is_largest(village, ground) }
  claim if result.is_empty() { is_largest(village, Set()) }

  grounds = all_grounds(village)
  most = grounds.map(ground => size_of(village, ground)).max() else return []
  prove every ground in grounds { doors_on(village, ground) <= most }
  prove every home in village.cottages.values() {
    doors_in_reach(village, home.plot.doorstep) <= most
  } by {
    if grounds.first_where(ground => ground.has(home.plot.doorstep)) is some(ground) {
      no_door_in_reach_is_outside(village, ground, home.plot.doorstep)
    }
  }

  grounds.filter(ground => size_of(village, ground) == most)
}

fn size_of(village: Village, ground: Set<Cell>) -> Int {
  claim result == doors_on(village, ground)

  village.cottages.values().count(home => ground.has(home.plot.doorstep))
}

fn all_grounds(village: Village) -> List<Set<Cell>> {
  claim every ground in result { is_ground(village, ground) }
  claim every home in village.cottages.values() {
    any ground in result { ground.has(home.plot.doorstep) }
  }

  homes = village.cottages.values()
  var grounds = List<Set<Cell>>()
  for i, home in homes {
    invariant every done in homes[..i] {
      any ground in grounds { ground.has(done.plot.doorstep) }
    }

    door = home.plot.doorstep
    proof a_doorstep_is_open(village, home)
    if not grounds.any(ground => ground.has(door)) { grounds.push(ground_around(village, door)) }
  }

  grounds
}

fn ground_around(village: Village, door: Cell) -> Set<Cell> {
  proved require village.is_open(door)
  claim result.has(door) and is_ground(village, result)

  part_around(village, paths.open_ground(village), door)
}

// All that can be walked to from the first cell, without leaving these.
pub fn part_around(village: Village, within: Set<Cell>, first: Cell) -> Set<Cell> {
  claim every cell in result {
    within.has(cell) and is_surrounded(village, within, result, cell)
  }

  claim is_joined(village, result)
  claim if within.has(first) and village.is_open(first) { result.has(first) }

  if not within.has(first) or not village.is_open(first) { return Set() }
  var part = Set.of([first]), waiting: List<Cell> = [first]
  proof is_reached_by(village, [first], first, first, 1)
  while waiting.pop() is some(cell) {
    invariant part.has(first) and is_closely_joined(village, part)
    invariant every other in waiting { part.has(other) }
    invariant every other in part {
      within.has(other) and (waiting.has(other) or is_surrounded(village, within, part, other))
    }

    around = grid.neighbors(cell)
    for i, next in around {
      invariant part.has(first) and part.has(cell) and is_closely_joined(village, part)
      invariant every other in waiting { part.has(other) }
      invariant every other in part {
        within.has(other)
          and (other == cell or waiting.has(other) or is_surrounded(village, within, part, other))
      }

      invariant every done in around[..i] {
        if within.has(done) and village.is_open(done) { part.has(done) }
      }

      if within.has(next) and not part.has(next) and village.is_open(next) {
        spec before = part
        part.add(next)
        proof stays_joined(village, before, part, cell, next)
        waiting.push(next)
      }
    }
  }

  part
}

// The rest of this file is the proof.

// Each neighbor of this cell that could be in the part is in it.
spec fn is_surrounded(village: Village, within: Set<Cell>, part: Set<Cell>, cell: Cell) -> Bool {
  every next: Cell {
    if within.has(next) and village.is_open(next) and grid.distance(cell, next) == 1 {
      part.has(next)
    }
  }
}

proof fn a_doorstep_is_open(village: Village, home: Cottage) {
  require village.cottages.values().has(home)
  claim village.is_open(home.plot.doorstep)
}

// A way is a list, which can't grow without limit. So the proof keeps count of how long one need
// be.
spec fn is_near(village: Village, from: Cell, to: Cell, length: Int) -> Bool {
  opaque

  any way: List<Cell> { leads(village, way, from, to) and way.size <= length }
}

spec fn is_closely_joined(village: Village, cells: Set<Cell>) -> Bool {
  every from in cells {
    every to in cells { is_near(village, from, to, cells.size) }
  }
}

proof fn is_reached_by(village: Village, way: List<Cell>, from: Cell, to: Cell, length: Int) {
  require leads(village, way, from, to) and way.size <= length
  claim is_near(village, from, to, length)
}

proof fn stays_joined(village: Village, part: Set<Cell>, grown: Set<Cell>, cell: Cell, next: Cell) {
  require is_closely_joined(village, part) and part.has(cell)
  require village.is_open(next) and grid.distance(cell, next) == 1 and grown.size == part.size + 1
  require every other in grown { part.has(other) or other == next }
  claim is_closely_joined(village, grown)

  is_reached_by(village, [next], next, next, grown.size)
  prove every from in part { is_near(village, from, next, grown.size) } by {
    prove every way: List<Cell> {
      if leads(village, way, from, cell) and way.size <= part.size {
        is_near(village, from, next, grown.size)
      }
    } by {
      is_reached_by(village, way + [next], from, next, grown.size)
    }
  }

  prove every to in part { is_near(village, next, to, grown.size) } by {
    prove every way: List<Cell> {
      if leads(village, way, cell, to) and way.size <= part.size {
        is_near(village, next, to, grown.size)
      }
    } by {
      is_reached_by(village, [next] + way, next, to, grown.size)
    }
  }
}

proof fn no_way_leaves(village: Village, ground: Set<Cell>, way: [Cell]) {
  require is_ground(village, ground) and way.size > 0 and ground.has(way[0])
  require every i in 1..way.size {
    village.is_open(way[i]) and grid.distance(way[i - 1], way[i]) == 1
  }

  claim every i in 0..way.size { ground.has(way[i]) }

  if way.size > 1 { no_way_leaves(village, ground, way[..way.size - 1]) }
}

proof fn no_door_in_reach_is_outside(village: Village, ground: Set<Cell>, from: Cell) {
  require is_ground(village, ground) and ground.has(from)
  claim doors_in_reach(village, from) == doors_on(village, ground)

  prove every to: Cell { can_reach(village, from, to) == ground.has(to) } by {
    prove every way: List<Cell> {
      if leads(village, way, from, to) { ground.has(to) }
    } by {
      // Whatever can be reached is at the end of a way, which is on the ground all along.
      no_way_leaves(village, ground, way)
    }
  }
}

// A route from the paths stays on the ground that they're on.
pub proof fn routes_stay_on(village: Village, ground: Set<Cell>, cleared: Set<Cell>, way: [Cell]) {
  require is_largest(village, ground) and every cell in cleared { ground.has(cell) }
  require paths.is_way_out(village, cleared, way)
  claim every cell in way { ground.has(cell) }

  no_way_leaves(village, ground, way)
}

// Once there's no way left to dig, every door on the ground has been reached.
pub proof fn digging_ends_with(village: Village, ground: Set<Cell>, cleared: Set<Cell>) {
  require is_largest(village, ground) and every cell in cleared { ground.has(cell) }
  require paths.has_no_way_out(village, cleared)
  require if cleared.is_empty() {
    every home in village.cottages.values() { not ground.has(home.plot.doorstep) }
  }

  claim is_largest_dug_out(village, cleared)
  claim every home in village.cottages.values() {
    ground.has(home.plot.doorstep) == cleared.has(home.plot.doorstep)
  }

  prove every home in village.cottages.values() {
    ground.has(home.plot.doorstep) == cleared.has(home.plot.doorstep)
  } by {
    prove every from in cleared {
      if ground.has(home.plot.doorstep) { cleared.has(home.plot.doorstep) }
    } by {
      prove every way: List<Cell> {
        if leads(village, way, from, home.plot.doorstep) { cleared.has(home.plot.doorstep) }
      } by {
        // If that door were cut off, this would be a way out, and there's none.
        prove not paths.is_way_out(village, cleared, way)
      }
    }
  }

  // So the paths have every door that the ground has.
  prove doors_on(village, cleared) == doors_on(village, ground)
}
