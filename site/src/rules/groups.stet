// Fences can split the village into groups of cottages that can reach each other. A group's ground
// is every cell that its residents could walk to, once the way had been shoveled.
import ./grid { Cell }
import ./paths
import ./village { Village }

// The ground of each group that no other is larger than.
pub fn largest(village: Village) -> List<Set<Cell>> {
  grounds = all_grounds(village)
  most = grounds.map(ground => paths.connected(village, ground).size).max()
  grounds.filter(ground => paths.connected(village, ground).size == most)
}

fn all_grounds(village: Village) -> List<Set<Cell>> {
  open = paths.open_ground(village)
  var grounds = List<Set<Cell>>()
  for home in village.cottages.values() {
    door = home.plot.doorstep
    if not grounds.any(ground => ground.has(door)) { grounds.push(paths.part_around(open, door)) }
  }

  grounds
}
