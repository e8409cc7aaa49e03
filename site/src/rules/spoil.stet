// Where a digger puts the snow that comes off a path.
import ./grid { Cell }
import ./snow { Snow }
import ./village { Village }

// These are measured against the height of a bank, so a digger would rather throw to a corner cell
// than onto a bank alongside that's 14 units higher.
const effort_per_square_step = 14
const reluctance_to_be_rude = 150

// The nearest low place for a shovelful. It's only a roof if there's no ground within a few cells.
pub fn bank(village: Village, snow: Snow, keep_clear: Set<Cell>, from: Cell) -> Cell {
  // Nobody throws snow onto a path, or out of the globe.
  claim not keep_clear.has(result) and grid.is_on_floor(result)

  places = grid.floor.filter(cell => not keep_clear.has(cell))
  places.min_by(cell => effort(village, snow, from, cell))
    else panic("a digger's roof is never a path")
}

fn effort(village: Village, snow: Snow, from: Cell, to: Cell) -> Int {
  is_rude = snow.snowmen[to] > 0 or village.cottages.any((_, home) => home.plot.includes(to))
  grid.square_distance(from, to) * effort_per_square_step
    + snow.lying[to]
    + if is_rude { reluctance_to_be_rude } else { 0 }
}

// A spot beside the start of a route that's well away from the other snowmen, if there is one.
pub fn snowman_site(village: Village, snow: Snow, keep_clear: Set<Cell>, route: [Cell]) -> Cell? {
  claim if result is some(site) { not keep_clear.has(site) and village.is_vacant(site) }

  for beside in route[min(1, route.size)..min(4, route.size)] {
    for site in grid.neighbors(beside) {
      is_crowded = grid.floor.any(cell => snow.snowmen[cell] > 0 and grid.distance(cell, site) < 5)
      if village.is_vacant(site) and not keep_clear.has(site) and not is_crowded { return site }
    }
  }

  none
}
