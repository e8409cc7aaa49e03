// Where snowmen may stand, and where the snow comes from for one that's built by hand.
import ./grid { Cell, cell_count, x_of, y_of }
import ./snow { Snow }
import ./village { Village }

pub const snowman_size = 18

// Why one can't be built or knocked down by hand. A spot that's taken is for the village to refuse.
pub type Refusal = in_storm | too_little_snow

pub spec fn have_room(village: Village, snow: Snow) -> Bool {
  every cell in 0..cell_count { snow.snowmen[cell] == 0 or village.is_vacant(cell) }
}

pub fn topple_those_built_on(village: Village, edit snow: Snow) {
  claim every cell: Cell {
    snow.depth(cell) == old snow.depth(cell)
      and snow.snowmen[cell] == if village.is_vacant(cell) { old snow.snowmen[cell] } else { 0 }
  }

  for cell in 0..cell_count {
    if not village.is_vacant(cell) { snow.topple_snowman(cell) }
  }
}

fn on_ground(village: Village, snow: Snow, cell: Cell) -> Int {
  claim result == if is_roof(village, cell) { 0 } else { snow.lying[cell] }

  if village.cottages.any((_, home) => home.plot.covers(cell)) { 0 } else { snow.lying[cell] }
}

pub fn has_enough_snow(village: Village, snow: Snow) -> Bool {
  claim result
    == (grid.floor.sum(cell => if is_roof(village, cell) { 0 } else { snow.lying[cell] }) >= 18)

  grid.floor.sum(cell => on_ground(village, snow, cell)) >= snowman_size
}

// A whole snowman has been made here, and the others are as they were. Its snow came from the
// ground, and none came from any cell while a nearer one had some left.
pub spec fn was_gathered(village: Village, was: Snow, now: Snow, site: Cell) -> Bool {
  now.snowmen[site] == 18 and is_gathering(village, was, now, site)
}

spec fn is_gathering(village: Village, was: Snow, now: Snow, site: Cell) -> Bool {
  now.airborne == was.airborne
    and (every cell: Cell { cell == site or now.snowmen[cell] == was.snowmen[cell] })
    and (every cell: Cell { now.lying[cell] <= was.lying[cell] })
    and (every cell: Cell {
      if is_roof(village, cell) { now.lying[cell] == was.lying[cell] }
    })
    and every far: Cell {
      every near: Cell {
        if now.lying[far] < was.lying[far] and is_nearer(near, far, site) {
          now.lying[near] == 0 or is_roof(village, near)
        }
      }
    }
}

spec fn is_roof(village: Village, cell: Cell) -> Bool {
  any _, home in village.cottages { home.plot.covers(cell) }
}

// In a straight line.
spec fn is_nearer(near: Cell, far: Cell, site: Cell) -> Bool {
  (x_of(near) - x_of(site)).pow(2) + (y_of(near) - y_of(site)).pow(2)
    < (x_of(far) - x_of(site)).pow(2) + (y_of(far) - y_of(site)).pow(2)
}

pub fn gather(village: Village, edit snow: Snow, site: Cell) {
  proved require grid.is_on_floor(site) and snow.snowmen[site] == 0
  claim was_gathered(village, old snow, snow, site)

  while snow.snowmen[site] < snowman_size {
    invariant snow.snowmen[site] <= 18 and is_gathering(village, old snow, snow, site)

    from = nearest_snow(village, snow, site) else panic("there was enough on the ground")
    snow.pack_snowman(from, site, snowman_size - snow.snowmen[site])
  }
}

fn nearest_snow(village: Village, snow: Snow, site: Cell) -> Cell? {
  claim if result is some(far) {
    not is_roof(village, far) and every near: Cell {
      if is_nearer(near, far, site) { snow.lying[near] == 0 or is_roof(village, near) }
    }
  }

  var snowy = List<Cell>()
  for cell in 0..cell_count {
    invariant every found in snowy { not is_roof(village, found) }
    invariant every other in 0..cell {
      snowy.has(other) or snow.lying[other] == 0 or is_roof(village, other)
    }

    if on_ground(village, snow, cell) > 0 { snowy.push(cell) }
  }

  nearest = try snowy.min_by(cell => grid.square_distance(cell, site))
  prove every cell in snowy { not is_nearer(cell, nearest, site) }
  nearest
}
