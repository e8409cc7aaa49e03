// All the snow in the globe, in whole units. One unit is one shovelful.
import json { Json }
import ./grid { Cell, cell_count }

pub const total = 5000

pub type Units = Int where 0 <= it <= total

// An amount for each cell of the grid.
pub type Layer = List<Units> where it.size == cell_count

// Snow that lies on a cottage's cells is on its roof.
pub type Snow {
  pub readonly lying: Layer,
  pub readonly snowmen: Layer,
  pub readonly airborne: Units,
}
  // The globe always holds the same whole number of snow units.
  claim @lying.sum() + @snowmen.sum() + @airborne == total
  // None of it is in the grid's corners, which are outside the glass.
  claim every cell in 0..cell_count {
    grid.is_on_floor(cell) or (@lying[cell] == 0 and @snowmen[cell] == 0)
  }

pub Snow is Json

// A new globe has all its snow in the air.
pub fn Snow.new() -> Snow {
  Snow { lying: List.filled(cell_count, 0), snowmen: List.filled(cell_count, 0), airborne: total }
}

pub spec fn Snow.depth(self, cell: Cell) -> Int { @lying[cell] + @snowmen[cell] }

// What it takes to clear each cell, since a snowman that's in the way has to be shoveled too.
pub fn Snow.to_shovel(self) -> Layer {
  claim every cell: Cell { result[cell] == @lying[cell] + @snowmen[cell] }

  List.filled_by(cell_count, cell => Units(@lying[cell] + @snowmen[cell]))
}

// Each of these moves as much as is wanted, or all that there is if that's less.

pub fn Snow.lift(edit self, cell: Cell, wanted: Size) {
  amount = min(wanted, @lying[cell])
  @lying[cell] -= amount
  @airborne += amount
}

pub fn Snow.land(edit self, cell: Cell, wanted: Size) {
  proved require grid.is_on_floor(cell)

  amount = min(wanted, @airborne)
  @airborne -= amount
  @lying[cell] += amount
}

pub fn Snow.shift(edit self, from: Cell, to: Cell, wanted: Size) {
  proved require grid.is_on_floor(to)

  amount = min(wanted, @lying[from])
  @lying[from] -= amount
  @lying[to] += amount
}

pub fn Snow.pack_snowman(edit self, from: Cell, snowman: Cell, wanted: Size) {
  proved require grid.is_on_floor(snowman)

  amount = min(wanted, @lying[from])
  @lying[from] -= amount
  @snowmen[snowman] += amount
}

// The snowman on this cell, if there is one, falls in a heap where it stood.
pub fn Snow.topple_snowman(edit self, cell: Cell) {
  amount = @snowmen[cell]
  @snowmen[cell] = 0
  @lying[cell] += amount
}
