// Where falling snow tends to land. These are only shares, and the storm turns them into whole
// units.
import random { Rng }
import ./grid { Cell, cell_count, x_of, y_of }
import ./village { Village }

// A wind is named for where it comes from, and blows along dx and dy.
pub table Wind | dx: Int | dy: Int {
  north        | 0       | 1
  northeast    | -1      | 1
  east         | -1      | 0
  southeast    | -1      | -1
  south        | 0       | -1
  southwest    | 1       | -1
  west         | 1       | 0
  northwest    | 1       | 1
}

// The wind that blows most nearly along this vector.
pub fn Wind.toward(x: F64, y: F64) -> Wind {
  Wind.all.max_by(wind => wind.along(x, y)) else panic("there are eight winds")
}

fn Wind.along(self, x: F64, y: F64) -> F64 {
  (F64(@dx) * x + F64(@dy) * y) / F64(@dx).hypot(F64(@dy))
}

// Open ground has a share of about 1, and the wind strips a roof.
const roof_share = 0.6

// The extra share at one, two or more cells downwind of each obstacle.
const behind_cottage: List<F64> = [3.2, 3.2, 2.3, 1.0, 0.3]
const behind_fence: List<F64> = [2.8, 3.2, 1.6, 0.4]
const behind_fir: List<F64> = [3.0, 2.6, 1.0]
const behind_lamp: List<F64> = [0.4]

// Each cell's share of the snow that falls in this wind. The seed sets the dunes on open ground.
pub fn shares(village: Village, wind: Wind, seed: Int) -> List<F64> {
  var shelter = List.filled(cell_count, 0.0)
  for cell in grid.floor { shelter[cell] = shelter_at(village, wind, cell) }

  var rng = random.new(seed)
  dunes = [Dune(edit rng), Dune(edit rng), Dune(edit rng)]
  var all = List.filled(cell_count, 0.0)
  for cell in grid.floor {
    all[cell] = if village.cottage_at(cell) is none {
      1.0 + dunes.sum(dune => dune.height_at(cell)) + softened(shelter, cell)
    } else {
      roof_share
    }
  }

  all
}

fn shelter_at(village: Village, wind: Wind, cell: Cell) -> F64 {
  var most = 0.0
  for steps in 1..=behind_cottage.size {
    upwind = grid.find(x_of(cell) - steps * wind.dx, y_of(cell) - steps * wind.dy) else break
    if lee_of(village, upwind).get(steps - 1) is some(extra) { most = max(most, extra) }
  }

  most
}

fn lee_of(village: Village, cell: Cell) -> [F64] {
  match village.props.get(cell) {
    some(:fence) => behind_fence
    some(:fir) => behind_fir
    some(:lamp) => behind_lamp
    none => if village.cottage_at(cell) is none { [] } else { behind_cottage }
  }
}

// A drift has sloping sides, so each cell takes some of its neighbors' shelter.
fn softened(shelter: [F64], cell: Cell) -> F64 {
  0.52 * shelter[cell] + 0.12 * grid.neighbors(cell).sum(other => shelter[other])
}

// A long, low wave across the whole floor.
type Dune { across: F64, down: F64, phase: F64 }

fn Dune.new(edit rng: Rng) -> Dune {
  Dune { across: rng.float() * 1.4 - 0.7, down: rng.float() * 1.4 - 0.7, phase: rng.float() * 6.3 }
}

fn Dune.height_at(self, cell: Cell) -> F64 {
  0.17 * (@across * F64(x_of(cell)) + @down * F64(y_of(cell)) + @phase).sin()
}

expect Wind.toward(5.0, 0.4) == :west
expect Wind.toward(-3.0, 3.2) == :northeast
