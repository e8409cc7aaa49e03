// A storm lifts snow for as long as the globe is shaken, and then lets it fall into drifts. It's
// only ever lent the village to read.
import random { Rng }
import ./drifts { Wind }
import ./grid { Cell, cell_count }
import ./snow { Snow }
import ./village { Village }

// These are rates for one tick.
const energy_lost = 0.014
const share_lifted = 0.09
const share_falling = 0.011
const least_falling = 10.0

// Even the lightest shake lifts enough snow to cover the paths again.
const least_energy = 0.25

// A gentler storm leaves snowmen standing.
const toppling_energy = 0.45

pub type Storm {
  pub readonly seed: Int,
  pub readonly wind: Wind,
  // This goes from 0 in still water to 1 in the hardest shake.
  pub readonly energy: F64,
  pub readonly most_airborne: Int,
  // Nobody raised the snow that settles in a new globe.
  pub readonly was_shaken: Bool = false,
  rng: Rng,
  shares: List<F64>,
  // The fraction of a unit that each cell is due, which lands once it adds up to a whole one.
  due: List<F64>,
  // The cells that last gusts have carried snow to.
  heaped: Set<Cell> = Set(),
}

pub fn Storm.new(village: Village, wind: Wind, seed: Int) -> Storm {
  var rng = random.new(seed)
  due = List.filled_by(cell_count, _ => rng.float() * 0.5)
  Storm {
    seed,
    wind,
    energy: 0.0,
    most_airborne: 0,
    rng,
    shares: drifts.shares(village, wind, seed),
    due,
  }
}

pub fn Storm.stir(edit self, village: Village, wind: Wind, energy: F64) {
  @was_shaken = true
  @energy = (@energy + energy).clamp(least_energy, 1.0)
  if wind != @wind {
    @wind = wind
    @blow_around(village)
  }
}

// Call this whenever the village changes, so that the drifts form behind what's there now.
pub fn Storm.blow_around(edit self, village: Village) {
  @shares = drifts.shares(village, @wind, @seed)
}

pub fn Storm.tick(edit self, edit snow: Snow) {
  claim every cell: Cell { snow.snowmen[cell] <= old snow.snowmen[cell] }

  if @energy > 0.0 { @lift(edit snow) }
  @most_airborne = max(@most_airborne, snow.airborne)
  @let_fall(edit snow)
  @energy = max(@energy - energy_lost, 0.0)
}

pub fn Storm.is_over(self, snow: Snow) -> Bool { @energy <= 0.0 and snow.airborne == 0 }

// Carries one unit to this cell from another. If no other has any, the storm has to blow again.
// No gust takes back what another brought, or two could trade the last loose unit forever.
pub fn Storm.last_gust(edit self, edit snow: Snow, to: Cell) {
  proved require grid.is_on_floor(to)

  @heaped.add(to)
  match @rng.choice(grid.floor.filter(cell => snow.lying[cell] > 0 and not @heaped.has(cell))) {
    some(from) => snow.shift(from, to, 1)
    none => {
      @energy = 1.0
      @heaped = Set()
    }
  }
}

fn Storm.lift(edit self, edit snow: Snow) {
  for cell in grid.floor {
    if @energy > toppling_energy { snow.topple_snowman(cell) }
    snow.lift(cell, whole_units(F64(snow.lying[cell]) * @energy * share_lifted + @rng.float()))
  }
}

fn Storm.let_fall(edit self, edit snow: Snow) {
  falling = (F64(snow.airborne) * share_falling + least_falling) * (1.0 - @energy)
  per_share = falling / @shares.sum()
  for cell in grid.floor {
    @due[cell] += @shares[cell] * per_share
    units = whole_units(@due[cell])
    @due[cell] -= F64(units)
    snow.land(cell, units)
  }
}

fn whole_units(amount: F64) -> Size { amount.floor().to_int_clamped(0, snow.total) }
