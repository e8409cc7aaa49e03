// What has been built in the globe, and who lives there.
import json { Json }
import ./cottage { Cottage, CottageId, Household, Plot, max_cottages }
import ./grid { Cell, Direction }

// Each of these stands on one cell.
pub type Prop = fence | fir | lamp

pub const longest_engraving = 32

pub type Refusal = against_glass | occupied | too_many_cottages

pub type Village {
  pub name: Text = "",
  pub readonly cottages: Map<CottageId, Cottage>,
  pub readonly props: Map<Cell, Prop>,
}
  claim every id, home in @cottages { home.id == id }
  // Everything is under the glass.
  claim every _, home in @cottages { home.plot.is_under_glass() }
  claim every cell, _ in @props { grid.is_on_floor(cell) }
  // Nothing stands on a cottage or on its doorstep.
  // allow(slow-guard): There are at most ten cottages.
  claim every id, home in @cottages {
    every other_id, other in @cottages { id == other_id or home.plot.is_clear_of(other.plot) }
  }
  // allow(slow-guard): There are at most ten cottages.
  claim every _, home in @cottages {
    every cell, _ in @props { not home.plot.includes(cell) }
  }

pub Village is Json { is_saved = true }

// This ties the quick test that the claims above use to what it's meant to rule out.
pub proof fn clear_plots_share_no_cell(a: Plot, b: Plot, cell: Cell) {
  claim if a.is_clear_of(b) { not (a.includes(cell) and b.includes(cell)) }
}

// And this says which cells those are: three by three, and a doorstep that's not among them.
pub proof fn a_cottage_is_three_cells_wide(plot: Plot, cell: Cell) {
  spec east = grid.x_of(cell) - grid.x_of(plot.middle)
  spec south = grid.y_of(cell) - grid.y_of(plot.middle)
  claim plot.covers(cell) == (-1 <= east <= 1 and -1 <= south <= 1)
  claim plot.includes(cell) == (plot.covers(cell) != (cell == plot.doorstep))
}

pub fn Village.new() -> Village { Village { cottages: Map(), props: Map() } }

pub fn Village.cottage_at(self, cell: Cell) -> CottageId? {
  for id, home in @cottages {
    if home.plot.covers(cell) { return id }
  }

  none
}

pub fn Village.behind_door(self, doorstep: Cell) -> Cottage? {
  @cottages.values().first_where(home => home.plot.doorstep == doorstep)
}

// Whether someone could stand on this cell, once it's been shoveled.
pub fn Village.is_open(self, cell: Cell) -> Bool {
  // Nobody passes through the glass, a prop of any kind or a cottage, and nothing else stops them.
  claim (not result)
    == (not grid.is_on_floor(cell)
      or @props.get(cell) is not none
      or any _, home in @cottages { home.plot.covers(cell) })

  grid.is_on_floor(cell)
    and not @props.has(cell)
    and not @cottages.any((_, home) => home.plot.covers(cell))
}

// Whether something new could be put on this cell.
pub fn Village.is_vacant(self, cell: Cell) -> Bool {
  grid.is_on_floor(cell)
    and not @props.has(cell)
    and not @cottages.any((_, home) => home.plot.includes(cell))
}

pub fn Village.check_vacant(self, cell: Cell) {
  if not grid.is_on_floor(cell) { fail Refusal.against_glass }
  if not @is_vacant(cell) { fail Refusal.occupied }
}

pub fn Village.add_prop(edit self, cell: Cell, prop: Prop) {
  claim succeeds == (old self).is_vacant(cell)
  claim if fails { identical(self, old self) } else { @props.get(cell) == prop }

  @check_vacant(cell)
  @props[cell] = prop
}

// The door faces `direction` if there's room, and otherwise the next way clockwise that has some.
pub fn Village.add_cottage(edit self, middle: Cell, direction: Direction) {
  for id in 0..max_cottages {
    if not @cottages.has(id) { return @put(Cottage(id, @find_plot(id, middle, direction))) }
  }

  fail Refusal.too_many_cottages
}

pub fn Village.turn_cottage(edit self, id: CottageId) {
  home = @cottages.get(id) else return
  plot = @find_plot(id, home.plot.middle, home.plot.direction().clockwise())
  if plot == home.plot { fail Refusal.occupied }
  @put(Cottage { ..home, plot })
}

pub fn Village.set_household(edit self, id: CottageId, household: Household) {
  home = @cottages.get(id) else return
  @cottages[id] = Cottage { ..home, household }
}

// Moves whatever stands on `from`, so that the same part of it stands on `to`.
pub fn Village.move(edit self, from: Cell, to: Cell) {
  claim if fails { identical(self, old self) }

  if from == to { return }
  if @props.get(from) is some(prop) {
    @add_prop(to, prop)
    @props.swap_remove(from)
  } else if @cottage_at(from) is some(id) {
    home = @cottages[id]
    x = grid.x_of(home.plot.middle) + grid.x_of(to) - grid.x_of(from)
    y = grid.y_of(home.plot.middle) + grid.y_of(to) - grid.y_of(from)
    middle = grid.find(x, y) else fail Refusal.against_glass
    @put(Cottage { ..home, plot: @find_plot(id, middle, home.plot.direction()) })
  }
}

pub fn Village.remove(edit self, cell: Cell) {
  @props.swap_remove(cell)
  @cottages.retain((_, home) => not home.plot.covers(cell))
}

fn Village.find_plot(self, id: CottageId, middle: Cell, preferred: Direction) -> Plot {
  claim if succeeds { result.is_under_glass() and @has_room(id, result) }

  var direction = preferred, refusal = Refusal.against_glass
  for _ in 0..4 {
    if Plot.facing(middle, direction) is some(plot) and plot.is_under_glass() {
      if @has_room(id, plot) { return plot }
      refusal = :occupied
    }

    direction = direction.clockwise()
  }

  fail refusal
}

fn Village.has_room(self, id: CottageId, plot: Plot) -> Bool {
  @cottages.all((other_id, other) => other_id == id or plot.is_clear_of(other.plot))
    and not @props.any((cell, _) => plot.includes(cell))
}

fn Village.put(edit self, take home: Cottage) {
  proved require home.plot.is_under_glass() and @has_room(home.id, home.plot)

  @cottages[home.id] = home
}
